// Draws a set of volumes as books on a shelf, with a gap for each that's missing.
import editing { Draft }
import ../../share/volumes
import ../../src/catalog { ShownWork }

// Each side of a pair has its own color of cloth.
pub type Cloth = mine | theirs

pub type Scale = small | medium | large

// `bought` volumes are drawn among the owner's, in the other side's cloth.
pub view Shelf(
  count: Int,
  owned: List<Int>,
  cloth: Cloth = :mine,
  scale: Scale = :medium,
  bought: List<Int> = [],
  headwords: List<Text> = [],
) {
  <div
    class="shelf {scale.name} {cloth.name}"
    role="img"
    aria-label="{volumes.describe(volumes.present(count, owned + bought))} of {count}"
  >
    for volume in 1..=count {
      <span class="slot" class.owned={owned.has(volume)} class.bought={bought.has(volume)}>
        <Spine volume={volume} headwords={headwords}/>
      </span>
    }
  </div>
}

// Two shelves, one above the other, so that the eye can see how they fit together.
pub view ShelfPair(count: Int, mine: List<Int>, theirs: List<Int>, their_name: Str) {
  <dl class="pair">
    <dt>"You"</dt>
    <dd><Shelf count={count} owned={mine}/></dd>
    <dt>{their_name}</dt>
    <dd><Shelf count={count} owned={theirs} cloth={:theirs}/></dd>
  </dl>
}

// A shelf on which each spine is a checkbox.
pub view ShelfPicker(work: ShownWork, edit owned: Draft<List<Int>>) {
  <div class="shelf large mine picker" role="group" aria-label="Your volumes">
    for volume in 1..=work.volume_count {
      <label class="slot">
        <input type="checkbox" aria-label="Volume {volume}" value="{volume}" checked={edit @owned}/>
        <Spine volume={volume} headwords={work.headwords}/>
      </label>
    }
  </div>
}

view Spine(volume: Int, headwords: List<Text>) {
  <span class="spine" title={headwords.get(volume - 1)}>
    if headwords.get(volume - 1) is some(covered) { <span class="headwords">{covered}</span> }
    <span class="numeral">"{volume}"</span>
  </span>
}

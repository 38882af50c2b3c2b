// The other people who own volumes of a work, with those who'd complete the user's set first.
import avatar { Avatar }
import ../../share/volumes
import ../../src/board { Owner }
import ../../src/catalog { ShownWork }
import ../../src/holding { Listing }
import ./layout { Empty }
import ./own_shelf { Remarks }
import ./shelf { Shelf, ShelfPair }

pub view Owners(work: ShownWork, own: Listing, owners: List<Owner>) {
  live is_seeking = 0 < own.volumes.size < work.volume_count
  live matches = owners.filter(owner => owner.is_match)
  live others = owners.filter(owner => not owner.is_match)

  if @is_seeking {
    <section class="stack">
      <h2>"Who would complete your set"</h2>
      for owner in @matches { <Match work={work} own={own} owner={owner}/> }
      if @matches.is_empty() {
        <Empty title="No match yet">
          <p>"Anyone with a broken set that has all of your missing volumes will appear here."</p>
        </Empty>
      }
    </section>
  }
  if not @others.is_empty() {
    <section class="stack">
      <h2>"Other owners"</h2>
      <ul class="list others">
        for owner in @others {
          <OtherOwner count={work.volume_count} owner={owner} is_seeking={@is_seeking}/>
        }
      </ul>
    </section>
  }
}

view Match(work: ShownWork, own: Listing, owner: Owner) {
  live to_buy = volumes.describe(volumes.missing(work.volume_count, own.volumes))
  live to_sell = volumes.describe(volumes.missing(work.volume_count, owner.listing.volumes))

  <article class="card stack match">
    <header class="row">
      <Avatar name={owner.name}/>
      <div><h3>{owner.name}</h3><Remarks listing={owner.listing}/></div>
    </header>
    <ShelfPair
      count={work.volume_count}
      mine={own.volumes}
      theirs={owner.listing.volumes}
      their_name={owner.name}
    />
    <p class="stakes">"You would buy {@to_buy}, or sell {@to_sell}."</p>
  </article>
}

view OtherOwner(count: Int, owner: Owner, is_seeking: Bool) {
  live owned = owner.listing.volumes

  <li>
    <div>
      <strong>{owner.name}</strong>
      <small class="verdict">
        if @owned.size == count {
          "Has a complete set"
        } else if is_seeking {
          "Together you'd still lack {volumes.describe(owner.gaps)}"
        } else {
          "Has {@owned.size} of {count}"
        }
      </small>
    </div>
    <Shelf count={count} owned={@owned} cloth={:theirs} scale={:small}/>
  </li>
}

// The user's own volumes of a work, and the form that changes them.
import calls
import editing { Draft }
import widgets/dialog
import ../../share/volumes
import ../../src/catalog { ShownWork }
import ../../src/holding { Listing }
import ../../src/settlements { Summary }
import ../../src/shelves
import ./layout { Field }
import ./shelf { Shelf, ShelfPicker }
import ./wording { noun_for }

// `settling` is the settlement that these volumes are in, if any.
pub view OwnShelf(work: ShownWork, listing: Listing, settling: Summary?) {
  var is_editing = false
  live decision = calls.deciding_on(listing)

  <section class="card stack" aria-label="Your shelf">
    if (@is_editing and settling is none) or listing.volumes.is_empty() {
      <ListingForm work={work} listing={listing} on.close={@is_editing = false}/>
    } else {
      <header class="row">
        <h2>"Your shelf"</h2>
        if settling is none {
          <button class="end" on.click={@is_editing = true}>"Edit"</button>
          <button
            class="ghost"
            on.click={
              if await dialog.confirm("Take your volumes off the board?", accept: "Take them off") {
                await Server.shelves.remove(work.id, @decision.seen)
              }
            }
          >
            "Unlist"
          </button>
        }
      </header>
      <Shelf
        count={work.volume_count}
        owned={listing.volumes}
        scale={:large}
        headwords={work.headwords}
      />
      <p class="summary">{summary(work.volume_count, listing.volumes)}</p>
      <Remarks listing={listing}/>
      if settling is some(it) {
        <p class="alert">
          <span>
            "These volumes are reserved for "
            <a href="/settlements/{it.id}">"your {noun_for(it)} with {it.partner}"</a>
            ", and can't be changed until it ends."
          </span>
        </p>
      }
    }
  </section>
}

pub fn summary(count: Int, owned: [Int]) -> Text {
  lacked = volumes.missing(count, owned)
  if lacked.is_empty() { return "Your set of {count} is complete." }
  "You have {owned.size} of {count}, and lack {volumes.describe(lacked)}."
}

// Where a holding is, and what state it's in.
pub view Remarks(listing: Listing) {
  live remarks = [listing.place, listing.condition].filter(remark => not remark.is_blank())

  if not @remarks.is_empty() { <p class="muted remarks">{@remarks.join(" · ")}</p> }
}

view ListingForm(work: ShownWork, listing: Listing, on.close) {
  var draft = Draft.of(listing)
  live picked = @draft.volumes.value() else []

  <form
    edits={edit @draft}
    key={work.id}
    on.submit={
      await Server.shelves.save(work.id, form)
      on.close()
    }
  >
    <hgroup>
      <h2>"Which volumes do you own?"</h2>
      <p>"Click each spine that's on your shelf. Every member can see what you list here."</p>
    </hgroup>
    <ShelfPicker work={work} owned={edit @draft.volumes}/>
    <div class="row">
      <button
        type="button"
        class="small"
        on.click={@draft.volumes.set(volumes.missing(work.volume_count, []))}
      >
        "Pick all"
      </button>
      <button type="button" class="small" on.click={@draft.volumes.set([])}>"Clear"</button>
      <span class="muted" role="status">"{@picked.size} of {work.volume_count} picked"</span>
    </div>
    <div class="columns">
      <Field label="Where they are" value={edit @draft.place} placeholder="Leiden"/>
      <div class="wide">
        <Field
          label="Condition"
          value={edit @draft.condition}
          placeholder="Binding, stamps, marginalia"
        />
      </div>
    </div>
    <footer>
      <button class="primary">"Save my shelf"</button>
      if not listing.volumes.is_empty() {
        <button type="button" on.click={on.close()}>"Cancel"</button>
      }
    </footer>
  </form>
}

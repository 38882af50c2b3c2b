// The other people who own volumes of a work, with those who'd complete the user's set first.
import avatar { Avatar }
import ../../share/volumes
import ../../src/board { Owner, PartialMatch }
import ../../src/catalog { ShownWork }
import ../../src/holding { Listing }
import ../../src/invitations { Pairing }
import ../../src/settlements { Summary }
import ../../src/work { Citation }
import ./finisher_list { FinisherList, finisher_caveat }
import ./invite_dialog { InviteDialog }
import ./layout { Empty, PartialBadge }
import ./own_shelf { Remarks }
import ./shelf { Shelf, ShelfPair }

// `current` has the user's live invitations and settlement for this work.
pub view Owners(
  work: ShownWork,
  own: Listing,
  owners: List<Owner>,
  partial_matches: List<PartialMatch>,
  current: List<Summary>,
  wants_complete_sets_only: Bool,
) {
  live is_seeking = 0 < own.volumes.size < work.volume_count
  live matches = owners.filter(owner => owner.is_match)
  live others = owners.filter(owner => not (owner.is_match or owner.is_partial_match))

  if @is_seeking {
    <section class="stack">
      <h2>"Who would complete your set"</h2>
      for owner in @matches {
        <Match work={work} own={own} owner={owner} current={current}/>
      }
      if @matches.is_empty() {
        <Empty title="No match yet">
          <p>"Anyone with a broken set that has all of your missing volumes will appear here."</p>
        </Empty>
      }
      if wants_complete_sets_only {
        <p class="muted">
          "You have no partial matches while " <a href="/account">"complete sets only"</a> " is on."
        </p>
      }
    </section>
  }
  if not partial_matches.is_empty() {
    <PartialMatches work={work} own={own} partial_matches={partial_matches} current={current}/>
  }
  if not @others.is_empty() {
    <section class="stack">
      <h2>"Other owners"</h2>
      <ul class="list others">
        for owner in @others {
          <OtherOwner
            count={work.volume_count}
            owner={owner}
            is_seeking={@is_seeking}
            refuses_gaps={
              not wants_complete_sets_only
                and volumes.can_settle(work.volume_count, own.volumes, owner.listing.volumes)
            }
          />
        }
      </ul>
    </section>
  }
}

const shown_at_first = 5

view PartialMatches(
  work: ShownWork,
  own: Listing,
  partial_matches: List<PartialMatch>,
  current: List<Summary>,
) {
  var shows_all = false
  live shown_count = if @shows_all {
    partial_matches.size
  } else {
    min(partial_matches.size, shown_at_first)
  }

  <section class="stack partial-matches">
    <hgroup>
      <h2>"Partial matches"</h2>
      <p>
        "Each has volumes that you lack, but the buyer would still be left with gaps. {finisher_caveat}"
      </p>
    </hgroup>
    for partial in partial_matches[..@shown_count] key partial.owner.id {
      <Match work={work} own={own} owner={partial.owner} current={current}>
        <p class="gaps">
          "Together you'd still lack " <strong>{volumes.describe(partial.owner.gaps)}</strong> "."
        </p>
        <FinisherList finishers={partial.finishers}/>
      </Match>
    }
    if @shown_count < partial_matches.size {
      <div>
        <button on.click={@shows_all = true}>
          "Show {partial_matches.size - @shown_count} more"
        </button>
      </div>
    }
  </section>
}

// Someone whom the user can settle with, whether or not that would leave gaps.
pub view Match(
  work: ShownWork,
  own: Listing,
  owner: Owner,
  current: List<Summary>,
  children: view(),
) {
  var is_inviting = false
  live pairing = Pairing {
    work_id: work.id,
    citation: Citation { title: work.title, edition: work.edition },
    volume_count: work.volume_count,
    own,
    partner_id: owner.id,
    theirs: owner.listing,
  }

  live to_buy =
    volumes.describe(volumes.to_buy(work.volume_count, own.volumes, owner.listing.volumes))
  live to_sell =
    volumes.describe(volumes.to_buy(work.volume_count, owner.listing.volumes, own.volumes))

  <article class="card stack match">
    <header class="row">
      <Avatar name={owner.name}/>
      <div><h3>{owner.name}</h3><Remarks listing={owner.listing}/></div>
      <div class="end">
        if current.first_where(summary => summary.partner_id == owner.id) is some(summary) {
          <a class="button" href="/settlements/{summary.id}">
            {summary.status}<PartialBadge is_partial={summary.is_partial}/>
          </a>
        } else if owner.is_settling {
          <span class="badge">"In another settlement"</span>
        } else if not current.any(summary => summary.is_under_way) {
          <button class="primary" on.click={@is_inviting = true}>"Invite {owner.name}"</button>
        }
      </div>
    </header>
    <ShelfPair
      count={work.volume_count}
      mine={own.volumes}
      theirs={owner.listing.volumes}
      their_name={owner.name}
    />
    <p class="stakes">"You would buy {@to_buy}, or sell {@to_sell}."</p>
    children()
    if @is_inviting {
      <InviteDialog pairing={@pairing} name={owner.name} on.close={@is_inviting = false}/>
    }
  </article>
}

// `refuses_gaps` is for someone who would be a partial match, but wants complete sets only.
view OtherOwner(count: Int, owner: Owner, is_seeking: Bool, refuses_gaps: Bool) {
  live owned = owner.listing.volumes

  <li>
    <div>
      <strong>{owner.name}</strong>
      <small class="verdict">
        if @owned.size == count {
          "Has a complete set"
        } else if is_seeking {
          "Together you'd still lack {volumes.describe(owner.gaps)}"
          if refuses_gaps { ", and they want complete sets only" }
        } else {
          "Has {@owned.size} of {count}"
        }
      </small>
    </div>
    <Shelf count={count} owned={@owned} cloth={:theirs} scale={:small}/>
  </li>
}

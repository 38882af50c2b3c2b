// One work, with the user's volumes of it and everyone else's.
import ../../src/account
import ../../src/board
import ../../src/catalog
import ../../src/settlements
import ../../src/shelves
import ./layout { Shell }
import ./own_shelf { OwnShelf }
import ./owners { Owners }

view WorkScreen(id: Text) at "/works/{id}" in Shell {
  live work = await Server.catalog.one(id)
  live listing = await Server.shelves.listing_for(id)
  live owners = await Server.board.other_owners(id)
  live partial_matches = await Server.board.partial_matches(id)
  live summaries = await Server.settlements.mine()
  live current = @summaries.filter(summary => summary.work_id == id and summary.is_live)
  live wants_complete_sets_only = await Server.account.wants_complete_sets_only()
  live is_librarian = await Server.account.is_librarian()

  <title>{@work.title}</title>
  <header>
    <hgroup>
      <p class="eyebrow">"{@work.language} · {@work.volume_count} volumes"</p>
      <h1>{@work.title}</h1>
      <p>{@work.edition}</p>
    </hgroup>
    if @is_librarian {
      <a class="button" href="/works/{id}/edit">"Edit this entry"</a>
    }
  </header>
  <OwnShelf
    work={@work}
    listing={@listing}
    settling={@current.first_where(summary => summary.is_under_way)}
  />
  <Owners
    work={@work}
    own={@listing}
    owners={@owners}
    partial_matches={@partial_matches}
    current={@current}
    wants_complete_sets_only={@wants_complete_sets_only}
  />
}

// The first screen, which has the user's own shelves.
import icons { Icon }
import ../../src/shelves { OwnShelf }
import ./layout { Empty, Shell }
import ./own_shelf { summary }
import ./shelf { Shelf }

view HomeScreen() at "/" in Shell {
  live own_shelves = await Server.shelves.mine()

  <title>"Your shelves"</title>
  <header>
    <h1>"Your shelves"</h1>
    <a class="button" href="/catalog"><Icon name={icons.plus}/>"List volumes"</a>
  </header>
  if @own_shelves.is_empty() {
    <Empty title="Your shelves are bare">
      <p>
        "Find a work in the catalog and pick the volumes that you own. We'll look for the rest."
      </p>
      <a class="button primary" href="/catalog">"Browse the catalog"</a>
    </Empty>
  }
  <div class="cards">
    for own in @own_shelves.sorted_by(it => it.work.title[..]) key own.work.id {
      <ShelfCard own={own}/>
    }
  </div>
}

view ShelfCard(own: OwnShelf) {
  live work = own.work

  <article class="card stack">
    <div class="two-lines">
      <a class="covering" href="/works/{@work.id}"><cite>{@work.title}</cite></a>
      <small>{@work.edition}</small>
    </div>
    <Shelf count={@work.volume_count} owned={own.listing.volumes}/>
    <p class="summary">{summary(@work.volume_count, own.listing.volumes)}</p>
    if own.match_count > 0 {
      <p>
        <span class="badge success">
          "{own.match_count.with_noun("person", "people")} can complete it"
        </span>
      </p>
    }
  </article>
}

// The first screen, which has the user's own shelves, below whatever is waiting for them.
import icons { Icon }
import ../../src/settlements { Summary }
import ../../src/shelves { OwnShelf }
import ./layout { Empty, PartialBadge, Shell }
import ./own_shelf { summary }
import ./settlements_screen { StatusBadge }
import ./shelf { Shelf }
import ./wording { noun_for }

view HomeScreen() at "/" in Shell {
  live own_shelves = await Server.shelves.mine()
  live summaries = await Server.settlements.mine()
  live waiting = @summaries.filter(summary => summary.is_turn)

  <title>"Your shelves"</title>
  <header>
    <h1>"Your shelves"</h1>
    <a class="button" href="/catalog"><Icon name={icons.plus}/>"List volumes"</a>
  </header>
  if not @waiting.is_empty() { <YourMove waiting={@waiting}/> }
  if @own_shelves.is_empty() {
    <Empty title="Your shelves are bare">
      <p>
        "Find a work in the catalog and pick the volumes that you own. We'll look for the rest."
      </p>
      <a class="button primary" href="/catalog">"Browse the catalog"</a>
    </Empty>
  }
  <div class="cards">
    for own in @own_shelves.sorted_by(it => it.work.title[..]) key own.work.id {
      <ShelfCard
        own={own}
        settling={@summaries.first_where(it => it.is_under_way and it.work_id == own.work.id)}
      />
    }
  </div>
}

view YourMove(waiting: List<Summary>) {
  <aside class="card your-move" aria-label="Your move">
    <p class="eyebrow">"Your move"</p>
    <ul class="list">
      for summary in waiting {
        <li>
          <div>
            <a class="covering" href="/settlements/{summary.id}">
              <cite>{summary.title}</cite><PartialBadge is_partial={summary.is_partial}/>
            </a>
            <small>"With {summary.partner}"</small>
          </div>
          <StatusBadge summary={summary}/>
        </li>
      }
    </ul>
  </aside>
}

view ShelfCard(own: OwnShelf, settling: Summary?) {
  live work = own.work

  <article class="card stack">
    <div class="two-lines">
      <a class="covering" href="/works/{@work.id}"><cite>{@work.title}</cite></a>
      <small>{@work.edition}</small>
    </div>
    <Shelf count={@work.volume_count} owned={own.listing.volumes}/>
    <p class="summary">{summary(@work.volume_count, own.listing.volumes)}</p>
    if settling is some(summary) {
      <p><span class="badge">"In a {noun_for(summary)} with {summary.partner}"</span></p>
    } else if own.match_count + own.partial_match_count > 0 {
      <p class="row">
        if own.match_count > 0 {
          <span class="badge success">
            "{own.match_count.with_noun("person", "people")} can complete it"
          </span>
        }
        if own.partial_match_count > 0 {
          <span class="badge">
            {own.partial_match_count.with_noun("partial match", "partial matches")}
          </span>
        }
      </p>
    }
  </article>
}

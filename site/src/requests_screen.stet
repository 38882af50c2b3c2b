// The settlements whose parties have asked a librarian for help.
import widgets/relative_time { RelativeTime }
import ../../src/referrals
import ./layout { Empty, PartialBadge, Shell }

view RequestsScreen() at "/requests" in Shell {
  live requests = await Server.referrals.waiting()

  <title>"Requests for help"</title>
  <header>
    <hgroup>
      <h1>"Requests for help"</h1>
      <p>"A settlement is private until one of its two owners asks for a librarian."</p>
    </hgroup>
  </header>
  if @requests.is_empty() {
    <Empty title="Nobody needs help">
      <p>"A request leaves this list when its settlement ends."</p>
    </Empty>
  }
  <div class="cards">
    for request in @requests {
      <article class="card stack">
        <div class="two-lines">
          <a class="covering" href="/settlements/{request.id}">
            <cite>{request.title}</cite><PartialBadge is_partial={request.is_partial}/>
          </a>
          <small>
            <span class="parties">
              "From {request.asker}, who is settling with {request.other}"
            </span>
            " · "
            <RelativeTime at={request.at} is_past={true}/>
          </small>
        </div>
        <p class="written">{request.reason}</p>
      </article>
    }
  </div>
}

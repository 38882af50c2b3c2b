// What the screens share.
import avatar { Avatar }
import icons { Icon }
import router
import widgets/dialog
import ../../src/account
import ../../src/referrals
import ../../src/settlements
import ./sign_in { SignInAgain }

// Goes around every screen.
pub view Layout(children: view()) {
  <title>"Buy Mine or Sell Yours"</title>
  if Server.session_ended { <SignInAgain/> }

  // An invisible screen keeps its typing and its scroll position.
  <div class.signed-out={Server.session_ended}>children()</div>
  <dialog.ConfirmDialog/>

  // The last title wins, and the screen's may be private.
  if Server.session_ended { <title>"Sign in again"</title> }
}

// Goes around the screens that a visitor may see.
pub view PlainPage(children: view()) in Layout { <main class="flow narrow">children()</main> }

// Goes around the screens that need an account.
pub view Shell(children: view()) in Layout {
  live name = await Server.account.my_name()
  live is_librarian = await Server.account.is_librarian()
  live summaries = await Server.settlements.mine()
  live turn_count = @summaries.count(summary => summary.is_turn)

  task live { await Server.follow_changes() }

  <div class="shell">
    <header>
      <a class="brand" href="/"><Icon name={icons.library_big}/>"Buy Mine or Sell Yours"</a>
      <nav>
        <a href="/" aria-current={current_if([""])}><Icon name={icons.library}/>"Shelves"</a>
        <a href="/catalog" aria-current={current_if(["catalog", "works"])}>
          <Icon name={icons.book_open}/>"Catalog"
        </a>
        <a href="/settlements" aria-current={current_if(["settlements"])}>
          <Icon name={icons.scale}/>"Settlements"
          <WaitingCount count={@turn_count}/>
        </a>
        if @is_librarian {
          <RequestsLink/>
          <a href="/people" aria-current={current_if(["people"])}>
            <Icon name={icons.users}/>"People"
          </a>
        }
      </nav>
      <div class="row">
        <a class="account-link" href="/account" aria-label="Your account">
          <Avatar name={@name}/><span class="wide-only">{@name}</span>
        </a>
        <button
          class="ghost icon"
          aria-label="Sign out"
          title="Sign out"
          on.click={Server.sign_out("/")}
        >
          <Icon name={icons.log_out}/>
        </button>
      </div>
    </header>
    <main class="flow">children()</main>
  </div>
}

view RequestsLink() {
  live requests = Server.referrals.waiting()

  <a href="/requests" aria-current={current_if(["requests"])}>
    <Icon name={icons.life_buoy}/>"Requests"
    <WaitingCount count={@requests?.size else 0}/>
  </a>
}

view WaitingCount(count: Int) {
  if count > 0 { <span class="badge" title="Waiting for you">"{count}"</span> }
}

// Marks a link as the current one while the address begins with one of these segments.
fn current_if(sections: [Str]) -> Literal? {
  section = router.segments().first() else ""
  if sections.has(section) { "page" } else { none }
}

// An input and its label. If what's typed is refused, Stet puts the reason after the label, inside
// the div.
pub view Field(label: Str, ...input) {<div><label>{label} <input .../></label></div>}

// Marks a settlement in a list, if it leaves gaps.
pub view PartialBadge(is_partial: Bool) {
  if is_partial { " " <span class="badge partial">"Partial"</span> }
}

// Takes the place of a list that has nothing in it.
pub view Empty(title: Str, children: view()) {
  <div class="empty"><h3>{title}</h3> children()</div>
}

// What a visitor sees: how the board works, and the form to sign in or join.
import ./sign_in { SignInForm }

pub view Welcome() {
  <main class="welcome">
    <div class="stack">
      <p class="eyebrow">"For owners of broken sets"</p>
      <h1>"Buy mine " <em>"or"</em> " sell yours"</h1>
      <p class="lead">
        "Two incomplete dictionaries can make one whole. This board finds the colleague who has your missing volumes, and settles who keeps the set, with no haggling."
      </p>
      <ol>
        <li>
          <strong>"List your volumes."</strong>
          " We find everyone whose shelf would complete yours."
        </li>
        <li>
          <strong>"One of you names a price per volume,"</strong>
          " without knowing whether they'll pay it or be paid it. So it had better be fair."
        </li>
        <li>
          <strong>"The other chooses to buy or to sell."</strong>
          " Only the volumes that the buyer lacks change hands."
        </li>
      </ol>
    </div>
    <SignInForm/>
  </main>
}

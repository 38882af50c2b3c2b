// What a visitor sees: how the board works, and the form to sign in or join.
import ./shelf { Shelf }
import ./sign_in { SignInForm }

pub view Welcome() {
  <main class="welcome">
    <div class="stack">
      <p class="eyebrow">"For owners of broken sets"</p>
      <h1>"Buy mine " <em>"or"</em> " sell yours"</h1>
      <p class="lead">
        "Two incomplete dictionaries can make one whole. This board finds the colleague who has your missing volumes, and settles who keeps the set, with no haggling."
      </p>
      <div>
        <Shelf count={12} owned={[1, 2, 3, 4, 5, 7, 10]}/>
        <Shelf count={12} owned={[4, 6, 8, 9, 10, 11, 12]} cloth={:theirs}/>
      </div>
      <ol>
        <li>
          <strong>"List your volumes."</strong>
          " We find everyone whose shelf would complete yours. You can also settle with a partial match, who has only some of what you lack, and see who could fill the gaps afterward."
        </li>
        <li>
          <strong>"One of you names a price per volume,"</strong>
          " without knowing whether they'll pay it or be paid it. So it had better be fair."
        </li>
        <li>
          <strong>"The other chooses to buy or to sell."</strong>
          " Only the volumes that the buyer lacks change hands."
        </li>
      </ol>
    </div>
    <SignInForm/>
  </main>
}

// Asking a librarian for help with a settlement, and the librarian's answer.
import calls
import ../../share/volumes
import ../../src/referrals { Standing }
import ../../src/settlements { ShownSettlement }
import ./wording { subject }

pub view ReferralPanel(shown: ShownSettlement) {
  if shown.referral is some(referral) and shown.ending is none {
    <aside class="card stack referral">
      <h2>"{subject(shown, referral.by)} asked a librarian for help"</h2>
      <p class="written">{referral.reason}</p>
      if shown.seat is none {
        <CancelForm shown={shown}/>
      } else {
        <p class="muted">"The settlement goes on unless a librarian cancels it."</p>
      }
    </aside>
  } else if shown.moves.has(:ask_for_help) {
    <details>
      <summary>"Is something stuck? Ask a librarian"</summary>
      <form on.submit={await Server.referrals.ask(shown.id, form)}>
        <ReasonField label="What has gone wrong?"/>
        <p class="muted">
          "Your partner will see this. Librarians will see it too, with the price and the record, but not your messages."
        </p>
        <button>"Ask for help"</button>
      </form>
    </details>
  }
}

view CancelForm(shown: ShownSettlement) {
  live have_volumes_come = shown.volumes_confirmed_at is not none
  live standing = Standing { moved_at: shown.moved_at, have_volumes_come: @have_volumes_come }
  live decision = calls.deciding_on(@standing)

  <form on.submit={await Server.referrals.cancel(shown.id, @decision.seen, form)}>
    <ReasonField label="Why are you canceling it?"/>
    <p class="consequence">
      if @have_volumes_come and shown.deal is some(deal) {
        "{subject(shown, deal.buyer)} has received {volumes.describe(deal.sale.volumes)}, so canceling will change both shelves as in the sale."
      } else if shown.volumes_retraction is not none and shown.deal is some(deal) {
        "{subject(shown, deal.buyer)} took back the confirmation of the volumes, so canceling will leave both shelves as they were listed."
      } else {
        "Nobody has confirmed receiving any volumes, so canceling will leave both shelves as they were listed."
      }
    </p>
    <p class="muted">
      "Both will see your reason. Canceling frees both shelves, and can't be undone. To write to them first, see "
      <a href="/people">"People"</a>
      "."
    </p>
    <button class="danger">"Cancel the settlement"</button>
  </form>
}

view ReasonField(label: Str) {
  <div><label>{label} <textarea name="reason" rows="2" required></textarea></label></div>
}

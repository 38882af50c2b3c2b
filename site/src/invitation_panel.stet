// A settlement that's still an invitation.
import ../../src/invitations
import ../../src/settlements { ShownSettlement }
import ./wording { object, partner_name, subject }

pub view InvitationPanel(shown: ShownSettlement) {
  live partner = partner_name(shown)

  <h2>
    if shown.inviter == shown.seat {
      "Waiting for {@partner} to answer"
    } else {
      "{@partner} invites you to settle"
    }
  </h2>
  <p class="terms">
    "{subject(shown, :namer)} would name a price per volume, in {shown.currency.code}, and {object(shown, :chooser)} would choose whether to buy or sell at it."
  </p>
  match shown.obstacle {
    some(:in_another_settlement) => <p class="alert warning">
      "This is on hold, because one of you is in another settlement for this work."
    </p>
    some(:holding_changed) => <p class="alert warning">
      "This is out of date, because the volumes have changed since it was sent. If you still match, send a new invitation."
    </p>
    some(:entry_changed) => <p class="alert warning">
      "This is out of date, because the catalog's entry has changed since it was sent. If it still describes your books, send a new invitation."
    </p>
    some(:partner_left) => <p class="alert warning">"{@partner} has left the board."</p>
    some(:complete_sets_only(by)) => <p class="alert warning">
      <span>
        "This is on hold, because it would leave gaps, and "
        if by == shown.seat {
          "you want complete sets only. You can change that in "
          <a href="/account">"your account"</a> "."
        } else {
          "{@partner} wants complete sets only."
        }
      </span>
    </p>
    none => <p class="muted">
      "Accepting reserves both shelves for this settlement. Either of you can call it off until the price is named."
    </p>
  }
  if shown.shares_addresses {
    <p class="disclosure">
      "Once this is accepted, each of you will see the other's email address."
    </p>
  }
  <div class="row">
    if shown.moves.has(:accept) {
      <button class="primary" on.click={await Server.invitations.accept(shown.id)}>"Accept"</button>
    }
    if shown.moves.has(:decline) {
      <button on.click={await Server.invitations.decline(shown.id)}>"Decline"</button>
    }
    if shown.moves.has(:withdraw) {
      <button on.click={await Server.invitations.withdraw(shown.id)}>
        "Withdraw the invitation"
      </button>
    }
  </div>
}

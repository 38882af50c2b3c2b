// Asks on what terms to invite a match.
import calls
import router
import widgets/dialog
import ../../share/sale { Currency }
import ../../src/invitations { Pairing }

pub view InviteDialog(pairing: Pairing, name: Str, on.close) {
  live decision = calls.deciding_on(pairing)

  <dialog.Dialog aria-label="Invite {name} to settle" on.close={on.close()}>
    <form
      on.submit={
        id = await Server.invitations.send(@decision.seen, form)
        router.push("/settlements/{id}")
      }
    >
      <hgroup>
        <h2>"Invite {name} to settle"</h2>
        <p>
          "One of you will end up with the complete set. Either can back out until a price is named."
        </p>
      </hgroup>
      <fieldset>
        <legend>"Who names the price?"</legend>
        <label>
          <input type="radio" name="seat" value="namer" checked/>"I name it, and {name} chooses"
        </label>
        <label>
          <input type="radio" name="seat" value="chooser"/>"{name} names it, and I choose"
        </label>
      </fieldset>
      <label>
        "Currency"
        <select name="currency">
          for currency in Currency.all key currency {
            <option value={currency.name}>{currency.label}</option>
          }
        </select>
      </label>
      <p class="disclosure">"If {name} accepts, each of you will see the other's email address."</p>
      <footer>
        <button type="button" on.click={on.close()}>"Cancel"</button>
        <button class="primary">"Send the invitation"</button>
      </footer>
    </form>
  </dialog.Dialog>
}

// Asks on what terms to invite a match, or a partial one.
import calls
import router
import widgets/dialog
import ../../share/sale { Currency }
import ../../share/volumes
import ../../src/invitations { Pairing }

pub view InviteDialog(pairing: Pairing, name: Str, on.close) {
  live decision = calls.deciding_on(pairing)
  live gaps = volumes.gaps(pairing.volume_count, pairing.own.volumes, pairing.theirs.volumes)

  <dialog.Dialog aria-label="Invite {name} to settle" on.close={on.close()}>
    <form
      on.submit={
        id = await Server.invitations.send(@decision.seen, form)
        router.push("/settlements/{id}")
      }
    >
      <hgroup>
        <h2>"Invite {name} to settle"</h2>
        <p>
          if @gaps.is_empty() {
            "One of you will end up with the complete set."
          } else {
            "This settlement would be partial. Whoever buys will still lack "
            <strong>{volumes.describe(@gaps)}</strong> "."
          }
          " Either can back out until a price is named."
        </p>
      </hgroup>
      <fieldset>
        <legend>"Who names the price?"</legend>
        <label>
          <input type="radio" name="seat" value="namer" checked/>"I name it, and {name} chooses"
        </label>
        <label>
          <input type="radio" name="seat" value="chooser"/>"{name} names it, and I choose"
        </label>
      </fieldset>
      <label>
        "Currency"
        <select name="currency">
          for currency in Currency.all key currency {
            <option value={currency.name}>{currency.label}</option>
          }
        </select>
      </label>
      <p class="disclosure">"If {name} accepts, each of you will see the other's email address."</p>
      <footer>
        <button type="button" on.click={on.close()}>"Cancel"</button>
        <button class="primary">"Send the invitation"</button>
      </footer>
    </form>
  </dialog.Dialog>
}

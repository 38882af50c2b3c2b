// A user's own account.
import ../../src/account
import ./layout { Field, Shell }

view AccountScreen() at "/account" in Shell {
  var is_changed = false
  live saved_choice = await Server.account.wants_complete_sets_only()
  live choice = Server.account.set_complete_sets_only.pending.last()?.args.is_on else @saved_choice

  <title>"Your account"</title>
  <h1>"Your account"</h1>
  <div class="card form-card stack">
    <label>
      <input
        type="checkbox"
        role="switch"
        checked={@choice}
        on.change={Server.account.set_complete_sets_only(checked)}
      />
      "Complete sets only"
    </label>
    <p class="muted">
      "While this is on, you have no partial matches and are nobody's, and a partial invitation can't be sent or accepted. You can still be a match, or finish someone's set. A settlement that's under way goes on."
    </p>
  </div>
  <form
    class="card form-card"
    on.submit={
      @is_changed = false
      await Server.account.change_password(form)
      form.reset()
      @is_changed = true
    }
  >
    <Field
      label="Current password"
      name="old_password"
      type="password"
      required
      autocomplete="current-password"
    />
    <Field
      label="New password"
      name="new_password"
      type="password"
      required
      autocomplete="new-password"
    />
    <button class="primary">"Change password"</button>
    <p role="status">
      if @is_changed { "Your password has been changed." }
    </p>
  </form>
}

// The messages between a settlement's two parties.
import locale
import ../../src/messages
import ../../src/settlements { ShownSettlement }
import ./wording { partner_name }

pub view Correspondence(shown: ShownSettlement) {
  live written = Server.messages.list(shown.id)
  live partner = partner_name(shown)

  <section class="stack wide">
    <hgroup><h2>"Messages"</h2><p>"Only you and {@partner} can read these."</p></hgroup>
    for i, message in @written else [] key i {
      <div class="message" class.own={message.is_own}>
        <small>
          <strong>
            if message.is_own { "You" } else { "{@partner}" }
          </strong>
          " · {locale.date_time(message.at)}"
        </small>
        <p>{message.text}</p>
      </div>
    }
    if shown.moves.has(:write) {
      <form
        on.submit={
          await Server.messages.send(shown.id, form)
          form.reset()
        }
      >
        <div>
          <textarea
            name="text"
            aria-label="Message to {@partner}"
            placeholder="Ask about condition, or arrange postage and payment"
            rows="2"
            required
          ></textarea>
        </div>
        <button>"Send"</button>
      </form>
    }
  </section>
}

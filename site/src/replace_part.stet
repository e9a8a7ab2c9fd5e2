// The dialog that asks why a part needs replacing.
import widgets/dialog
import ../../src/replacements

pub view ReplacePart(code: Str, has_typing: Bool, on.asked, on.close) {
  // A form that waits holds the keys that it hears, and would enter them as the next code's
  // reading. So nothing in this one can have the focus meanwhile.
  live is_sending = Server.replacements.ask.pending_for(code) is not none

  <dialog.Dialog aria-label="Replace {code}?" on.close={on.close()}>
    <form
      key={code}
      on.submit={
        await Server.replacements.ask(code, form)
        await on.asked()
      }
    >
      <h2>"Replace {code}?"</h2>
      <p>
        "The workshop will supply another part of the same variant, under a new code. {code} will never take a reading again, and one that it has is set aside. This can't be taken back."
      </p>
      if has_typing {
        <p class="alert warning note">
          "What you typed for {code} isn't saved, and will be discarded."
        </p>
      }
      <label>
        "Reason" <textarea name="reason" required autofocus disabled={@is_sending}></textarea>
      </label>
      <p class="muted">
        "Technicians and managers can read this, so leave your readings out of it."
      </p>
      <footer>
        <button type="button" disabled={@is_sending} on.click={on.close()}>"Keep it"</button>
        <button class="danger" disabled={@is_sending}>"Replace it"</button>
      </footer>
    </form>
  </dialog.Dialog>
}

// The button that cancels a set, and the dialog that asks why.
import calls
import widgets/dialog
import ../../src/orders
import ../../src/sets { Summary }

pub view CancelSet(summary: Summary) {
  live decision = calls.deciding_on(summary.stage)
  var is_asking = false

  <button class="ghost" on.click={@is_asking = true}>"Cancel set"</button>
  if @is_asking {
    <dialog.Dialog aria-label="Cancel this set?" on.close={@is_asking = false}>
      <form on.submit={await Server.orders.cancel(summary.id, @decision.seen, form)}>
        <h2>"Cancel this set?"</h2>
        <p>
          "Its variants will never be revealed to its researcher, and its codes won't be used again. This can't be undone."
        </p>
        <label>"Reason" <textarea name="reason" required autofocus></textarea></label>
        <footer>
          <button type="button" on.click={@is_asking = false}>"Keep it"</button>
          <button class="danger">"Cancel it"</button>
        </footer>
      </form>
    </dialog.Dialog>
  }
}

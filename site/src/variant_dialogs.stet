// The forms that change the workshop's list.
import widgets/dialog
import ../../share/variants { Kind }
import ../../src/catalog
import ./layout { Field }

pub view NewVariantDialog(on.close) {
  <dialog.Dialog aria-label="Add a variant" on.close={on.close()}>
    <form
      on.submit={
        await Server.catalog.add(form)
        on.close()
      }
    >
      <h2>"Add a variant"</h2>
      <Field label="Name" name="name" required autofocus autocomplete="off"/>
      <label>
        "Kind of part"
        <select name="kind">
          for kind in Kind.all { <option value={kind.name}>{kind.singular}</option> }
        </select>
      </label>
      <Field label="Specification" name="specification" placeholder="Rate, material or fluid"/>
      <footer>
        <button type="button" on.click={on.close()}>"Cancel"</button>
        <button class="primary">"Add to the list"</button>
      </footer>
    </form>
  </dialog.Dialog>
}

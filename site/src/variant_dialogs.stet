// The forms that change the workshop's list.
import editing { Draft }
import widgets/dialog
import ../../share/variants { Kind }
import ../../src/catalog { ListedVariant }
import ./layout { Field }

pub view NewVariantDialog(on.close) {
  <dialog.Dialog aria-label="Add a variant" on.close={on.close()}>
    <form
      on.submit={
        await Server.catalog.add(form)
        on.close()
      }
    >
      <h2>"Add a variant"</h2>
      <Field label="Name" name="name" required autofocus autocomplete="off"/>
      <label>
        "Kind of part"
        <select name="kind">
          for kind in Kind.all { <option value={kind.name}>{kind.singular}</option> }
        </select>
      </label>
      <Field label="Specification" name="specification" placeholder="Rate, material or fluid"/>
      <footer>
        <button type="button" on.click={on.close()}>"Cancel"</button>
        <button class="primary">"Add to the list"</button>
      </footer>
    </form>
  </dialog.Dialog>
}

pub view EditVariantDialog(variant: ListedVariant, on.close) {
  var draft = Draft.of(variant.description)

  <dialog.Dialog aria-label="Edit a variant" on.close={on.close()}>
    <form
      edits={edit @draft}
      key={variant.id}
      on.submit={
        await Server.catalog.describe(variant.id, form)
        on.close()
      }
    >
      <h2>"Edit this {variant.kind.name}"</h2>
      <Field label="Name" value={edit @draft.name} required autofocus/>
      <Field label="Specification" value={edit @draft.specification}/>
      <p class="muted">"Sets that have already been ordered keep the old description."</p>
      <footer>
        <button type="button" on.click={on.close()}>"Cancel"</button>
        <button class="primary">"Save"</button>
      </footer>
    </form>
  </dialog.Dialog>
}

// The replacements that a technician has to label and deliver, each with its variant.
import calls { Seen }
import icons { Icon }
import widgets/dialog
import widgets/toasts
import ../../share/variants { Description }
import ../../src/replacements { ShownReplacement }
import ../../src/sets { Summary }
import ../../src/workshop { Batch, Label }
import ./labeling { LabelTick }
import ./replacement_record { turn_text }
import ./set_parts { Progress }

data WaitingPart { key code: Text, caption: Text, description: Description, label: Label }

fn in_testing_order(waiting: [ShownReplacement], batches: [Batch]) -> List<WaitingPart> {
  waiting.sorted_by(it => it.place).map(it => {
    batch = batches.first_where(other => other.labels[it.round - 1].code == it.code)
      else panic("a waiting code is in use")
    label = batch.labels[it.round - 1]
    WaitingPart { code: it.code, caption: turn_text(it), description: batch.description, label }
  })
}

pub view WaitingParts(summary: Summary, waiting: [ShownReplacement], batches: [Batch]) {
  live parts = in_testing_order(waiting, batches)
  live labeled = @parts.count(part => part.label.is_on_part)
  var is_covered = false

  action deliver() {
    skip if running

    // This is taken before the question, so it leaves out any that are asked for meanwhile.
    // allow(unchecked-edit): the list grows as they work, and a new entry disables the button.
    seen = Seen.of(waiting.map(it => it.code))
    (id, researcher) = (summary.id, summary.researcher)
    is_sure = await dialog.confirm(
      "Has {researcher} got the {waiting.size.with_noun("replacement", "replacements")}?",
      detail: "Hand them over together, in the testing order. Parts that come bin by bin hint at the key.",
      accept: "Yes, delivered",
      decline: "Not yet",
    )

    if not is_sure { return }
    await Server.workshop.deliver_replacements(id, seen)
    toasts.show("Delivered. {researcher} can test the replacements.", kind: :success)
  }

  <section class="waiting-parts">
    <header>
      <hgroup>
        <h2>"Label the replacements"</h2>
        <p>"Keep this screen away from {summary.researcher}."</p>
      </hgroup>
      <button on.click={@is_covered = not @is_covered}>
        <Icon name={if @is_covered { icons.eye } else { icons.eye_off }}/>
        if @is_covered { "Show their variants" } else { "Cover their variants" }
      </button>
      <a class="button" href="/sets/{summary.id}/labels/waiting">
        <Icon name={icons.printer}/>"Labels to print"
      </a>
    </header>
    if @is_covered {
      <p class="empty">"Their variants are covered."</p>
    } else {
      <ul class="list">
        for part in @parts {
          <li>
            <LabelTick label={part.label}/>
            <div>
              <strong>{part.description.name}</strong>
              <small>{part.description.specification}</small>
            </div>
            <small class="turn">{part.caption}</small>
          </li>
        }
      </ul>
    }
    <div class="delivery">
      <Progress done={@labeled} total={waiting.size} noun="replacements labeled"/>
      <button class="primary" disabled={@labeled < waiting.size} on.click={deliver()}>
        <Icon name={icons.package_check}/>
        "Mark delivered"
      </button>
    </div>
  </section>
}

// The replacements that a technician has to label and deliver, each with its variant.
import calls { Seen }
import icons { Icon }
import ../../share/variants { Description }
import ../../src/replacements { ShownReplacement }
import ../../src/sets { Summary }
import ../../src/workshop { Batch, Label }
import ./handover { confirm_delivery, DeliveryBar, KeyHeader }
import ./labeling { LabelTick }
import ./replacement_record { caption_of }

data WaitingPart { key code: Text, caption: Text, description: Description, label: Label }

fn in_testing_order(waiting: [ShownReplacement], batches: [Batch]) -> List<WaitingPart> {
  waiting.sorted_by(it => it.place).map(it => {
    batch = batches.first_where(other => other.labels[it.round - 1].code == it.code)
      else panic("a waiting code is in use")
    label = batch.labels[it.round - 1]
    WaitingPart { code: it.code, caption: caption_of(it), description: batch.description, label }
  })
}

pub view WaitingParts(summary: Summary, waiting: [ShownReplacement], batches: [Batch]) {
  live parts = in_testing_order(waiting, batches)
  live labeled = @parts.count(part => part.label.is_on_part)
  var is_covered = false

  action deliver() {
    skip if running

    // This is taken before the question, so it leaves out any that are asked for meanwhile.
    // allow(unchecked-edit): the list grows as they work, and a new entry disables the button.
    seen = Seen.of(waiting.map(it => it.code))
    await confirm_delivery(
      summary.researcher,
      parts: waiting.size.with_noun("replacement", "replacements"),
      advice: "Hand them over together, in the testing order. Parts that come bin by bin hint at the key.",
      next_step: "test the replacements",
      () => await Server.workshop.deliver_replacements(summary.id, seen),
    )
  }

  <section class="waiting-parts">
    <KeyHeader
      title="Label the replacements"
      researcher={summary.researcher}
      secret="their variants"
      is_covered={edit @is_covered}
    >
      <a class="button" href="/sets/{summary.id}/labels/waiting">
        <Icon name={icons.printer}/>"Labels to print"
      </a>
    </KeyHeader>
    if @is_covered {
      <p class="empty">"Their variants are covered."</p>
    } else {
      <ul class="list">
        for part in @parts {
          <li>
            <LabelTick label={part.label}/>
            <div>
              <strong>{part.description.name}</strong>
              <small>{part.description.specification}</small>
            </div>
            <small class="turn">{part.caption}</small>
          </li>
        }
      </ul>
    }
    <DeliveryBar labeled={@labeled} total={waiting.size} noun="replacements" on.click={deliver()}/>
  </section>
}

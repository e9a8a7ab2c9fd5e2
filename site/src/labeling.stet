// The key, as a technician works through it.
import icons { Icon }
import ../../src/replacements { ShownReplacement }
import ../../src/sets { Summary }
import ../../src/workshop { Batch, Label }
import ./handover { confirm_delivery, DeliveryBar, KeyHeader }

pub view Labeling(summary: Summary, batches: [Batch], replacements: [ShownReplacement]) {
  live takes_ticks = summary.stage is :ordered

  // Once the parts have left the workshop, the key is only needed now and then.
  var is_covered = summary.stage is not :ordered

  fn deliver() {
    await confirm_delivery(
      summary.researcher,
      parts: "parts",
      advice: "Pack them in the testing order. Parts that are packed by variant give the key away.",
      next_step: "start testing",
      () => await Server.workshop.deliver(summary.id),
    )
  }

  <section>
    <KeyHeader
      title={if @takes_ticks { "Label the parts" } else { "The key" }}
      researcher={summary.researcher}
      secret="the key"
      is_covered={edit @is_covered}
    >
      if @takes_ticks {
        <a class="button" href="/sets/{summary.id}/labels">
          <Icon name={icons.printer}/>"Labels to print"
        </a>
      } else if summary.stage is :delivered {
        <a class="button ghost" href="/sets/{summary.id}/labels">
          <Icon name={icons.printer}/>"Reprint all the labels"
        </a>
      }
    </KeyHeader>
    if @is_covered {
      <p class="empty">
        if summary.waiting_count > 0 {
          "The rest of the key is covered."
        } else {
          "The key is covered."
        }
      </p>
    } else {
      <ul class="tiles batches">
        for batch in batches {
          <BatchCard
            set_id={summary.id}
            batch={batch}
            replacements={replacements}
            takes_ticks={@takes_ticks}
          />
        }
      </ul>
    }
    if @takes_ticks {
      <DeliveryBar
        labeled={batches.sum(batch => batch.labels.count(label => label.is_on_part))}
        total={summary.part_count}
        noun="parts"
        on.click={await deliver()}
      />
    }
  </section>
}

view BatchCard(set_id: Str, batch: Batch, replacements: [ShownReplacement], takes_ticks: Bool) {
  <li class="card batch">
    <hgroup>
      <h3>{batch.description.name}</h3>
      <p>{batch.description.specification}</p>
    </hgroup>
    <ul>
      for round, label in batch.labels {
        <li>
          if takes_ticks {
            <LabelTick label={label}/>
          } else {
            <span class="code">{label.code}</span>
          }
          <small class="muted">"Round {round + 1}"</small>
          // A replaced part may turn up, and need putting back in its bin.
          if replacements.first_where(it => it.code == label.code) is some(latest) {
            earlier = replacements.filter(it => it.place == latest.place).map(it => it.old_code)
            <small class="muted replaces">"Replaces {earlier.join(" ")}"</small>
          }
        </li>
      }
    </ul>
    if takes_ticks {
      <button
        class="small"
        aria-label="Tick all of {batch.description.name}"
        disabled={batch.labels.all(label => label.is_on_part)}
        on.click={await Server.workshop.tick_batch(set_id, batch.variant_id)}
      >
        "Tick all"
      </button>
    }
  </li>
}

// The tick shows at once, and goes back if it can't be saved.
pub view LabelTick(label: Label) {
  live is_ticked = Server.workshop.tick.pending_for(label.code)?.is_on_part else label.is_on_part

  <label>
    <input
      type="checkbox"
      checked={@is_ticked}
      on.change={Server.workshop.tick(label.code, checked)}
    />
    <span class="code">{label.code}</span>
  </label>
}

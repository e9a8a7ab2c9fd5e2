// The key, as a technician works through it.
import icons { Icon }
import widgets/dialog
import widgets/toasts
import ../../src/replacements { ShownReplacement }
import ../../src/sets { Summary }
import ../../src/workshop { Batch, Label }
import ./set_parts { Progress }

pub view Labeling(summary: Summary, batches: [Batch], replacements: [ShownReplacement]) {
  live takes_ticks = summary.stage is :ordered

  // Once the parts have left the workshop, the key is only needed now and then.
  var is_covered = summary.stage is not :ordered

  <section>
    <header>
      <hgroup>
        <h2>
          if @takes_ticks { "Label the parts" } else { "The key" }
        </h2>
        <p>"Keep this screen away from {summary.researcher}."</p>
      </hgroup>
      <button on.click={@is_covered = not @is_covered}>
        <Icon name={if @is_covered { icons.eye } else { icons.eye_off }}/>
        if @is_covered { "Show the key" } else { "Cover the key" }
      </button>
      if @takes_ticks {
        <a class="button" href="/sets/{summary.id}/labels">
          <Icon name={icons.printer}/>"Labels to print"
        </a>
      } else if summary.stage is :delivered {
        <a class="button ghost" href="/sets/{summary.id}/labels">
          <Icon name={icons.printer}/>"Reprint all the labels"
        </a>
      }
    </header>
    if @is_covered {
      <p class="empty">
        if summary.waiting_count > 0 {
          "The rest of the key is covered."
        } else {
          "The key is covered."
        }
      </p>
    } else {
      <ul class="tiles batches">
        for batch in batches {
          <BatchCard
            set_id={summary.id}
            batch={batch}
            replacements={replacements}
            takes_ticks={@takes_ticks}
          />
        }
      </ul>
    }
    if @takes_ticks { <Delivery summary={summary} batches={batches}/> }
  </section>
}

view BatchCard(set_id: Str, batch: Batch, replacements: [ShownReplacement], takes_ticks: Bool) {
  <li class="card batch">
    <hgroup>
      <h3>{batch.description.name}</h3>
      <p>{batch.description.specification}</p>
    </hgroup>
    <ul>
      for round, label in batch.labels {
        <li>
          if takes_ticks {
            <LabelTick label={label}/>
          } else {
            <span class="code">{label.code}</span>
          }
          <small class="muted">"Round {round + 1}"</small>
          // A replaced part may turn up, and need putting back in its bin.
          if replacements.first_where(it => it.code == label.code) is some(latest) {
            earlier = replacements.filter(it => it.place == latest.place).map(it => it.old_code)
            <small class="muted replaces">"Replaces {earlier.join(" ")}"</small>
          }
        </li>
      }
    </ul>
    if takes_ticks {
      <button
        class="small"
        aria-label="Tick all of {batch.description.name}"
        disabled={batch.labels.all(label => label.is_on_part)}
        on.click={await Server.workshop.tick_batch(set_id, batch.variant_id)}
      >
        "Tick all"
      </button>
    }
  </li>
}

// The tick shows at once, and goes back if it can't be saved.
pub view LabelTick(label: Label) {
  live is_ticked = Server.workshop.tick.pending_for(label.code)?.is_on_part else label.is_on_part

  <label>
    <input
      type="checkbox"
      checked={@is_ticked}
      on.change={Server.workshop.tick(label.code, checked)}
    />
    <span class="code">{label.code}</span>
  </label>
}

view Delivery(summary: Summary, batches: [Batch]) {
  live labeled = batches.sum(batch => batch.labels.count(label => label.is_on_part))

  <div class="delivery">
    <Progress done={@labeled} total={summary.part_count} noun="parts labeled"/>
    <button
      class="primary"
      disabled={@labeled < summary.part_count}
      on.click={
        if await dialog.confirm(
          "Has {summary.researcher} got the parts?",
          detail: "Pack them in the testing order. Parts that are packed by variant give the key away.",
          accept: "Yes, delivered",
          decline: "Not yet",
        ) {
          await Server.workshop.deliver(summary.id)
          toasts.show("Delivered. {summary.researcher} can start testing.", kind: :success)
        }
      }
    >
      <Icon name={icons.package_check}/>
      "Mark delivered"
    </button>
  </div>
}

// What a technician's screen has for any parts that are labeled and handed over, whether they're a
// whole set or its replacements.
import icons { Icon }
import widgets/dialog
import widgets/toasts
import ./set_parts { Progress }

// `secret` names what the button covers, as in "the key". The children are links to the labels.
pub view KeyHeader(
  title: Str,
  researcher: Str,
  secret: Str,
  edit is_covered: Bool,
  children: view(),
) {
  <header>
    <hgroup>
      <h2>{title}</h2>
      <p>"Keep this screen away from {researcher}."</p>
    </hgroup>
    <button on.click={@is_covered = not @is_covered}>
      <Icon name={if @is_covered { icons.eye } else { icons.eye_off }}/>
      if @is_covered { "Show {secret}" } else { "Cover {secret}" }
    </button>
    children()
  </header>
}

// How far the labeling has got, beside a button that works once it's done.
pub view DeliveryBar(labeled: Int, total: Int, noun: Str, ...button) {
  <div class="delivery">
    <Progress done={labeled} total={total} noun="{noun} labeled"/>
    <button class="primary" disabled={labeled < total} ...>
      <Icon name={icons.package_check}/>
      "Mark delivered"
    </button>
  </div>
}

// Asks whether the researcher has got `parts`. If so, it calls `send`, and says what comes next.
pub fn confirm_delivery<E>(
  researcher: Str,
  parts: Str,
  advice: Str,
  next_step: Str,
  send: fn() fails E,
) {
  is_sure = await dialog.confirm(
    "Has {researcher} got the {parts}?",
    detail: advice,
    accept: "Yes, delivered",
    decline: "Not yet",
  )

  if not is_sure { return }
  await send()
  toasts.show("Delivered. {researcher} can {next_step}.", kind: :success)
}

// Draws each variant's readings as dots along one scale, with a line at their mean.
import locale
import ../../src/results { Group }
import ./axis
import ./axis { Axis }
import ./figures
import ./statistics

pub view DotPlot(groups: [Group], unit: Str, places: Int) {
  live values = groups.flat_map(statistics.values_of).sorted()
  live scale = axis.covering(F64(@values[0]), F64(@values[@values.size - 1]))

  <figure class="card plot">
    <div
      class="rows"
      role="img"
      aria-label="Each variant's readings on one scale. The figures follow."
    >
      for group in groups {
        <span class="name">{group.description.name}</span>
        <Track group={group} scale={@scale} unit={unit} places={places}/>
      }
      <div class="ticks">
        for i, tick in @scale.ticks() key i {
          <span style.left="{@scale.percent(tick)}%">
            {locale.number(tick, decimals: @scale.decimals)}
          </span>
        }
      </div>
    </div>
    <figcaption class="muted">
      "Each dot is one part, with the first round at the top. The line is the mean."
      if groups.any(group => group.parts.any(part => not part.replaces.is_empty())) {
        " A square is a replacement."
      }
    </figcaption>
  </figure>
}

// Each round's dot is a little lower than the last, so that equal readings don't hide each other.
view Track(group: Group, scale: Axis, unit: Str, places: Int) {
  live mean = F64(statistics.mean(statistics.values_of(group)))

  <div class="track" style.background-size="{100.0 / F64(scale.steps)}% 100%">
    <span class="mean" style.left="{scale.percent(@mean)}%"></span>
    for part in group.parts {
      reading = figures.with_unit(part.reading.value, places, unit)
      <span
        class="dot"
        class.replacement={not part.replaces.is_empty()}
        style.left="{scale.percent(F64(part.reading.value))}%"
        style.top="{10 + 80 * part.round / (group.parts.size + 1)}%"
        data-tip="{part.code}, round {part.round}: {reading}"
      ></span>
    }
  </div>
}

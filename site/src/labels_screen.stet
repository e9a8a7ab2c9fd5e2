// A sheet of labels to cut out. It's in the testing order and names no variant, so it gives nothing
// away if it's left in the printer.
import icons { Icon }
import ../../share/turns
import ../../src/sets { Overview }
import ./layout { Shell }
import ./set_parts { waiting_in }

view LabelsScreen(id: Text) at "/sets/{id}/labels" in Shell {
  live overview = await Server.sets.overview(id)

  <Sheet heading="Labels" overview={@overview} codes={@overview.rounds.flat_map(round => round)}/>
}

view WaitingLabelsScreen(id: Text) at "/sets/{id}/labels/waiting" in Shell {
  live overview = await Server.sets.overview(id)
  live codes = waiting_in(@overview).map(it => it.code)

  <Sheet heading="Replacement labels" overview={@overview} codes={@codes}/>
  if @codes.is_empty() { <p class="empty">"No replacement is waiting."</p> }
}

view Sheet(heading: Str, overview: Overview, codes: [Text]) {
  live title = "{heading} for {overview.summary.plan.title}"

  <title>{@title}</title>
  <header>
    <hgroup>
      <h1>{@title}</h1>
      <p>"These are in the testing order, which is also the order to pack the parts in."</p>
    </hgroup>
    <a class="button ghost screen-only" href="/sets/{overview.summary.id}">"Back to the set"</a>
    <button class="primary screen-only" on.click={Window.print()}>
      <Icon name={icons.printer}/>"Print"
    </button>
  </header>
  <ol class="labels">
    for turn, code in overview.rounds.flat_map(round => round) key code {
      if not codes.has(code) { continue }
      <li>
        <span class="code">{code}</span>
        <small>{turns.name_of(turn, overview.variants.size).caption()}</small>
      </li>
    }
  </ol>
}

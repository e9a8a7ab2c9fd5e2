// A sheet of labels to cut out. It's in the testing order and names no variant, so it gives nothing
// away if it's left in the printer.
import icons { Icon }
import ../../src/sets
import ./layout { Shell }

view LabelsScreen(id: Text) at "/sets/{id}/labels" in Shell {
  live overview = await Server.sets.overview(id)
  live title = @overview.summary.plan.title

  <title>"Labels for {@title}"</title>
  <header>
    <hgroup>
      <h1>"Labels for {@title}"</h1>
      <p>"These are in the testing order, which is also the order to pack the parts in."</p>
    </hgroup>
    <a class="button ghost screen-only" href="/sets/{id}">"Back to the set"</a>
    <button class="primary screen-only" on.click={Window.print()}>
      <Icon name={icons.printer}/>"Print"
    </button>
  </header>
  <ol class="labels">
    for i, round in @overview.rounds key i {
      for place, code in round key code {
        <li>
          <span class="code">{code}</span>
          <small>"Round {i + 1}, part {place + 1}"</small>
        </li>
      }
    }
  </ol>
}

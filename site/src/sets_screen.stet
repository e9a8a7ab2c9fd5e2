// The first screen: the sets that are under way, and then the finished ones.
import fields
import icons { Icon }
import locale
import router
import extra/data_table { DataTable }
import widgets/relative_time { RelativeTime }
import ../../share/set_details { Stage }
import ../../src/account
import ../../src/sets { Summary }
import ./layout { Shell }
import ./set_parts { KindSymbol, NeededBy, Progress, size_text, stage_label, StageBadge }

view SetsScreen() at "/" in Shell {
  live me = await Server.account.me()
  live sets = await Server.sets.list()
  live title = if @me.duties.has(:see_all_sets) { "The lab's sets" } else { "Your sets" }
  live finished = @sets.filter(summary => not summary.stage.is_open())

  // Each person's own work comes first.
  live stages: List<Stage> = if @me.duties.has(:order_sets) {
    [:delivered, :ordered]
  } else {
    [:ordered, :delivered]
  }

  <title>{@title}</title>
  <header>
    <h1>{@title}</h1>
    if not @sets.is_empty() { <FindCode/> }
    if @me.duties.has(:order_sets) {
      <a class="button primary" href="/order"><Icon name={icons.plus}/>"Order a set"</a>
    }
  </header>
  if @sets.is_empty() {
    <HowItWorks/>
    if @me.duties.has(:manage_people) {
      <p>
        "To begin, "
        <a href="/people">"invite a technician and a researcher"</a>
        ", and "
        <a href="/workshop-list">"list the workshop's parts"</a>
        "."
      </p>
    }
  } else {
    <div class="columns">
      for stage in @stages key stage { <OpenSets stage={stage} sets={@sets}/> }
    </div>
  }
  if not @finished.is_empty() { <FinishedSets sets={@finished}/> }
}

view FindCode() {
  <form
    class="find-code"
    role="search"
    on.submit={
      found = await Server.sets.with_code(form)
      form.reset()
      if found.replaced_code is some(code) {
        router.push("/sets/{found.id}?replaced={code}")
      } else {
        router.push("/sets/{found.id}")
      }
    }
  >
    <input
      name="code"
      aria-label="A part's code"
      placeholder="A part's code"
      autocomplete="off"
      required
    />
    <button>"Find its set"</button>
  </form>
}

view HowItWorks() {
  <p class="muted">"There are no sets yet. This is how one goes."</p>
  <ol class="tiles how-it-works">
    <li class="card">
      <Icon name={icons.shuffle}/>
      <h2>"Order"</h2>
      <p>"A researcher picks the variants. Each part gets a random code and a shuffled turn."</p>
    </li>
    <li class="card">
      <Icon name={icons.tags}/>
      <h2>"Label"</h2>
      <p>"A technician sees which variant has which code, labels the parts and delivers them."</p>
    </li>
    <li class="card">
      <Icon name={icons.gauge}/>
      <h2>"Test"</h2>
      <p>"The researcher enters one reading for each code, without knowing what's in the knee."</p>
    </li>
    <li class="card">
      <Icon name={icons.lock}/>
      <h2>"Reveal"</h2>
      <p>
        "Locking the readings reveals the variants, each with its readings. It can't be undone."
      </p>
    </li>
  </ol>
}

// The sets with a date come first, soonest first, and then those that have waited longest.
fn most_pressing_first(sets: [Summary]) -> List<Summary> {
  sets.sorted_by(
    it => (it.plan.needed_by is none, it.plan.needed_by?.text() else "", it.ordered_at)
  )
}

// A set with replacements waiting is both on the bench and with the workshop.
fn is_listed_under(summary: Summary, stage: Stage) -> Bool {
  summary.stage == stage or (stage is :ordered and summary.waiting_count > 0)
}

view OpenSets(stage: Stage, sets: [Summary]) {
  live shown = most_pressing_first(sets.filter(summary => is_listed_under(summary, stage)))

  <section class="sets-{stage.name}">
    <h2>{stage_label(stage)} <span class="count">"{@shown.size}"</span></h2>
    if @shown.is_empty() {
      <p class="empty">
        if stage is :ordered {
          "Nothing is waiting to be labeled."
        } else {
          "Nothing is waiting to be tested."
        }
      </p>
    } else {
      <ul class="queue">
        for summary in @shown { <SetCard summary={summary} under={stage}/> }
      </ul>
    }
  </section>
}

view SetCard(summary: Summary, under: Stage) {
  <li class="card set-card">
    <KindSymbol kind={summary.kind}/>
    <div>
      <h3><a href="/sets/{summary.id}">{summary.plan.title}</a></h3>
      <p>{size_text(summary)}</p>
      <p class="muted">
        if not summary.is_own { "{summary.researcher} · " }
        "Ordered "
        <RelativeTime at={summary.ordered_at} is_past={true}/>
      </p>
      <NeededBy summary={summary}/>
      if summary.waiting_count > 0 {
        <span class="badge warning">
          "{summary.waiting_count.with_noun("replacement", "replacements")} waiting"
        </span>
      }
      if under is :delivered {
        <Progress done={summary.reading_count} total={summary.part_count} noun="readings"/>
      }
    </div>
  </li>
}

data Row {
  id: Text,
  title: Text,
  researcher: Text,
  parts: Text,
  ordered_at: Moment,
  outcome: Text,
  stage: Stage,
}

Row is fields.Fields

fn row_for(summary: Summary) -> Row {
  Row {
    id: summary.id,
    title: summary.plan.title,
    researcher: summary.researcher,
    parts: size_text(summary),
    ordered_at: summary.ordered_at,
    outcome: stage_label(summary.stage),
    stage: summary.stage,
  }
}

view FinishedSets(sets: [Summary]) {
  live columns = [
    data_table.column("title", "Set", cell_class: "wrap"),
    data_table.column("researcher", "Researcher", hidden: sets.all(summary => summary.is_own)),
    data_table.column("parts", "Parts"),
    data_table.column("ordered_at", "Ordered"),
    data_table.column("outcome", "Outcome", filter: true),
  ]
  live table = data_table.table(sets.map(row_for), row => row.id, @columns)

  <section>
    <h2>"Finished"</h2>
    <DataTable table={@table} label="Finished sets">
      view cell(row, field) {
        match field {
          "title" => <a class="row-link" href="/sets/{row.id}">{row.title}</a>
          "ordered_at" => "{locale.moment_date(row.ordered_at)}"
          "outcome" => <StageBadge stage={row.stage}/>
          else => "{@table.cell_text(row, field)}"
        }
      }
    </DataTable>
  </section>
}

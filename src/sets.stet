// What anyone who may see a set is told about it.
import server/backend { User }
import ../share/set_details { Plan, Stage }
import ../share/variants { Description, Kind }
import ./access
import ./account
import ./bench
import ./bench { BenchPart }
import ./draw
import ./part_set { PartSet }
import ./results
import ./results { Group }
import ./state { State }
import ./workshop
import ./workshop { Batch }

pub data Summary {
  key id: Text,
  plan: Plan,
  kind: Kind,
  researcher: Text,
  is_own: Bool,
  stage: Stage,
  ordered_at: Moment,
  part_count: Int,
  reading_count: Int,
}

pub data Step { key stage: Stage, person: Text, at: Moment, note: Text }
pub data ComparedVariant { key id: Text, description: Description }

// What a set holds for the person who is looking at it.
pub type Work = nothing | labeling(List<Batch>) | testing(List<BenchPart>) | revealed(List<Group>)

pub data Overview {
  summary: Summary,
  variants: List<ComparedVariant>,
  rounds: List<List<Text>>,  // the codes, in the testing order
  history: List<Step>,
  work: Work,
  may_cancel: Bool,
}

fn summarize(db: State, user: User, id: Str, saved: PartSet) -> Summary {
  Summary {
    id,
    plan: saved.order.plan,
    kind: saved.order.kind,
    researcher: account.name_of(db, saved.order.researcher_id),
    is_own: access.is_own(user, saved),
    stage: saved.stage,
    ordered_at: saved.history[0].at,
    part_count: saved.order.codes.size,
    reading_count: saved.readings.size,
  }
}

// Gives the newest first.
export query list(user: User, db: State) -> List<Summary> {
  access.visible_sets(db, user).reversed().map(((id, saved)) => summarize(db, user, id, saved))
}

// Returns the id of the set that a stray part belongs to.
export query with_code(user: User, db: State, code: Text) -> Text {
  access.set_id_of(db, user, draw.as_printed(code))
}

export query overview(user: User, db: State, id: Text) -> Overview {
  saved = access.visible_set(db, user, id)
  Overview {
    summary: summarize(db, user, id, saved),
    variants: saved.order.variants.map(it => ComparedVariant {
      id: it.id,
      description: it.description,
    }),
    rounds: saved.order.codes_by_round(),
    history: saved.history.map(event => Step {
      stage: event.stage,
      person: account.name_of(db, event.user_id),
      at: event.at,
      note: event.note,
    }),
    work: work_for(db, user, id, saved),
    may_cancel: access.refusal(user, saved, :cancel) is none,
  }
}

fn work_for(db: State, user: User, id: Str, saved: PartSet) -> Work {
  if access.is_at_bench(user, saved) { return :testing(bench.parts(saved)) }
  key = access.key(db, user, id) else return :nothing
  if saved.stage is :locked { return :revealed(results.groups(saved, key)) }
  :labeling(workshop.batches(saved.order, key, access.labeled_codes(db, user, id)))
}

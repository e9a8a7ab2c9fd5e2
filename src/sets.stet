// What anyone who may see a set is told about it.
import server/backend { User }
import ../share/set_details { Plan, Stage }
import ../share/variants { Description, Kind }
import ./access
import ./account
import ./bench
import ./bench { BenchPart }
import ./draw
import ./key_access
import ./key_access { KeyAccess }
import ./part_set { Key, PartSet }
import ./replacements
import ./replacements { ShownReplacement }
import ./results
import ./results { Group }
import ./state { State }
import ./workshop
import ./workshop { Batch }

pub data Summary {
  key id: Text,
  plan: Plan,
  kind: Kind,
  researcher: Text,
  is_own: Bool,
  stage: Stage,
  ordered_at: Moment,
  part_count: Int,
  reading_count: Int,
  waiting_count: Int,  // of replacements
}

pub data Step { key stage: Stage, person: Text, at: Moment, note: Text }
pub data ComparedVariant { key id: Text, description: Description }

// What a set holds for the person who is looking at it.
pub type Work = nothing | labeling(List<Batch>) | testing(List<BenchPart>) | revealed(List<Group>)

pub data Overview {
  summary: Summary,
  variants: List<ComparedVariant>,
  rounds: List<List<Text>>,  // the codes in use, in the testing order
  history: List<Step>,
  replacements: List<ShownReplacement>,
  key_access: KeyAccess?,  // none if it wasn't recorded
  work: Work,
  may_cancel: Bool,
}

fn summarize(db: State, user: User, id: Str, saved: PartSet) -> Summary {
  Summary {
    id,
    plan: saved.order.plan,
    kind: saved.order.kind,
    researcher: account.name_of(db, saved.order.researcher_id),
    is_own: access.is_own(user, saved),
    stage: saved.stage,
    ordered_at: saved.history[0].at,
    part_count: saved.order.codes.size,
    reading_count: saved.reading_count(),
    waiting_count: saved.waiting_codes().size,
  }
}

// Gives the newest first.
export query list(user: User, db: State) -> List<Summary> {
  claim succeeds and every summary in result {
    db.sets.row(summary.id) is some(saved)
      and access.may_know_of(user, saved)
      and summary == summarize(db, user, summary.id, saved)
  }

  claim succeeds and every id: Text {
    if db.sets.row(id) is some(saved) and access.may_know_of(user, saved) {
      any summary in result { summary.id == id }
    }
  }

  claim succeeds and every i in 1..result.size { result[i - 1].id > result[i].id }

  access.visible_sets(db, user).reversed().map(((id, saved)) => summarize(db, user, id, saved))
}

// `replaced_code` is the code as it's printed, if another part has taken its turn.
pub data Found { id: Text, replaced_code: Text? }

// Finds the set that a stray part belongs to.
export query with_code(user: User, db: State, code: Text) -> Found {
  claim if succeeds {
    db.sets.row(result.id) is some(saved) and access.may_know_of(user, saved)
  }

  claim every id: Text {
    if db.is_valid()
        and db.sets.row(id) is some(saved)
        and access.may_know_of(user, saved)
        and saved.was_given(draw.as_printed(code)) {
      succeeds and result.id == id
    }
  }

  printed = draw.as_printed(code)
  id = access.set_id_of(db, user, printed)
  is_replaced = access.visible_set(db, user, id).is_replaced(printed)
  Found { id, replaced_code: if is_replaced { printed } else { none } }
}

export query overview(user: User, db: State, id: Text) -> Overview {
  claim succeeds == (db.sets.row(id) is some(row) and access.may_know_of(user, row))
  claim if succeeds and db.is_valid() {
    db.sets.row(id) is some(row)
      and db.key_of(id) is some(key)
      and result.summary == summarize(db, user, id, row)
      and row.order_in_use().is_split_into(result.rounds)
      and is_right_work(result.work, user, row, key)
  }

  saved = access.visible_set(db, user, id)
  Overview {
    summary: summarize(db, user, id, saved),
    variants: saved.order.variants.map(it => ComparedVariant {
      id: it.id,
      description: it.description,
    }),
    rounds: saved.order_in_use().codes_by_round(),
    history: saved.history.map(event => Step {
      stage: event.stage,
      person: account.name_of(db, event.user_id),
      at: event.at,
      note: event.note,
    }),
    replacements: replacements.shown(db, user, saved),
    key_access: key_access.shown(db, id),
    work: work_for(db, user, id, saved),
    may_cancel: access.refusal(user, saved, :cancel) is none,
  }
}

// Whether this person is shown what they should be at this stage, and it follows the key.
spec fn is_right_work(work: Work, user: User, saved: PartSet, key: Key) -> Bool {
  if saved.stage is :locked {
    return work is :revealed(groups) and results.follow_key(groups, saved, key)
  }

  if access.may_know_key_early(user, saved) {
    return work is :labeling(batches) and workshop.follow_key(batches, saved.order_in_use(), key)
  }

  is_own = saved.order.researcher_id == user.id
  match work {
    :testing(parts) => is_own and bench.follow_order(parts, saved)
    :nothing => not (is_own and saved.stage is :delivered)
    :labeling(_) | :revealed(_) => false
  }
}

fn work_for(db: State, user: User, id: Str, saved: PartSet) -> Work {
  if access.is_at_bench(user, saved) { return :testing(bench.parts(saved)) }
  key = access.key(db, user, id) else return :nothing
  if saved.stage is :locked { return :revealed(results.groups(saved, key)) }
  :labeling(workshop.batches(saved.order_in_use(), key, access.labeled_codes(db, user, id)))
}

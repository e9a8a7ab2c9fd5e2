// What the server saves, and the rules that it follows. Rows are held in memory, and each change is
// synced to a log on disk before the reply is sent.
part valid_state

import server/members
import server/private_rows { Private }
import server/saved_state
import server/store
import ../share/variants { Description, Kind }
import ./access_list { AccessList, Grant }
import ./allowance
import ./draw
import ./looks { is_visible, look_of }
import ./part_set { Delivery, Key, PartSet, Replacement }
import ./roles { Role }
import ./set_rules

pub type UserName = Text
  where not it.is_blank() and it.char_count() <= 100, "Enter a name of up to 100 characters."

// An entry in the workshop's list.
pub data Variant { kind: Kind, description: Description, is_retired: Bool = false }

pub fn Variant.name_key(self) -> (Text, Text) { (@kind.name, look_of(@description.name)) }

// The name isn't a unique key, since the first release let in some that look the same.
pub data VariantIndexes { name: store.Index<(Text, Text)> }

pub VariantIndexes is store.Indexes<Text, Variant> {
  fn add_keys(edit self, _id: Text, variant: Variant) { @name.add(variant.name_key()) }
}

pub data SetIndexes { researcher: store.Index<Text>, is_open: store.Index<Bool> }

pub SetIndexes is store.Indexes<Text, PartSet> {
  fn add_keys(edit self, _id: Text, saved: PartSet) {
    @researcher.add(saved.order.researcher_id)
    @is_open.add(saved.stage.is_open())
  }
}

pub type State {
  // By user id. Show these to others, and not email addresses, which only an access list has.
  pub names: store.Table<Text, UserName> = store.Table(),
  pub variants: store.Table<Text, Variant, store.InMemory, VariantIndexes> = store.Table(),
  pub sets: store.Table<Text, PartSet, store.InMemory, SetIndexes> = store.Table(),

  // Every code that has ever been given out, with the id of its set.
  pub codes: store.Table<Text, Text> = store.Table(),

  // By set id, which is also each row's owner. Only access.stet can look inside one.
  pub keys: store.Table<Text, Private<Key>> = store.Table(),

  // The codes that are on their parts, kept as the keys are. Technicians label one variant at a
  // time, so these would give a key away.
  pub labeled: store.Table<Text, Private<List<Text>>> = store.Table(),

  // By set id. A set that closed before these were kept has none.
  pub access_lists: store.Table<Text, AccessList> = store.Table(),

  // The last time that each manager let an account see keys, by its id and then the manager's. A
  // manager may order a set long afterward, as a researcher.
  pub grants: store.Table<(Text, Text), Grant> = store.Table(),
}

pub State is store.Tables

pub const database = saved_state.Database<State>.new()

// Users sign in with an email address that they've shown is theirs. Their session is in a cookie.
pub const store_options: saved_state.Options = saved_state.Options {
  members: members.Options {
    token_transport: :cookie,
    names: :confirmed_emails,
    top_role: Role.manager.rank(),  // so that a manager who leaves can be removed by another
  },
}

pub State is saved_state.Stored {
  keeps_members = true
  keeps_jobs = true
  staff_role = Role.manager.rank()  // The lowest rank for an export that takes `Staff`.

  // This runs after every change, whichever mutation, job or sign-up made it. If a rule is broken,
  // nothing is saved. Each `proved require` shows that no mutation can break the rule above it.
  fn rules(before: State, after: State, edit tx: saved_state.Tx) {
    // A new table won't compile until it's listed here.
    State { names, variants, sets, codes, keys, labeled, access_lists, grants } = after
    role = roles.with_rank(tx.role)

    only_own_name = names.all_changes(before.names, (member_id, _, _) => member_id == tx.user_id)
    tx.guard_rule("only a manager can set someone else's name", only_own_name or role is :manager)

    visible_names =
      names.all_changes(before.names, (_, _, now) => now.map(it => is_visible(it)) else true)
    tx.guard_rule("a person's new name looks like something", visible_names)

    kept_by_workshop = variants.all_changes(before.variants, (_, _, new_variant) => {
      role is not :researcher and new_variant is not none
    })

    tx.guard_rule("researchers can't change the list, and nobody deletes from it", kept_by_workshop)

    distinct_names = variants.all_changes(before.variants, (_, was, now) => {
      saved = now else return true
      if was?.kind == saved.kind and was?.description.name == saved.description.name { return true }
      is_visible(saved.description.name) and variants.count_by(it => it.name, saved.name_key()) <= 1
    })

    tx.guard_rule("a new name looks like something, and like no other", distinct_names)

    // ## Placing an order

    proper_start = all_added_sets(before, after, (_, added) => {
      set_rules.starts_properly(added, tx.user_id, role)
    })

    kept_start = tx.keeps_rule("only a researcher orders a set, in their own name", proper_start)
    proved require kept_start

    full_rounds = all_added_sets(before, after, (id, added) => {
      keys.get(id) is some(stored)
        and stored.read(private_rows.read_as(id)) is some(key)
        and key.fits(added.order)
    })

    kept_rounds = tx.keeps_rule("each round has every ordered variant exactly once", full_rounds)
    proved require kept_rounds

    has_choice = all_added_sets(before, after, (_, added) => added.order.variants.size >= 2)
    kept_choice = tx.keeps_rule("a set hides at least two variants", has_choice)
    proved require kept_choice

    told_apart = all_added_sets(before, after, (_, added) => {
      not draw.has_repeats(added.order.variants.map(it => look_of(it.description.name)))
    })

    kept_names = tx.keeps_rule("no two names in a set look the same", told_apart)
    proved require kept_names

    fresh_codes = codes.all_old_rows(before.codes, _ => false)
      and all_added_sets(before, after, (id, added) => {
        not draw.has_repeats(added.order.codes)
          and added.order.codes.all(code => not before.codes.has(code) and codes.get(code) == id)
      })
      and all_new_replacements(before, after, (id, _, added) => {
        not before.codes.has(added.code) and codes.get(added.code) == id
      })

    kept_codes = tx.keeps_rule("no code is ever used twice", fresh_codes)
    proved require kept_codes

    fixed_orders = keys.all_old_rows(before.keys, _ => false)
      and sets.all_changes(before.sets, (_, was, now) => was is none or now?.order == was?.order)
    kept_orders = tx.keeps_rule("an order and its key never change", fixed_orders)
    proved require kept_orders

    within_limit = all_added_sets(before, after, (_, added) => {
      allowance.parts_counted(after, added.order.researcher_id, tx.now) <= 1_000
    })
      and all_new_replacements(before, after, (_, was, _) => {
        allowance.parts_counted(after, was.order.researcher_id, tx.now) <= 1_000
      })

    kept_limit = tx.keeps_rule("nobody orders over 1,000 parts in 24 hours", within_limit)
    proved require kept_limit

    // The limit goes by the first event in each set's history.
    true_times = all_added_sets(before, after, (_, added) => added.history.first()?.at == tx.now)
      and all_edited_sets(before, after, (was, now) => {
        was.history.is_empty() or now.history.first() == was.history.first()
      })

    kept_times = tx.keeps_rule("a set keeps the time that it was ordered", true_times)
    proved require kept_times

    // ## Working on a set

    by_technician = labeled.all_changes(before.labeled, (_, _, _) => role is :technician)
    kept_labels = tx.keeps_rule("only a technician labels parts", by_technician)
    proved require kept_labels

    at_workshop = labeled.all_changes(before.labeled, (id, _, _) => {
      (some(was), some(now)) = (before.sets.get(id), sets.get(id)) else return false
      if now.stage != was.stage or was.order.researcher_id == tx.user_id { return false }
      match was.stage {
        :ordered => true
        :delivered => set_rules.ticks_only_waiting(now, before.ticks(id), after.ticks(id))
        :locked | :canceled => false
      }
    })

    kept_ticks = tx.keeps_rule("only the workshop ticks labels, until it delivers", at_workshop)
    proved require kept_ticks

    all_ticked = sets.all_changes(before.sets, (id, was, now) => {
      saved = now else return true
      if was?.stage != :ordered or saved.stage is not :delivered { return true }
      ticks = after.ticks(id)
      saved.order.codes.all(code => ticks.has(code))
    })

    kept_delivery = tx.keeps_rule("a set is only delivered once every part is ticked", all_ticked)
    proved require kept_delivery

    only_open_sets = sets.all_old_rows(before.sets, was => was.stage.is_open())
    kept_final = tx.keeps_rule("a locked or canceled set never changes", only_open_sets)
    proved require kept_final

    in_order = all_edited_sets(before, after, (was, now) => {
      now.stage == was.stage or set_rules.is_next_stage(was.stage, now.stage)
    })

    kept_stages = tx.keeps_rule("a set goes through its stages in order", in_order)
    proved require kept_stages

    right_people = all_edited_sets(before, after, (was, now) => {
      now.stage == was.stage or set_rules.may_move(was, now.stage, tx.user_id, role)
    })

    kept_people = tx.keeps_rule("only the right person delivers, locks or cancels", right_people)
    proved require kept_people

    // What's counted as supplied goes by this.
    true_history = all_added_sets(before, after, (_, added) => not added.was_delivered())
      and all_edited_sets(before, after, (was, now) => {
        is_delivery = was.stage is :ordered and now.stage is :delivered
        now.was_delivered() == (was.was_delivered() or is_delivery)
      })

    kept_history = tx.keeps_rule("a set's history says whether it was delivered", true_history)
    proved require kept_history

    own_readings = all_edited_sets(before, after, (was, now) => {
      now.readings == was.readings or set_rules.may_enter_readings(was, tx.user_id)
    })

    kept_readings = tx.keeps_rule("only its researcher enters a set's readings", own_readings)
    proved require kept_readings

    as_entered = all_edited_sets(before, after, (was, now) => {
      now.stage == was.stage or now.readings == was.readings
    })

    kept_entries = tx.keeps_rule("locking or canceling leaves the readings alone", as_entered)
    proved require kept_entries

    complete = all_edited_sets(before, after, (_, now) => {
      now.stage is not :locked or now.has_every_reading()
    })

    kept_complete = tx.keeps_rule("a locked set has a reading for every code", complete)
    proved require kept_complete

    // ## Replacing a part

    only_added =
      all_edited_sets(before, after, (was, now) => set_rules.keeps_replacements(was, now))
    kept_record = tx.keeps_rule("a replacement is never removed or rewritten", only_added)
    proved require kept_record

    own_requests = all_new_replacements(before, after, (id, was, added) => {
      was.order.researcher_id == tx.user_id
        and was.stage is :delivered
        and sets.get(id)?.stage == :delivered
        and added.asked_at == tx.now
        and added.delivery is none
    })

    kept_requests = tx.keeps_rule("only a delivered set's researcher asks for a part", own_requests)
    proved require kept_requests

    same_turn =
      all_new_replacements(before, after, (_, was, added) => { set_rules.takes_a_turn(was, added) })

    kept_turns =
      tx.keeps_rule("a replacement takes a delivered part's turn, up to 3 times", same_turn)
    proved require kept_turns

    in_hand =
      all_edited_sets(before, after, (was, now) => { set_rules.reads_only_parts_in_hand(was, now) })

    kept_aside = tx.keeps_rule("a replaced or waiting code's reading never changes", in_hand)
    proved require kept_aside

    together = sets.all_changes(before.sets, (id, old_row, new_row) => {
      (some(was), some(now)) = (old_row, new_row) else return true
      if not set_rules.delivers_any(was, now) { return true }
      set_rules.may_move(was, :delivered, tx.user_id, role)
        and now.stage is :delivered
        and set_rules.delivers_all(was, now, after.ticks(id), Delivery {
          user_id: tx.user_id,
          at: tx.now,
        })
    })

    kept_together =
      tx.keeps_rule("the workshop delivers replacements together, once ticked", together)
    proved require kept_together

    // ## What has to be said

    visible_plans = all_added_sets(before, after, (_, added) => {
      is_visible(added.order.plan.title) and is_visible(added.order.plan.measurement)
    })

    kept_plans = tx.keeps_rule("a new title and measurement look like something", visible_plans)
    proved require kept_plans

    visible_causes = all_new_replacements(before, after, (_, _, added) => is_visible(added.reason))
    kept_causes = tx.keeps_rule("a reason for a replacement looks like something", visible_causes)
    proved require kept_causes

    visible_reasons = all_edited_sets(before, after, (_, now) => {
      now.stage is not :canceled or (now.history.last() is some(last) and is_visible(last.note))
    })

    kept_reasons = tx.keeps_rule("a reason for canceling looks like something", visible_reasons)
    proved require kept_reasons

    // ## Who could see a key

    while_open = access_lists.all_changes(before.access_lists, (id, _, _) => {
      sets.get(id) is some(saved) and saved.stage.is_open()
    })

    kept_closed = tx.keeps_rule("a locked or canceled set's list never changes", while_open)
    proved require kept_closed

    only_grows = access_lists.all_changes(before.access_lists, (id, was, now) => {
      list = now else return false
      earlier = was else return list.is_since_order == not before.sets.has(id)
      set_rules.keeps_all_of(earlier, list)
    })

    kept_lists = tx.keeps_rule("a list never loses an entry, or hides when it began", only_grows)
    proved require kept_lists

    own_grants = grants.all_changes(before.grants, ((_, manager_id), _, now) => {
      role is :manager and manager_id == tx.user_id and now?.manager_id == manager_id
    })

    kept_grants = tx.keeps_rule("a manager gives access in their own name, for good", own_grants)
    proved require kept_grants
  }

  // The rules only see this release's changes. So when it first starts, which it does with an empty
  // `before`, this tests every set that was saved earlier. No change can then make one invalid.
  fn invariants(before: State, after: State, edit checks: saved_state.Checks) {
    are_sound = before.sets.size() > 0 or after.has_only_sound_sets()
    checks.guard_rule("every saved set has a key that fits, and codes of its own", are_sound)
    proved require if before.is_valid() and are_sound and checks.have_passed() { after.is_valid() }
  }
}

// Only `State.rules` may call this, as main.stet claims.
fn State.ticks(self, id: Str) -> List<Text> {
  stored = @labeled.get(id) else return []
  stored.read(private_rows.read_as(id)) else return []
}

fn all_added_sets(before: State, after: State, rule: fn(Text, PartSet) -> Bool) -> Bool {
  after.sets.all_changes(before.sets, (id, was, now) => match (was, now) {
    (none, some(added)) => rule(id, added)
    else => true
  })
}

fn all_edited_sets(before: State, after: State, rule: fn(PartSet, PartSet) -> Bool) -> Bool {
  after.sets.all_changes(before.sets, (_, was, now) => match (was, now) {
    (some(old_set), some(new_set)) => rule(old_set, new_set)
    else => true
  })
}

// `rule` is given the set's id, and the set as it was. A change may only add one to each set.
fn all_new_replacements(
  before: State,
  after: State,
  rule: fn(Text, PartSet, Replacement) -> Bool,
) -> Bool {
  after.sets.all_changes(before.sets, (id, was, now) => {
    (some(old_set), some(new_set)) = (was, now) else return true
    had = old_set.replacements.size
    added = new_set.replacements.get(had) else return true
    new_set.replacements.size == had + 1 and rule(id, old_set, added)
  })
}

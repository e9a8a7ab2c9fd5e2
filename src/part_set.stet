// A set of parts as it's saved, and its key.
//
// Three words say where a part is in the testing order, here and on the page:
// - Its `turn` counts from 0 through the whole order.
// - Its `place` is the same, but counts from 1, as it's sent to the page and shown.
// - Its `slot` counts from 0 within its round.
import ../share/set_details { Note, Plan, Reading, ReplacementReason, Stage }
import ../share/variants { Description, Kind }
import ./draw

// A variant as the list described it at the time of the order.
pub data OrderedVariant { key id: Text, description: Description }

// The part of a set that never changes.
pub data Order {
  researcher_id: Text,
  plan: Plan,
  kind: Kind,
  variants: List<OrderedVariant>,
  codes: List<Text>,  // in the testing order, one round after another
}

pub fn Order.variant_ids(self) -> List<Text> { @variants.map(variant => variant.id) }

// The code that's tested in this slot of this round. Both count from 0.
pub spec fn Order.code_at(self, round: Int, slot: Int) -> Text? {
  @codes.get(round * @variants.size + slot)
}

// Whether `rounds` is the testing order, with a slot for each variant in each round.
pub spec fn Order.is_split_into(self, rounds: [List<Text>]) -> Bool {
  rounds.size == @plan.rounds and every round, codes in rounds {
    codes.size == @variants.size and every slot, code in codes { @code_at(round, slot) == code }
  }
}

pub fn Order.codes_by_round(self) -> List<List<Text>> {
  claim if @codes.size == @plan.rounds * @variants.size { @is_split_into(result) }

  var rounds = List<List<Text>>()
  for round in @codes.chunks(@variants.size) {
    invariant rounds + _rest.remaining() == @codes.chunks(@variants.size).remaining()

    rounds.push(round)
  }

  proof rounds_are_full(@codes, @variants.size, @plan.rounds)
  rounds
}

proof fn rounds_are_full(codes: [Text], size: Size, count: Size) {
  require size > 0
  decreases count
  claim if codes.size == count * size {
    codes.chunks(size).remaining().size == count
      and every round in codes.chunks(size).remaining() { round.size == size }
  }

  if count > 0 and codes.size >= size { rounds_are_full(codes[size..], size, count - 1) }
}

// Who brought a set to a stage, and when.
pub data Event { stage: Stage, user_id: Text, at: Moment, note: Note = "" }

// A part that has taken over a turn from a broken or lost one.
pub data Replacement {
  turn: Int,
  old_code: Text,
  code: Text,
  reason: ReplacementReason,
  asked_at: Moment,
  delivery: Delivery? = none,
}

pub data Delivery { user_id: Text, at: Moment }

// Nothing in here depends on the key, which has a table of its own.
pub data PartSet {
  order: Order,
  history: List<Event>,
  stage: Stage = :ordered,
  readings: Map<Text, Reading> = Map(),  // by code. A replaced code's stays here, and is set aside.
  replacements: List<Replacement> = [],  // oldest first
}

// Whether this is one of the set's codes, even if it's no longer in use.
pub spec fn PartSet.was_given(self, code: Str) -> Bool {
  @order.codes.has(code) or any it in @replacements { it.code == code }
}

pub spec fn PartSet.has_distinct_codes(self) -> Bool {
  not draw.has_repeats(@order.codes)
    and @replacements.all_distinct(it => it.code)
    and every it in @replacements { not @order.codes.has(it.code) }
}

// The code of each turn's last part, in the testing order.
pub fn PartSet.codes_in_use(self) -> List<Text> {
  // The bench, the results and the rules all call this, so only these claims would notice a slip.
  claim result.size == @order.codes.size and every turn, code in result { @is_last_at(turn, code) }
  claim if @has_distinct_codes() { not draw.has_repeats(result) }

  List.filled_by(@order.codes.size, turn => {
    @replacements.last_where(it => it.turn == turn)?.code else @order.codes[turn]
  })
}

spec fn PartSet.is_last_at(self, turn: Int, code: Str) -> Bool {
  if not any it in @replacements { it.turn == turn } { return @order.codes.get(turn) == code }
  any i, it in @replacements {
    it.turn == turn
      and it.code == code
      and every later in i + 1..@replacements.size { @replacements[later].turn != turn }
  }
}

// The order with each replacement in its turn. The key lines up with this as it did with the first.
pub fn PartSet.order_in_use(self) -> Order { Order { ..@order, codes: @codes_in_use() } }

// The codes that a turn had before the one in use, oldest first.
pub fn PartSet.earlier_codes(self, turn: Int) -> List<Text> {
  @replacements.filter(it => it.turn == turn).map(it => it.old_code)
}

pub fn PartSet.is_replaced(self, code: Str) -> Bool { @replacements.any(it => it.old_code == code) }

// Whether this is a replacement's code that the workshop hasn't handed over.
pub fn PartSet.is_undelivered(self, code: Str) -> Bool {
  @replacements.any(it => it.code == code and it.delivery is none)
}

// The replacements that the workshop has to deliver, oldest first. Canceling a set ends their wait.
pub fn PartSet.waiting_codes(self) -> List<Text> {
  if @stage is not :delivered { return [] }
  @replacements.filter(it => it.delivery is none).map(it => it.code)
}

// This leaves out the readings that are set aside.
pub fn PartSet.reading_count(self) -> Int {
  @readings.size - @replacements.count(it => @readings.has(it.old_code))
}

pub fn PartSet.has_every_reading(self) -> Bool {
  // The lock and the rule that checks it both call this, so only this claim would notice a slip.
  claim result == (not any code in @codes_in_use() { @readings.get(code) is none })

  @codes_in_use().all(code => @readings.has(code))
}

// A canceled set's stage doesn't say this, but its history does.
pub fn PartSet.was_delivered(self) -> Bool { @history.any(event => event.stage is :delivered) }

pub fn PartSet.move_to(edit self, stage: Stage, user_id: Str, at: Moment, note: Note = "") {
  @stage = stage
  @history.push(Event { stage, user_id, at, note })
}

// The variant of each part, by round. Read in order, these line up with the set's codes.
pub data Key { rounds: List<List<Text>> }

// Whether there's a code for each part, and each round has every ordered variant exactly once.
pub fn Key.fits(self, order: Order) -> Bool {
  ids = order.variant_ids()
  not draw.has_repeats(ids)
    and @rounds.size == order.plan.rounds
    and order.codes.size == order.plan.rounds * ids.size
    and @rounds.all(round => draw.is_full_round(round, ids))
}

// What a key means: whether `code` is on this variant's part in this round.
pub spec fn Key.gives(self, order: Order, variant_id: Str, round: Int, code: Str) -> Bool {
  @rounds.get(round) is some(slots)
    and any slot, id in slots { id == variant_id and order.code_at(round, slot) == code }
}

// Returns a variant's code in each round. The workshop labels by this, and the results go by it.
pub fn Key.codes_of(self, order: Order, variant_id: Str) -> List<Text> {
  claim if @fits(order) and order.variant_ids().has(variant_id) {
    result.size == order.plan.rounds
      and every round, code in result { @gives(order, variant_id, round, code) }
  }

  var codes = List<Text>()
  for i, round in @rounds {
    invariant if @fits(order) and order.variant_ids().has(variant_id) {
      codes.size == i and every done, code in codes { @gives(order, variant_id, done, code) }
    }

    if round.find(variant_id) is some(slot) { codes.push(order.codes[i * round.size + slot]) }
  }

  codes
}

pub fn Key.variant_at(self, order: Order, turn: Int) -> Text {
  claim if @fits(order) and order.codes.get(turn) is some(code) {
    @gives(order, result, turn / order.variants.size, code)
  }

  @rounds[turn / order.variants.size][turn % order.variants.size]
}

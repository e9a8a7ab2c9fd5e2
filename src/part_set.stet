// A set of parts as it's saved, and its key.
import ../share/set_details { Note, Plan, Reading, Stage }
import ../share/variants { Description, Kind }
import ./draw

// A variant as the list described it at the time of the order.
pub data OrderedVariant { key id: Text, description: Description }

// The part of a set that never changes.
pub data Order {
  researcher_id: Text,
  plan: Plan,
  kind: Kind,
  variants: List<OrderedVariant>,
  codes: List<Text>,  // in the testing order, one round after another
}

pub fn Order.variant_ids(self) -> List<Text> { @variants.map(variant => variant.id) }

pub fn Order.codes_by_round(self) -> List<List<Text>> {
  var rounds = List<List<Text>>()
  for round in @codes.chunks(@variants.size) { rounds.push(round) }
  rounds
}

// Who brought a set to a stage, and when.
pub data Event { stage: Stage, user_id: Text, at: Moment, note: Note = "" }

// Nothing in here depends on the key, which has a table of its own.
pub data PartSet {
  order: Order,
  history: List<Event>,
  stage: Stage = :ordered,
  readings: Map<Text, Reading> = Map(),  // by code
}

pub fn PartSet.has_every_reading(self) -> Bool {
  // The lock and the rule that checks it both call this, so only this claim would notice a slip.
  claim result == (not any code in @order.codes { @readings.get(code) is none })

  @order.codes.all(code => @readings.has(code))
}

pub fn PartSet.move_to(edit self, stage: Stage, user_id: Str, at: Moment, note: Note = "") {
  @stage = stage
  @history.push(Event { stage, user_id, at, note })
}

// The variant of each part, by round. Read in order, these line up with the set's codes.
pub data Key { rounds: List<List<Text>> }

// Whether there's a code for each part, and each round has every ordered variant exactly once.
pub fn Key.fits(self, order: Order) -> Bool {
  ids = order.variant_ids()
  @rounds.size == order.plan.rounds
    and order.codes.size == order.plan.rounds * ids.size
    and @rounds.all(round => draw.is_full_round(round, ids))
}

// Returns a variant's code in each round. The workshop labels by this, and the results go by it.
pub fn Key.codes_of(self, order: Order, variant_id: Str) -> List<Text> {
  var codes = List<Text>()
  for i, round in @rounds {
    if round.find(variant_id) is some(place) { codes.push(order.codes[i * round.size + place]) }
  }

  codes
}

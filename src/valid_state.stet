// What's true of all the saved sets, whenever a query reads them. `State.invariants` keeps it so.
part of state

// The key that's saved for a set. Only a claim can ask for it this way.
pub spec fn State.key_of(self, id: Str) -> Key? {
  stored = try @keys.row(id)
  stored.read(private_rows.read_as(id))
}

pub spec fn State.is_valid(self) -> Bool {
  every id: Text {
    if @sets.row(id) is some(saved) { @holds_key_and_codes(id, saved.order) }
  }
}

spec fn State.holds_key_and_codes(self, id: Str, order: Order) -> Bool {
  @key_of(id) is some(key)
    and key.fits(order)
    and not draw.has_repeats(order.codes)
    and every code in order.codes { @codes.row(code) == id }
}

pub proof fn new_state_is_valid() { claim State {}.is_valid() }

// The rule goes by the table of codes. This is about the codes that are on the parts.
pub proof fn no_two_sets_share_a_code(db: State, id: Text, other_id: Text, code: Text) {
  require db.is_valid(), id != other_id
  claim if db.sets.row(id) is some(saved) and db.sets.row(other_id) is some(other) {
    not (saved.order.codes.has(code) and other.order.codes.has(code))
  }
}

fn State.has_only_sound_sets(self) -> Bool {
  claim if result { @is_valid() }

  @sets.all().to_list().all(((id, saved)) => @is_sound(id, saved.order))
}

fn State.is_sound(self, id: Str, order: Order) -> Bool {
  claim result == @holds_key_and_codes(id, order)

  @keys.get(id) is some(stored)
    and stored.read(private_rows.read_as(id)) is some(key)
    and key.fits(order)
    and not draw.has_repeats(order.codes)
    and order.codes.all(code => @codes.get(code) == id)
}

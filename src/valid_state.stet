// What's true of all the saved sets, whenever a query reads them. `State.invariants` keeps it so.
part of state

// The key that's saved for a set. Only a claim can ask for it this way.
pub spec fn State.key_of(self, id: Str) -> Key? {
  stored = try @keys.row(id)
  stored.read(private_rows.read_as(id))
}

pub spec fn State.is_valid(self) -> Bool {
  every id: Text {
    if @sets.row(id) is some(saved) { @holds_key_and_codes(id, saved) }
  }
}

spec fn State.holds_key_and_codes(self, id: Str, saved: PartSet) -> Bool {
  @key_of(id) is some(key)
    and key.fits(saved.order)
    and saved.has_distinct_codes()
    and (every code in saved.order.codes { @codes.row(code) == id })
    and every it in saved.replacements { @codes.row(it.code) == id }
}

pub proof fn new_state_is_valid() { claim State {}.is_valid() }

// The rule goes by the table of codes. This is about the codes that are on the parts.
pub proof fn no_two_sets_share_a_code(db: State, id: Text, other_id: Text, code: Text) {
  require db.is_valid(), id != other_id
  claim if db.sets.row(id) is some(saved) and db.sets.row(other_id) is some(other) {
    not (saved.was_given(code) and other.was_given(code))
  }
}

fn State.has_only_sound_sets(self) -> Bool {
  claim if result { @is_valid() }

  @sets.all().to_list().all(((id, saved)) => @is_sound(id, saved))
}

fn State.is_sound(self, id: Str, saved: PartSet) -> Bool {
  claim result == @holds_key_and_codes(id, saved)

  @keys.get(id) is some(stored)
    and stored.read(private_rows.read_as(id)) is some(key)
    and key.fits(saved.order)
    and not draw.has_repeats(saved.order.codes)
    and not draw.has_repeats(saved.replacements.map(it => it.code))
    and saved.order.codes.all(code => @codes.get(code) == id)
    and saved.replacements.all(
      it => @codes.get(it.code) == id and not saved.order.codes.has(it.code)
    )
}

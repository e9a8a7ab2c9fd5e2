// What a locked set reveals: each variant, with the readings of its parts.
import ../share/set_details { Reading }
import ../share/variants { Description }
import ./draw
import ./part_set { Key, Order, PartSet }

// `round` and `place` count from 1, and `place` goes through the whole testing order.
pub data TestedPart {
  key code: Text,
  round: Int,
  place: Int,
  reading: Reading,
  replaces: List<ReplacedPart>,  // oldest first
}

// A part that had the turn earlier. If it was read, that reading is set aside.
pub data ReplacedPart { key code: Text, reading: Reading? }

pub data Group { key variant_id: Text, description: Description, parts: List<TestedPart> }

// Whether there's a group for each variant, with the last part that the key gives it in each round,
// and each part has the reading that was entered for its code.
pub spec fn follow_key(shown: [Group], saved: PartSet, key: Key) -> Bool {
  order = saved.order_in_use()
  shown.size == order.variants.size and every i, group in shown {
    group.variant_id == order.variants[i].id
      and group.description == order.variants[i].description
      and group.parts.size == order.plan.rounds
      and every round, part in group.parts {
        key.gives(order, group.variant_id, round, part.code)
          and saved.readings.get(part.code) == part.reading
          and order.codes.get(part.place - 1) == part.code
          and part.round == round + 1
          and follow_record(part.replaces, saved, part.place - 1)
      }
  }
}

// Whether these are the parts that were replaced at this turn, each with its own reading.
pub spec fn follow_record(shown: [ReplacedPart], saved: PartSet, turn: Int) -> Bool {
  asked = saved.replacements.filter(it => it.turn == turn)
  shown.size == asked.size and every i, part in shown {
    part.code == asked[i].old_code and part.reading == saved.readings.get(part.code)
  }
}

pub fn groups(saved: PartSet, key: Key) -> List<Group> {
  claim if key.fits(saved.order) and not draw.has_repeats(saved.codes_in_use()) {
    follow_key(result, saved, key)
  }

  order = saved.order_in_use()
  order.variants.map(variant => Group {
    variant_id: variant.id,
    description: variant.description,
    parts: key.codes_of(order, variant.id).map(code => tested_part(saved, order, code)),
  })
}

fn tested_part(saved: PartSet, order: Order, code: Str) -> TestedPart {
  turn = order.codes.find(code) else panic("a key only gives its set's codes")
  reading = saved.readings.get(code) else panic("a locked set has every reading")
  replaces =
    saved.earlier_codes(turn).map(it => ReplacedPart { code: it, reading: saved.readings.get(it) })
  TestedPart { code, round: turn / order.variants.size + 1, place: turn + 1, reading, replaces }
}

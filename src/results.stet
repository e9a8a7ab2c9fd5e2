// What a locked set reveals: each variant, with the readings of its parts.
import ../share/set_details { Reading }
import ../share/variants { Description }
import ./draw
import ./part_set { Key, PartSet }

// `place` is the part's turn in the whole testing order. It and `round` count from 1.
pub data TestedPart { key code: Text, round: Int, place: Int, reading: Reading }

pub data Group { key variant_id: Text, description: Description, parts: List<TestedPart> }

// Whether there's a group for each variant, with the part that the key gives it in each round, and
// each part has the reading that was entered for its code.
pub spec fn follow_key(shown: [Group], saved: PartSet, key: Key) -> Bool {
  order = saved.order
  shown.size == order.variants.size and every i, group in shown {
    group.variant_id == order.variants[i].id
      and group.description == order.variants[i].description
      and group.parts.size == order.plan.rounds
      and every round, part in group.parts {
        key.gives(order, group.variant_id, round, part.code)
          and saved.readings.get(part.code) == part.reading
          and order.codes.get(part.place - 1) == part.code
          and part.round == round + 1
      }
  }
}

pub fn groups(saved: PartSet, key: Key) -> List<Group> {
  claim if key.fits(saved.order) and not draw.has_repeats(saved.order.codes) {
    follow_key(result, saved, key)
  }

  saved.order.variants.map(variant => Group {
    variant_id: variant.id,
    description: variant.description,
    parts: key.codes_of(saved.order, variant.id).map(code => tested_part(saved, code)),
  })
}

fn tested_part(saved: PartSet, code: Str) -> TestedPart {
  at = saved.order.codes.find(code) else panic("a key only gives its set's codes")
  reading = saved.readings.get(code) else panic("a locked set has every reading")
  TestedPart { code, round: at / saved.order.variants.size + 1, place: at + 1, reading }
}

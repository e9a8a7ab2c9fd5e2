// What a locked set reveals: each variant, with the readings of its parts.
import ../share/set_details { Reading }
import ../share/variants { Description }
import ./part_set { Key, PartSet }

// `place` is the part's turn in the whole testing order. It and `round` count from 1.
pub data TestedPart { key code: Text, round: Int, place: Int, reading: Reading }

pub data Group { key variant_id: Text, description: Description, parts: List<TestedPart> }

pub fn groups(saved: PartSet, key: Key) -> List<Group> {
  saved.order.variants.map(variant => Group {
    variant_id: variant.id,
    description: variant.description,
    parts: key.codes_of(saved.order, variant.id).map(code => tested_part(saved, code)),
  })
}

fn tested_part(saved: PartSet, code: Str) -> TestedPart {
  at = saved.order.codes.find(code) else panic("a key only gives its set's codes")
  reading = saved.readings.get(code) else panic("a locked set has every reading")
  TestedPart { code, round: at / saved.order.variants.size + 1, place: at + 1, reading }
}

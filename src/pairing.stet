// The proof that the rounds, the labels and the results agree with each other. Each of those claims
// to follow the key. These conclusions don't mention the key, so they'd fail if that meant the
// wrong thing.
import ./draw
import ./part_set { Key, Order, PartSet, Replacement }
import ./results
import ./results { Group }
import ./workshop
import ./workshop { Batch }

// Each variant's label for a round has a code that the researcher tests in that round, and they
// test no others.
pub proof fn rounds_match_labels(order: Order, key: Key, rounds: [List<Text>], batches: [Batch]) {
  require key.fits(order), order.is_split_into(rounds), workshop.follow_key(batches, order, key)
  claim every round, codes in rounds {
    every batch in batches { codes.has(batch.labels[round].code) }
  }

  claim every round, codes in rounds {
    every code in codes {
      any batch in batches { batch.labels[round].code == code }
    }
  }

  prove every round, codes in rounds {
    every slot, code in codes {
      any batch in batches { batch.labels[round].code == code }
    }
  } by {
    slot_is_labeled(order, key, batches, round, slot)
  }
}

pub proof fn no_code_is_on_two_labels(order: Order, key: Key, batches: [Batch]) {
  require key.fits(order), not draw.has_repeats(order.codes)
  require workshop.follow_key(batches, order, key)
  claim every i, batch in batches {
    every j, other_batch in batches {
      every round, label in batch.labels {
        every other_round, other in other_batch.labels {
          if label.code == other.code { i == j and round == other_round }
        }
      }
    }
  }

  are_distinct(order.codes)
  are_distinct(order.variant_ids())
}

// Each variant is revealed with just the codes that its parts were labeled with, and their
// readings. With the two above, that puts each reading in the results exactly once.
pub proof fn results_match_labels(saved: PartSet, key: Key, batches: [Batch], groups: [Group]) {
  require key.fits(saved.order), workshop.follow_key(batches, saved.order_in_use(), key)
  require results.follow_key(groups, saved, key)
  claim groups.size == batches.size and every i, group in groups {
    group.description == batches[i].description
      and group.parts.size == batches[i].labels.size
      and every round, part in group.parts {
        part.code == batches[i].labels[round].code and saved.readings.get(part.code) == part.reading
      }
  }

  prove every i, group in groups {
    every round, part in group.parts { part.code == batches[i].labels[round].code }
  } by {
    gives_one_code(
      saved.order_in_use(),
      key,
      group.variant_id,
      round,
      part.code,
      batches[i].labels[round].code,
    )
  }
}

// A replacement is labeled as the part that it replaces was, in the same round, and every other
// label stays as it was. `results_match_labels` then reveals it under that variant.
pub proof fn replacement_keeps_variant(
  was: PartSet,
  now: PartSet,
  added: Replacement,
  key: Key,
  earlier: [Batch],
  later: [Batch],
) {
  require key.fits(was.order), was.has_distinct_codes()
  require now.order == was.order, now.replacements == was.replacements + [added]
  require was.codes_in_use().get(added.turn) == added.old_code
  require workshop.follow_key(earlier, was.order_in_use(), key)
  require workshop.follow_key(later, now.order_in_use(), key)
  claim later.size == earlier.size and every i, batch in earlier {
    later[i].description == batch.description and every round, label in batch.labels {
      later[i].labels[round].code
        == if label.code == added.old_code { added.code } else { label.code }
    }
  }

  (before, after) = (was.order_in_use(), now.order_in_use())
  are_distinct(before.codes)
  prove every turn, code in before.codes {
    after.codes[turn] == if code == added.old_code { added.code } else { code }
  }

  prove every i, batch in earlier {
    every round, label in batch.labels {
      later[i].labels[round].code
        == if label.code == added.old_code { added.code } else { label.code }
    }
  } by {
    code = if label.code == added.old_code { added.code } else { label.code }
    gives_one_code(after, key, batch.variant_id, round, code, later[i].labels[round].code)
  }
}

// A replacement is counted as supplied under the variant that its turn is labeled as, and no other.
pub proof fn supply_matches_labels(order: Order, key: Key, batches: [Batch], turn: Int) {
  require key.fits(order), not draw.has_repeats(order.codes), 0 <= turn < order.codes.size
  require workshop.follow_key(batches, order, key)
  claim every batch in batches {
    (batch.variant_id == key.variant_at(order, turn))
      == (any label in batch.labels { label.code == order.codes[turn] })
  }

  are_distinct(order.codes)
  round = turn / order.variants.size
  prove every batch in batches {
    if batch.variant_id == key.variant_at(order, turn) {
      batch.labels[round].code == order.codes[turn]
    }
  } by {
    if batch.variant_id == key.variant_at(order, turn) {
      gives_one_code(
        order,
        key,
        batch.variant_id,
        round,
        order.codes[turn],
        batch.labels[round].code,
      )
    }
  }
}

proof fn slot_is_labeled(order: Order, key: Key, batches: [Batch], round: Int, slot: Int) {
  require key.fits(order), workshop.follow_key(batches, order, key)
  require 0 <= round < order.plan.rounds, 0 <= slot < order.variants.size
  claim any batch in batches { order.code_at(round, slot) == batch.labels[round].code }

  ids = order.variant_ids()
  slots = key.rounds[round]
  are_distinct(ids)
  pigeonhole(ids, id => id, slots)
  prove ids.has(slots[slot])
  if ids.find(slots[slot]) is some(i) and order.code_at(round, slot) is some(code) {
    gives_one_code(order, key, ids[i], round, code, batches[i].labels[round].code)
  }
}

proof fn gives_one_code(order: Order, key: Key, id: Str, round: Int, code: Str, other: Str) {
  require key.fits(order), order.variant_ids().has(id)
  require key.gives(order, id, round, code), key.gives(order, id, round, other)
  claim code == other

  slots = key.rounds[round]
  prove every j in 0..slots.size {
    every i in 0..j { slots[i] != id or slots[j] != id }
  }
}

proof fn are_distinct(items: [Text]) {
  require not draw.has_repeats(items)
  claim items.all_distinct(item => item)
}

// Drawing a set's codes and its testing order. The two are drawn with different dice, so a code
// says nothing about its variant.
import sha256

// A transaction can't ask the system for random numbers, so it rolls these from a secret seed. The
// usual seeded generator won't do, since a researcher could work out its state from the codes.
pub type Dice { seed: List<u8>, rolls: u64 = 0 }

pub fn Dice.new(take seed: List<u8>) -> Dice { Dice { seed } }

// There are so many more hashes than sides that the remainder favors none measurably.
fn Dice.roll(edit self, sides: Size) -> Int {
  require sides > 0
  claim 0 <= result < sides

  @rolls +%= 1
  hash = sha256.hmac_bytes(@seed, "{@rolls}")
  Int(hash.load_be64(0) >> 1) % sides
}

// ## The testing order

pub fn has_repeats(items: [Text]) -> Bool {
  // The draw and the rule that checks it both call this, so only this claim would notice a slip.
  claim result == (any item in items { items.count_of(item) >= 2 })

  items.any(item => items.count(other => other == item) > 1)
}

// Whether a round has each of these variants exactly once, and nothing else.
pub fn is_full_round(round: [Text], variant_ids: [Text]) -> Bool {
  round.size == variant_ids.size and variant_ids.all(id => round.count(other => other == id) == 1)
}

// Returns the variants of each round, in the order that they're to be tested.
pub fn rounds(edit dice: Dice, variant_ids: [Text], count: Size) -> List<List<Text>> {
  claim result.size == count
  claim if not has_repeats(variant_ids) { result.all(round => is_full_round(round, variant_ids)) }

  var drawn = List<List<Text>>()
  for _ in 0..count { drawn.push(shuffled(edit dice, variant_ids)) }
  drawn
}

// This is the Fisher-Yates shuffle, which makes every order equally likely.
fn shuffled(edit dice: Dice, items: [Text]) -> List<Text> {
  claim is_permutation(result, items)

  var order: List<Text> = items
  for last in 1..order.size { order.swap(last, dice.roll(last + 1)) }
  order
}

// ## Codes

// These leave out characters that are easy to misread on a small label. Letters and digits take
// turns, so that no code spells a word. That makes about 1.7 million codes.
const letters = "ACDEFHJKLMNPRTVXY"
const digits = "2345679"

fn any_code(edit dice: Dice) -> Text {
  var code = ""
  for i in 0..6 {
    if i == 3 { code.push('-') }
    choices = if i % 2 == 0 { letters } else { digits }
    code.push_char(Char(choices[dice.roll(choices.size)]))
  }

  code
}

// Returns a code as it's printed, however someone typed it.
pub fn as_printed(typed: Str) -> Text {
  plain = typed.upper_ascii().replace("-", "").replace(" ", "")
  start = plain.first_bytes(3)
  "{start}-{plain[start.size..]}"
}

const tries_for_each_code = 100

// Returns none if nearly every code has been used.
pub fn fresh_codes(edit dice: Dice, count: Size, is_used: pure fn(Str) -> Bool) -> List<Text>? {
  claim if result is some(codes) {
    codes.size == count and not has_repeats(codes) and codes.all(code => not is_used(code))
  }

  var fresh = List<Text>()
  for _ in 0..count * tries_for_each_code {
    if fresh.size == count { break }
    code = any_code(edit dice)
    if not is_used(code) and not fresh.has(code) { fresh.push(code) }
  }

  if fresh.size == count { fresh } else { none }
}

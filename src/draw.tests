fn dice_for(seed: Int) -> Dice { Dice(concat(["seed {seed}"])) }

test "a round with a variant missing, repeated or added isn't full" {
  ids: List<Text> = ["a", "b", "c"]
  expect is_full_round(["c", "a", "b"], ids)
  expect not is_full_round(["c", "a"], ids) and not is_full_round(["c", "a", "a"], ids)
  expect not is_full_round(["c", "a", "b", "d"], ids)
}

test "every order of three variants is about as likely, whatever the round before it was" {
  var counts = Map<Text, Int>()
  for seed in 0..7_200 {
    var dice = dice_for(seed)
    two_rounds = rounds(edit dice, ["a", "b", "c"], 2)
    counts.get_or_insert(two_rounds.map(round => round.join("")).join(" "), 0) += 1
  }

  // Each of the 36 pairs is expected 200 times, with a standard deviation of 14.
  expect counts.size == 36 and counts.all((_, count) => 150 <= count <= 250)
}

test "a code has letters and digits in turn, and none that's easy to misread" (seed: Int) {
  var dice = dice_for(seed)
  code = any_code(edit dice)
  expect code.size == 7 and code[3] == '-'
  expect [0, 2, 5].all(i => code[i] is 'A'..='Z') and [1, 4, 6].all(i => code[i].is_digit())
  expect not "0O1IB8SZ".bytes.any(byte => code.has(byte))
}

test "a used code is passed over, even when the dice come up with it again" {
  var dice = dice_for(1), same_dice = dice_for(1)
  first = fresh_codes(edit dice, 240, _ => false) else never
  second = fresh_codes(edit same_dice, 240, code => first.has(code)) else never
  expect Set.of(first + second).size == 480
}

test "the draw gives up when no code is left" {
  var dice = dice_for(1)
  expect fresh_codes(edit dice, 4, _ => true) is none
}

expect as_printed(each("K7M-4X2", " k7m4x2 ", "k7m 4x2")) == "K7M-4X2"
expect as_printed("") == "-" and as_printed("ééé") == "é-éé"

// How a turn is named to people, at the bench, on a label and in the record of replacements.

// Both count from 1, and `part` counts within the round.
pub data TurnName { round: Int, part: Int }

pub fn name_of(turn: Int, round_size: Int) -> TurnName {
  TurnName { round: turn / round_size + 1, part: turn % round_size + 1 }
}

pub fn TurnName.caption(self) -> Text { "Round {@round}, part {@part}" }

pub fn TurnName.caption_with_totals(self, rounds: Int, round_size: Int) -> Text {
  "Round {@round} of {rounds}, part {@part} of {round_size}"
}

expect [0, 2, 3].map(turn => name_of(turn, 3).caption())
  == ["Round 1, part 1", "Round 1, part 3", "Round 2, part 1"]

expect name_of(4, 3).caption_with_totals(5, 3) == "Round 2 of 5, part 2 of 3"

test "a key pairs each code with the variant that has the same slot in the same round" {
  plan = Plan { title: "Springs", measurement: "Force", unit: "N", rounds: 2 }
  variants = ["a", "b", "c"].map(id => {
    OrderedVariant { id, description: Description { name: "A spring", specification: "" } }
  })

  codes: List<Text> = ["1", "2", "3", "4", "5", "6"]
  order = Order { researcher_id: "ann", plan, kind: :spring, variants, codes }
  key = Key { rounds: [["c", "a", "b"], ["b", "c", "a"]] }
  expect order.codes_by_round() == [["1", "2", "3"], ["4", "5", "6"]]
  expect ["a", "b", "c"].map(id => key.codes_of(order, id)) == [["2", "6"], ["3", "4"], ["1", "5"]]
  expect key.codes_of(order, "d").is_empty()
}

import calls { Seen }
import server/scenarios
import server/scenarios { TestClient, wait }
import ../share/set_details { Stage }
import ./catalog { ListedVariant, stock }
import ./main { play }
import ./orders { Lab, open_lab, plan_for }
import ./people { invited }

with scenarios

// Its list has enough springs for the largest set.
fn open_large_lab() -> Lab {
  lab = open_lab()
  Lab { ..lab, springs: lab.springs + stock(lab.tom, :spring, List.filled_by(9, i => "Coil {i}")) }
}

fn ordering(lab: Lab, variants: Int, rounds: Int) -> calls.ExportCall<Text> {
  chosen: List<ListedVariant> = lab.springs[..variants]
  Server.orders.place(Seen.of(chosen), plan_for(rounds))
}

// Returns "" if the order goes through.
fn refusal(person: TestClient, call: calls.ExportCall<Text>) -> Text {
  _ = person.send(call) catch e { return e.message }
  ""
}

pub fn only_left(parts: Str) -> Text {
  "The limit is 1,000 parts in any 24 hours, and you may order {parts} now."
}

test "a researcher orders at most 1,000 parts in 24 hours, even if she cancels some" {
  play(() => {
    (lab, (bo, _)) = (open_large_lab(), invited("bo"))
    largest = ordering(lab, 12, 20)
    ids = List.filled_by(4, _ => lab.ann.send(largest))
    lab.ann.send(Server.orders.cancel(ids[1], Seen.of(Stage.ordered), "It's not needed."))
    expect refusal(lab.ann, largest) == only_left("40 more parts")
    expect scenarios.stored_rows("codes").size == 960

    wait(1h)
    expect refusal(lab.ann, ordering(lab, 2, 20)) == ""
    expect refusal(lab.ann, ordering(lab, 2, 1)) == only_left("0 more parts")
    expect refusal(bo, largest) == ""

    wait(22h + 59m)
    expect refusal(lab.ann, largest) == only_left("0 more parts")
    wait(1m)
    expect refusal(lab.ann, largest) == ""
  })
}

import tasks
import test_tabs
import server/scenarios
import server/scenarios { kill, start, wait }
import ../share/set_details { Rounds }
import ./main { play }
import ./sets
import ./helpers/accounts { invited }
import ./helpers/lab {
  Lab, asking, canceling, codes_in, delivered_set, only_left, open_lab, ordering, parts_for,
  plan_for, record_sevens, refusal, stock,
}
import ./helpers/screens { fill_in_order }

with scenarios

// Its list has enough springs for the largest set.
fn open_large_lab() -> Lab {
  lab = open_lab()
  Lab { ..lab, springs: lab.springs + stock(lab.tom, :spring, List.filled_by(9, i => "Coil {i}")) }
}

fn order_of_size(lab: Lab, variants: Int, rounds: Int) -> calls.ExportCall<Text> {
  ordering(lab.springs[..variants], plan_for(rounds))
}

test "a researcher orders at most 1,000 parts in 24 hours, even if she cancels some" {
  play(() => {
    (lab, (bo, _)) = (open_large_lab(), invited("bo"))
    largest = order_of_size(lab, 12, 20)
    ids = List.filled_by(4, _ => lab.ann.send(largest))
    lab.ann.send(canceling(ids[1], :ordered))
    expect refusal(lab.ann, largest) == only_left("40 more parts")
    expect scenarios.stored_rows("codes").size == 960

    wait(1h)
    expect refusal(lab.ann, order_of_size(lab, 2, 20)) == ""
    expect refusal(lab.ann, order_of_size(lab, 2, 1)) == only_left("0 more parts")
    expect refusal(bo, largest) == ""

    wait(22h + 59m)
    expect refusal(lab.ann, largest) == only_left("0 more parts")
    wait(1m)
    expect refusal(lab.ann, largest) == ""
  })
}

// Ann has ordered 960 parts here.
fn open_busy_lab() -> Lab {
  lab = open_large_lab()
  for _ in 0..4 { _ = lab.ann.send(order_of_size(lab, 12, 20)) }
  lab
}

test "of two orders at once that each just fit, exactly one goes through" {
  play(() => {
    lab = open_busy_lab()
    simulate(only: [], () => {
      both = [order_of_size(lab, 2, 20), order_of_size(lab, 4, 10)]
      refusals = tasks.map_index(2, i => refusal(lab.ann, both[i]))
      expect refusals.sorted() == ["", only_left("0 more parts")]
      expect lab.ann.send(Server.sets.list()).sum(it => it.part_count) == 1_000
    })
  })
}

test "an order that's sent again counts once, and isn't refused because of itself" {
  play(() => {
    lab = open_busy_lab()
    (same_call, order) =
      (lab.ann.with_header("idempotency-key", "last-order"), order_of_size(lab, 3, 13))
    id = same_call.send(order)
    kill()
    start([])
    expect same_call.send(order) == id
    expect refusal(lab.ann, order_of_size(lab, 2, 1)) == only_left("1 more part")
  })
}

// Returns the id of Ann's delivered set of 6 parts. She has ordered 998 in all.
fn order_all_but_two(lab: Lab) -> Text {
  _ = lab.ann.send(order_of_size(lab, 2, 16))
  delivered_set(Lab { ..lab, springs: lab.springs[..2] }, rounds: 3)
}

test "a replacement counts as one part, for 24 hours from its request" {
  play(() => {
    lab = open_busy_lab()
    id = order_all_but_two(lab)
    [a, b, c, ..] = codes_in(lab, id) else never
    record_sevens(lab.ann, [c])
    wait(6h)
    same_call = lab.ann.with_header("idempotency-key", "first-request")
    for _ in 0..2 { same_call.send(asking(a)) }
    expect refusal(lab.ann, asking(b)) == ""
    expect refusal(lab.ann, asking(c)) == only_left("0 more parts")
    expect parts_for(lab.ann, id)[2].code == c and parts_for(lab.ann, id)[2].reading?.value == 7
    expect scenarios.stored_rows("codes").size == 1_000

    (later, left) = each((18h, 38), (23h + 59m, 38), (24h, 40))
    wait(later)
    for _ in 0..4 { _ = lab.ann.send(order_of_size(lab, 12, 20)) }
    expect refusal(lab.ann, order_of_size(lab, 12, 20)) == only_left("{left} more parts")
    expect refusal(lab.ann, order_of_size(lab, 2, left / 2)) == ""
  })
}

test "of an order and a replacement at once that each just fit, exactly one goes through" {
  play(() => {
    lab = open_busy_lab()
    code = codes_in(lab, order_all_but_two(lab))[0]
    simulate(only: [], () => {
      refusals = tasks.map_index(2, i => {
        if i == 0 {
          refusal(lab.ann, order_of_size(lab, 2, 1))
        } else {
          refusal(lab.ann, asking(code))
        }
      })

      expect refusals == ["", only_left("0 more parts")]
        or refusals == [only_left("1 more part"), ""]
    })
  })
}

type Hours = Int where 0 <= it <= 25
type Variants = Int where 2 <= it <= 12
data Attempt { hours_later: Hours?, is_bo: Bool, variants: Variants, rounds: Rounds }
type Attempts = List<Attempt> where it.size <= 12

test "an order goes through just when a plain tally has room for it" (attempts: Attempts) {
  set_time_limit(2m)
  play(() => {
    (lab, (bo, _)) = (open_busy_lab(), invited("bo"))
    var hour = 0, tally: List<(Bool, Int, Int)> = [(false, 0, 960)]
    for attempt in attempts {
      hour += attempt.hours_later else 0
      wait(1h * (attempt.hours_later else 0))
      used = tally.sum(((is_bo, at, parts)) => if is_bo == attempt.is_bo and hour < at + 24 {
        parts
      } else {
        0
      })

      person = if attempt.is_bo { copy bo } else { copy lab.ann }
      answer = refusal(person, order_of_size(lab, attempt.variants, attempt.rounds))
      if used + attempt.variants * attempt.rounds <= 1_000 {
        expect answer == ""
        tally.push((attempt.is_bo, hour, attempt.variants * attempt.rounds))
      } else {
        expect answer == only_left((1_000 - used).with_noun("more part", "more parts"))
      }
    }
  })
}

test "the form says how many parts are left, and keeps what was entered" with test_tabs {
  play(() => {
    tab = open_busy_lab().ann.open_tab("/order")
    fill_in_order(tab, ["Soft", "Medium", "Firm"])
    tab.type("Rounds", "14")
    tab.type("Note for the workshop (optional)", "No rush.")
    tab.click("Place the order")
    expect tab.is_visible(only_left("40 more parts"))
    expect tab.is_visible("3 springs × 14 rounds = 42 coded parts")
    expect tab.value("Title") == "Stair descent"
    expect tab.value("Note for the workshop (optional)") == "No rush."

    tab.type("Rounds", "13")
    tab.click("Place the order")
    expect tab.is_visible("3 springs × 13 rounds · Peak moment (N·m)")
  })
}

import server/scenarios
import ./main { play }

// README.md says that the proofs cover every call about sets and the workshop's list.
test "the proofs know of every export, apart from the accounts' and Stet's own" with scenarios {
  play(() => {
    others = ["account/", "people/", "reset/", "sign_out", "session", "live"]
    exports = scenarios.served_routes()
      .filter_map(((_, path)) => path.strip_prefix("/_calls/").map(name => Text(name)))
      .filter(name => not others.any(prefix => name.starts_with(prefix)))

    // Before adding one here, give it a case in `Query` or `Change`.
    expect Set.of(exports).into_list().sorted() == [
      "bench/lock", "bench/record", "catalog/add", "catalog/describe", "catalog/list",
      "catalog/set_retired", "orders/cancel", "orders/place", "replacements/ask", "sets/list",
      "sets/overview", "sets/with_code", "supply/counts", "workshop/deliver",
      "workshop/deliver_replacements", "workshop/tick", "workshop/tick_batch",
    ]
  })
}

// The means to make any call twice, for the proofs in blind.stet and privacy.stet. Nothing here
// ever runs. Give each new query a case here, and each new mutation one in every_change.stet.
import server/backend { Tx, User }
import ./account
import ./catalog
import ./sets
import ./state { State }
import ./supply

// A refusal could give a secret away too, so it's compared as a reply is.
pub type Outcome<T, E> = replied(T) | refused(E)

pub fn outcome<T, E>(call: fn() -> T fails E) -> Outcome<T, E> {
  :replied(call() catch failure { return :refused(failure) })
}

pub type Query = me | variants | supplied | sets | with_code(Text) | overview(id: Text)

pub type Answer =
  | me(account.Me)
  | variants(List<catalog.ListedVariant>)
  | supplied(Map<Text, Int>?)
  | sets(List<sets.Summary>)
  | found(sets.Found)
  | overview(sets.Overview)

pub fn ask(db: State, user: User, query: Query) -> Answer {
  match query {
    :me => :me(account.me(user, db))
    :variants => :variants(catalog.list(user, db))
    :supplied => :supplied(supply.counts(user, db))
    :sets => :sets(sets.list(user, db))
    :with_code(code) => :found(sets.with_code(user, db, code))
    :overview(id) => :overview(sets.overview(user, db, id))
  }
}

// All that comes of a mutation. Any mail that it sends, or job that it starts, is in `tx`.
pub data Run<T, E> { reply: Outcome<T, E>, db: State, tx: Tx }

pub fn run<T, E>(
  take db: State,
  take tx: Tx,
  user: User,
  mutate: fn(User, edit State, edit Tx) -> T fails E,
) -> Run<T, E> {
  reply = mutate(user, edit db, edit tx) catch failure {
    return Run { reply: :refused(failure), db, tx }
  }

  Run { reply: :replied(reply), db, tx }
}

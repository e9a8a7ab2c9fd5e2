// Lets a scene choose the seeds that an order draws, and so play with one key or with another.

pub locked port Seeds = SeedQueue { add, next }

pub data SeedQueue { waiting: List<u8> = [] }

pub fn SeedQueue.add(edit self, seed: u8) { @waiting.insert(0, seed) }
pub fn SeedQueue.next(edit self) -> u8? { @waiting.pop() }

pub shared type LoadedRandom {}

pub fn LoadedRandom.new() -> LoadedRandom { LoadedRandom {} }

pub LoadedRandom is Random {
  forward below

  // The store's own draws have other sizes.
  fn bytes(self, n: Int) -> List<u8> {
    if n == 32 and Seeds.next() is some(seed) { List.filled(n, seed) } else { Random.bytes(n) }
  }
}

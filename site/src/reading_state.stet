// The states that a reading's form can be in, and what ends each. Three things vary apart from each
// other: whether a save is on its way, whether there's unsent typing, and the form's Phase.
import editing { Draft }
import ../../share/set_details { Reading }

// A code's saved reading, and then what each of this tab's unfinished saves will make it. Clear is
// a save too. One is unfinished until it's answered, or the page gives up on it.
pub data Saves { readings: List<Reading?> }

pub fn Saves.are_pending(self) -> Bool { @readings.size > 1 }

// What the code will have if they all go through. It's what the form starts from.
pub fn Saves.latest(self) -> Reading? { @readings[@readings.size - 1] }

// Whether the fields hold anything else. That ends when it's sent, changed back or discarded, and
// begins again if its save fails.
pub fn is_unsent(draft: Draft<Reading?>, saves: Saves) -> Bool {
  // Text that isn't a reading has no value, but it leaves the draft on.
  draft.value() != saves.latest() or (draft.is_on() and saves.latest() is none)
}

// What the bench does next. Each code's form begins as :entering.
pub type Phase =
  | entering  // It stays on this code, and saves without asking.
  | sent      // It moves on when the saves end, unless they've failed.
  | in_doubt  // It stays, and asks before it changes the number, which may be the next part's.

pub type Event = typed | typed_during_save | submitted | cleared | saves_ended

// The first row that matches wins.
pub table Phase.after(self, event: Event) -> Phase {
  _                  | :submitted                         => :sent
  _                  | :typed_during_save                 => :in_doubt
  :in_doubt          | :typed or :cleared or :saves_ended => :in_doubt
  :entering or :sent | :typed or :cleared or :saves_ended => :entering
}

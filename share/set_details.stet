// What people enter about a set, and the stages that it goes through. A form shows the message that
// follows each `where`.
import time
import unicode

pub type Stage = ordered | delivered | locked | canceled

pub fn Stage.is_open(self) -> Bool { self is :ordered | :delivered }

// With only one variant, a researcher would know what every code is.
pub const min_variants = 2
pub const max_variants = 12

pub type Rounds = Int where 1 <= it <= 20, "Choose from 1 to 20 rounds."

// The server also refuses a title, a measurement or either reason that only looks empty, in the
// same words as an empty one (src/looks.stet).
pub type Title = Text
  where not unicode.trim(it).is_empty() and it.char_count() <= 100,
    "Enter a title of up to 100 characters."

pub type Measurement = Text
  where not unicode.trim(it).is_empty() and it.char_count() <= 60,
    "Say what you'll measure, in up to 60 characters."

pub type Unit = Text where it.char_count() <= 16, "Keep the unit to 16 characters."
pub type Note = Text where it.char_count() <= 500, "Keep the note to 500 characters."

// Why a set is canceled. It's saved as the Note of that event in the set's history.
pub type Reason = Note where not unicode.trim(it).is_empty(), "Say why it's being canceled."

// Why a part is replaced. Unlike Reason, this type is itself saved, so its `where` can't be made
// stricter. `replacements.ask` refuses an empty one instead, after any refusal about the part.
pub type ReplacementReason = Text where it.char_count() <= 500, "Keep the reason to 500 characters."

pub const max_replacements = 3  // for one turn

// All that a researcher says in an order, apart from the variants.
pub data Plan {
  title: Title,
  measurement: Measurement,
  unit: Unit,
  rounds: Rounds,
  needed_by: time.Date? = none,
  instructions: Note = "",
}

pub type Figure = Decimal(6)

pub type Measured = Figure
  where -1_000_000_000 <= it <= 1_000_000_000,
    "Enter a number between -1,000,000,000 and 1,000,000,000."

pub data Reading { value: Measured, note: Note = "" }

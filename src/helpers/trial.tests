// A delivered set whose key is known, for the scenes that replace its parts.
import calls { Edit }
import server/scenarios { TestClient }
import ../../share/set_details { Measured, Reading }
import ../bench
import ../main { play_with_seeds }
import ../replacements { ShownReplacement }
import ../sets
import ./lab {
  Lab, asking, batches_for, canceling, codes_in, deliver_replacements, deliver_set, open_lab,
  ordering, plan_for,
}
import ./seeds { Seeds }

// Ann's delivered set of Soft and Firm in 3 rounds. `first` has the codes that it began with, whose
// variants are Soft, Firm, Firm, Soft, Soft and Firm.
pub data Trial { lab: Lab, id: Text, first: List<Text> }

pub const code_seed: u8 = 0
const key_seed: u8 = 6

pub fn delivered_trial(lab: Lab) -> Trial {
  Seeds.add(code_seed)
  Seeds.add(key_seed)
  id = lab.ann.send(ordering([lab.springs[0], lab.springs[2]], plan_for(3)))
  deliver_set(lab.tom, id)
  Trial { lab, id, first: codes_in(lab, id) }
}

pub fn play_trial(scene: fn(Trial)) { play_with_seeds(() => scene(delivered_trial(open_lab()))) }

pub fn Trial.seen_by(self, person: TestClient) -> sets.Overview {
  person.send(Server.sets.overview(@id))
}

pub fn Trial.record(self) -> List<ShownReplacement> { @seen_by(@lab.ann).replacements }

// Has Ann ask for a part to be replaced, and returns the new code.
pub fn Trial.replace(self, code: Str) -> Text {
  @lab.ann.send(asking(code))
  copy (@record().last() else panic("it has no replacement")).code
}

pub fn Trial.enter(self, code: Str, value: Measured, note: Str = "") {
  _ = @lab.ann.send(Server.bench.record(code, Edit.of(none, some(Reading { value, note }))))
}

// Has a part replaced and its replacement delivered, and returns the new code.
pub fn Trial.resupply(self, code: Str) -> Text {
  fresh = @replace(code)
  deliver_replacements(@lab.tom, @id, [fresh])
  fresh
}

// The variant that Tom is told a code is.
pub fn Trial.variant_of(self, code: Str) -> Text? {
  batches = batches_for(@lab.tom, @id)
  batches.first_where(batch => batch.labels.any(it => it.code == code))?.description.name
}

pub fn Trial.cancel(self) { @lab.manager.send(canceling(@id, :delivered)) }

import random
import tasks
import test_tabs { css }
import server/scenarios
import ./main { play }
import ./helpers/accounts { invited }
import ./helpers/lab { described, empty, refusal, renaming, stock, taken }

with scenarios

test "a technician adds a variant, and a researcher can only read it" with test_tabs {
  play(() => {
    (tom, ann) = (invited("tom", :technician).0, invited("ann").0)
    (workshop, office) = (tom.open_tab("/workshop-list"), ann.open_tab("/workshop-list"))
    expect office.is_visible("The workshop hasn't listed any parts yet.")
    workshop.click("Add a variant")
    workshop.type("Name", "Light oil")
    workshop.type("Kind of part", "damper")
    workshop.type("Specification", "100 cSt")
    workshop.click("Add to the list")

    office.reload()
    expect office.texts(css("tbody td")) == ["Light oil", "Damper", "100 cSt", "Available"]
    expect not office.is_visible("Add a variant")
    expect ann.send(Server.catalog.add(:spring, described("Soft"))) fails e and e.kind is :forbidden
  })
}

test "two variants of one kind can't share a name" {
  play(() => {
    (tom, _) = invited("tom", :technician)
    tom.send(Server.catalog.add(:spring, described("Soft")))
    tom.send(Server.catalog.add(:damper, described("Soft")))
    expect tom.send(Server.catalog.add(:spring, described(" SOFT "))) fails e
      and e.message == "The list already has a spring with that name."
  })
}

test "a technician renames a variant, retires it and restores it" with test_tabs {
  play(() => {
    (tom, _) = invited("tom", :technician)
    _ = stock(tom, :spring, ["Sofft", "Firm"])
    tab = tom.open_tab("/workshop-list")
    tab.click("Edit Sofft")
    tab.type("Name", "firm")
    tab.click("Save")
    expect tab.has_text(css("dialog"), "The list already has a spring with that name.")
    tab.type("Name", "Soft")
    tab.click("Save")
    tab.click("Retire Soft")
    expect tab.texts(css("tbody .status")) == ["Retired", "Available"]
    tab.click("Restore Soft")
    expect tab.texts(css("tbody .status")) == ["Available", "Available"]
  })
}

test "a researcher can't edit or retire a variant, and a late edit doesn't undo another" {
  play(() => {
    (tom, ann) = (invited("tom", :technician).0, invited("ann").0)
    soft = stock(tom, :spring, ["Soft"])[0]
    late = renaming(soft, "Softer")
    expect ann.send(late) fails e and e.kind is :forbidden
    expect ann.send(Server.catalog.set_retired(soft.id, true)) fails e and e.kind is :forbidden

    _ = tom.send(Server.catalog.describe(soft.id, Edit.of(soft.description, described("Softest"))))
    expect tom.send(late) fails e and e.code == "changed_elsewhere"
  })
}

// ## Names that look the same

test "a name that looks like another, or like nothing, is refused" {
  play(() => {
    (tom, _) = invited("tom", :technician)
    firm = stock(tom, :spring, ["Soft 1", "Firm"])[1]
    for (name, message) in [
      ("soft  1", taken),
      ("Soft\t1", taken),
      ("Soft\u{a0}1", taken),
      ("S\u{200b}oft 1", taken),
      ("\u{200b}", empty),
    ] {
      expect refusal(tom, Server.catalog.add(:spring, described(name)), at: "name") == message
      expect refusal(tom, renaming(firm, name), at: "name") == message
    }

    tom.send(Server.catalog.add(:spring, described("Soft1")))
    tom.send(Server.catalog.add(:damper, described("Soft 1")))
    tom.send(Server.catalog.add(:spring, described("S\u{43e}ft 1")))  // This has a Cyrillic letter.
  })
}

test "of two names that look the same and are added at once, one is refused" {
  play(() => {
    (tom, _) = invited("tom", :technician)
    simulate(only: [], () => {
      both = ["Soft 1", "Soft  1"].map(name => Server.catalog.add(:spring, described(name)))
      expect tasks.map_index(2, i => refusal(tom, both[i], at: "name")).sorted() == ["", taken]
    })
  })
}

// All of Unicode's white space, and the characters that the comparison leaves out.
const spaces = " \t\n\u{b}\u{c}\r\u{85}\u{a0}\u{1680}\u{2000}\u{2001}\u{2002}\u{2003}\u{2004}"
  + "\u{2005}\u{2006}\u{2007}\u{2008}\u{2009}\u{200a}\u{2028}\u{2029}\u{202f}\u{205f}\u{3000}"

const unseen = "\u{ad}\u{200b}\u{200c}\u{200d}\u{2060}\u{feff}"

// The names as a reader tells them apart, each with a few ways to type it.
table Look | spellings: List<Text> {
  nothing  | [""]
  one_word | ["ab", "AB"]
  spaced   | ["a b", "A b"]
  accented | ["\u{e9} b", "e\u{301} b", "\u{c9} B"]
}

// Spells a name in any of the ways that leave it looking the same.
fn disguised(look: Look, edit rng: random.Rng) -> Text {
  (blanks, marks) = (spaces.chars.list(), unseen.chars.list())
  var name = ""
  for char in " {look.spellings[rng.below(look.spellings.size)]} ".chars {
    for _ in 0..if char == ' ' { 1 + rng.below(3) } else { 1 } {
      if rng.below(3) == 0 { name.push_char(marks[rng.below(marks.size)]) }
      name.push_char(if char == ' ' { blanks[rng.below(blanks.size)] } else { char })
    }
  }

  if look is :nothing { "{marks[rng.below(marks.size)]}{name}" } else { name }
}

data Naming { kind: Kind, look: Look, renames_first: Bool }
type Namings = List<Naming> where it.size <= 16

test "a name is refused just when it looks like nothing, or like another of its kind" (
  namings: Namings,
  seed: u64,
) {
  set_time_limit(2m)
  play(() => {
    (tom, _) = invited("tom", :technician)
    var rng = random.new(seed), listed = List<(Kind, Look)>()
    for naming in namings {
      (kind, name) = (naming.kind, disguised(naming.look, edit rng))

      // A name of nothing but white space and U+FEFF is refused by its type, so no call can hold
      // it.
      if variants.VariantName.of(name) is none {
        expect naming.look is :nothing
        continue
      }

      renamed = if naming.renames_first { listed.find_where(it => it.0 == kind) } else { none }
      answer = match renamed {
        some(i) => refusal(tom, renaming(tom.send(Server.catalog.list())[i], name), at: "name")
        none => refusal(tom, Server.catalog.add(kind, described(name)), at: "name")
      }

      if naming.look is :nothing {
        expect answer == empty
      } else if listed.find((kind, naming.look)) is some(holder) and holder != renamed {
        expect answer == "The list already has a {kind.name} with that name."
      } else {
        expect answer == ""
        if renamed is some(i) {
          listed[i] = (kind, naming.look)
        } else {
          listed.push((kind, naming.look))
        }
      }
    }
  })
}

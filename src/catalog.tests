import test_tabs { css }
import server/scenarios { TestClient }
import ./main { play }
import ./people { invited }

with scenarios

pub fn described(name: Str, specification: Str = "") -> Description {
  Description { name, specification }
}

// Adds variants to the list, and returns them as it shows them.
pub fn stock(keeper: TestClient, kind: Kind, names: [Text]) -> List<ListedVariant> {
  for name in names { keeper.send(Server.catalog.add(kind, described(name))) }
  keeper.send(Server.catalog.list())
    .filter(it => it.kind == kind and names.has(it.description.name))
}

test "a technician adds a variant, and a researcher can only read it" with test_tabs {
  play(() => {
    (tom, ann) = (invited("tom", :technician).0, invited("ann").0)
    (workshop, office) = (tom.open_tab("/workshop-list"), ann.open_tab("/workshop-list"))
    expect office.is_visible("The workshop hasn't listed any parts yet.")
    workshop.click("Add a variant")
    workshop.type("Name", "Light oil")
    workshop.type("Kind of part", "damper")
    workshop.type("Specification", "100 cSt")
    workshop.click("Add to the list")

    office.reload()
    expect office.texts(css("tbody td")) == ["Light oil", "Damper", "100 cSt", "Available"]
    expect not office.is_visible("Add a variant")
    expect ann.send(Server.catalog.add(:spring, described("Soft"))) fails e and e.kind is :forbidden
  })
}

test "two variants of one kind can't share a name" {
  play(() => {
    (tom, _) = invited("tom", :technician)
    tom.send(Server.catalog.add(:spring, described("Soft")))
    tom.send(Server.catalog.add(:damper, described("Soft")))
    expect tom.send(Server.catalog.add(:spring, described(" SOFT "))) fails e
      and e.message == "The list already has a spring with that name."
  })
}

test "a technician renames a variant, retires it and restores it" with test_tabs {
  play(() => {
    (tom, _) = invited("tom", :technician)
    _ = stock(tom, :spring, ["Sofft", "Firm"])
    tab = tom.open_tab("/workshop-list")
    tab.click("Edit Sofft")
    tab.type("Name", "firm")
    tab.click("Save")
    expect tab.has_text(css("dialog"), "The list already has a spring with that name.")
    tab.type("Name", "Soft")
    tab.click("Save")
    tab.click("Retire Soft")
    expect tab.texts(css("tbody .status")) == ["Retired", "Available"]
    tab.click("Restore Soft")
    expect tab.texts(css("tbody .status")) == ["Available", "Available"]
  })
}

test "a researcher can't edit or retire a variant, and a late edit doesn't undo another" {
  play(() => {
    (tom, ann) = (invited("tom", :technician).0, invited("ann").0)
    soft = stock(tom, :spring, ["Soft"])[0]
    late = renaming(soft, "Softer")
    expect ann.send(late) fails e and e.kind is :forbidden
    expect ann.send(Server.catalog.set_retired(soft.id, true)) fails e and e.kind is :forbidden

    _ = tom.send(Server.catalog.describe(soft.id, Edit.of(soft.description, described("Softest"))))
    expect tom.send(late) fails e and e.code == "changed_elsewhere"
  })
}

// ## Names that look the same

pub const taken = "The list already has a spring with that name."
pub const empty = "Enter a name of up to 60 characters."

// Returns "" if the call goes through. Any refusal has to be shown at the name's field.
pub fn name_refusal<T: Owned>(keeper: TestClient, call: calls.ExportCall<T>) -> Text {
  _ = keeper.send(call) catch e {
    expect e.field is some(field) and field.ends_with("name")
    return e.message
  }

  ""
}

pub fn renaming(variant: ListedVariant, name: Str) -> calls.ExportCall<Description> {
  Server.catalog.describe(variant.id, Edit.of(variant.description, described(name)))
}

test "a name that looks like another, or like nothing, is refused" {
  play(() => {
    (tom, _) = invited("tom", :technician)
    firm = stock(tom, :spring, ["Soft 1", "Firm"])[1]
    for (name, refusal) in [
      ("soft  1", taken),
      ("Soft\t1", taken),
      ("Soft\u{a0}1", taken),
      ("S\u{200b}oft 1", taken),
      ("\u{200b}", empty),
    ] {
      expect name_refusal(tom, Server.catalog.add(:spring, described(name))) == refusal
      expect name_refusal(tom, renaming(firm, name)) == refusal
    }

    tom.send(Server.catalog.add(:spring, described("Soft1")))
    tom.send(Server.catalog.add(:damper, described("Soft 1")))
    tom.send(Server.catalog.add(:spring, described("S\u{43e}ft 1")))  // This has a Cyrillic letter.
  })
}

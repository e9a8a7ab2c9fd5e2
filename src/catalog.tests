import test_tabs { css }
import server/scenarios
import ./main { play }
import ./people { invited }

with scenarios

pub fn described(name: Str, specification: Str = "") -> Description {
  Description { name, specification }
}

test "a technician adds a variant, and a researcher can only read it" with test_tabs {
  play(() => {
    (tom, ann) = (invited("tom", :technician).0, invited("ann").0)
    (workshop, office) = (tom.open_tab("/"), ann.open_tab("/"))
    expect office.is_visible("The workshop hasn't listed any parts yet.")
    workshop.click("Add a variant")
    workshop.type("Name", "Light oil")
    workshop.type("Kind of part", "damper")
    workshop.type("Specification", "100 cSt")
    workshop.click("Add to the list")

    office.reload()
    expect office.texts(css("tbody td")) == ["Light oil", "Damper", "100 cSt"]
    expect not office.is_visible("Add a variant")
    expect ann.send(Server.catalog.add(:spring, described("Soft"))) fails e and e.kind is :forbidden
  })
}

test "two variants of one kind can't share a name" {
  play(() => {
    (tom, _) = invited("tom", :technician)
    tom.send(Server.catalog.add(:spring, described("Soft")))
    tom.send(Server.catalog.add(:damper, described("Soft")))
    expect tom.send(Server.catalog.add(:spring, described(" SOFT "))) fails e
      and e.message == "The list already has a spring with that name."
  })
}

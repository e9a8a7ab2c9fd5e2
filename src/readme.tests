// README.md's example, step by step. If this has to change, so does that.
import test_tabs { BrowserTab, css, open_tab }
import server/scenarios { checkpoint }
import ./main { play }
import ./helpers/accounts { mailed_code, sign_in_by_form }
import ./helpers/screens { column_on, enter, in_machine }

fn change_to(tab: BrowserTab, name: Str) {
  tab.click("Sign out")
  sign_in_by_form(tab, name, "a-long-password")
}

fn set_up_lab(tab: BrowserTab) {
  sign_in_by_form(tab, "admin", "a-password")
  tab.click("Workshop list")
  for name in ["Soft", "Firm"] {
    tab.click("Add a variant")
    tab.type("Name", name)
    tab.click("Add to the list")
  }

  since = checkpoint()
  tab.click("People")
  for (name, role) in [("Tom", "technician"), ("Ann", "researcher")] {
    tab.click("Invite someone")
    tab.type("Their name", name)
    tab.type("Their email", "{name.lower_ascii()}@example.com")
    tab.type("Their role", role)
    tab.click("Invite")
  }

  for name in ["tom", "ann"] {
    tab.visit("/reset#{mailed_code(name, since)}")
    tab.type("Password", "a-long-password")
    tab.click("Set password")
  }

  tab.click("Sign in with it")
}

test "README.md's example gives the results that it shows" with scenarios, test_tabs {
  play(() => {
    tab = open_tab("/")
    set_up_lab(tab)

    sign_in_by_form(tab, "ann", "a-long-password")
    for button in ["Order a set", "Soft", "Firm"] { tab.click(button) }
    tab.type("Title", "First try")
    tab.type("What you'll measure", "Peak flexion")
    tab.type("Unit", "deg")
    tab.type("Rounds", "2")
    tab.click("Place the order")

    change_to(tab, "tom")
    tab.click("First try")
    codes = tab.texts(css(".batch .code"))
    for button in ["Tick all of Soft", "Tick all of Firm", "Mark delivered", "Yes, delivered"] {
      tab.click(button)
    }

    change_to(tab, "ann")
    tab.click("First try")
    for _ in 0..4 {
      enter(tab, ["60", "62", "50", "54"][codes.find(in_machine(tab)) else never])
    }

    tab.click("Lock and reveal")
    tab.click("Lock them")
    expect ["Variant", "Mean", "Std. deviation", "Lowest", "Highest"].map(
      title => column_on(tab, title, within: ".comparison").join(" ")
    ) == ["Soft Firm", "61.0 52.0", "1.4 2.8", "60 50", "62 54"]
  })
}

import test_tabs { css, open_tab }
import server/scenarios { anonymous }
import ./main { play }
import ./helpers/accounts { invited, sign_in_by_form }

test "signing in takes the right password, which its owner can change" with scenarios, test_tabs {
  play(() => {
    (_, tab) = (invited("ann"), open_tab("/"))
    sign_in_by_form(tab, "ann", "a-wrong-one")
    expect tab.is_visible("Those details don't match an account.")
    sign_in_by_form(tab, "ann", "a-password")
    tab.visit("/account")
    tab.type("Current password", "a-password")
    tab.type("New password", "another-password")
    tab.click("Change password")
    expect tab.is_visible("Your password has been changed.")
  })
}

test "a visitor is offered no way to join, and a call to join is refused"
    with scenarios, test_tabs {
  play(() => {
    tab = open_tab("/")
    expect tab.texts(css("button, a")) == ["Sign in", "Forgot your password?"]
    expect tab.is_visible("New here? Ask the lab's manager to invite you.")

    // This is spelled out, since no page makes the call to hold it to these names.
    details = `"name":"Bo","email":"bo@example.com","password":"a-password"`
    code = each("", `,"code":""`, `,"code":"k7qm-2x9d"`)
    reply = anonymous().post("/_calls/account/join", "\{{details}{code}}")
    expect reply.status() == 403
      and reply.body == `{"kind":"forbidden","message":"You need an invitation to join."}`
    expect anonymous().send(Server.account.sign_in("bo@example.com", "a-password")) fails _
  })
}

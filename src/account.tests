// Signing in, and a user's own account.
import test_tabs { css, open_tab }
import server/scenarios { anonymous, becomes_true }
import ./crew { hire, signed_in, with_crew, words }
import ./main { play }
import ./screens { sign_in_by_form }
import ./writing

test "signing in takes the right password, which its owner can change" with scenarios, test_tabs {
  play(() => {
    (_, tab) = (hire("ann"), open_tab("/"))
    sign_in_by_form(tab, "ann", "a-wrong-one")
    expect tab.is_visible("Those details don't match an account.")
    sign_in_by_form(tab, "ann", "a-password")
    tab.visit("/account")
    tab.type("Current password", "a-password")
    tab.type("New password", "another-password")
    tab.click("Change password")
    expect tab.is_visible("Your password has been changed.")
  })
}

test "a call to join is refused, and makes no account" with scenarios {
  play(() => {
    code: Text? = each(none, some(""))
    joining = Server.account.join("Bo", "bo@example.com", "a-password", code)
    expect anonymous().send(joining) fails e
      and e.kind is :forbidden
      and e.message == "You need an invitation to join."

    // Its parameters' names are a part of the call.
    by_hand = `{"name":"Bo","email":"bo@example.com","password":"a-password"}`
    expect anonymous().post("/_calls/account/join", by_hand).contains("You need an invitation")
    expect anonymous().send(Server.account.sign_in("bo@example.com", "a-password")) fails _
  })
}

test "an author whose session has ended signs in again, and still has her typing"
    with scenarios, test_tabs {
  with_crew(crew => {
    tab = crew.ann.open_tab("/routines/{crew.id}/write")
    tab.type("Step 1", "Open the vent")
    for is_disabled in [true, false] { crew.set_disabled(crew.ann, is_disabled) }

    expect becomes_true(1m, () => tab.is_visible("Your session has ended."))
    expect not tab.is_visible("Save draft")
    sign_in_by_form(tab, "Ann", "a-password")
    expect tab.value("Step 1") == "Open the vent"
    tab.click("Save draft")
    expect signed_in("Ann").send(Server.writing.desk(crew.id)).wording == words(["Open the vent"])
  })
}

test "the sign-in form offers no way to create an account" with scenarios, test_tabs {
  play(() => {
    tab = open_tab("/")
    expect tab.is_visible("New to the crew? Ask a senior to invite you.")
    expect tab.texts(css("button, a")) == ["Sign in", "Forgot your password?"]
  })
}

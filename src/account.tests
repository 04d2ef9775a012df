// Scenes get their users from `joined` and `signed_in`, and from people.tests.
import test_tabs { BrowserTab, css, open_tab }
import server/scenarios {
  Checkpoint, TestClient, anonymous, as_user, becomes_true, checkpoint, last_as_reply,
}
import ./crew { with_crew, words }
import ./main { play }
import ./people { invited }
import ./writing

// `Server.FILE.NAME(…)` makes the call that the page would. A client's `send` sends it and returns
// the result, or fails as it would on the page. `post_call` returns the whole reply.
pub fn joined(name: Str) -> TestClient { invited(name).0 }

pub fn address_of(name: Str) -> Text { "{name.cut(' ').0.lower_ascii()}@example.com" }

// Returns the code in the newest mail to them, which starts with a link that ends in it.
pub fn mailed_code(name: Str, since: Checkpoint) -> Text {
  to_them: Text = "MAIL {address_of(name)}"
  expect becomes_true(20s, () => not since.outgoing_calls(to_them).is_empty())
  line = copy last_as_reply(since.outgoing_calls(to_them)).body.lines()[0]
  Text(line.cut('#').1 else panic("the mail has no link"))
}

// The settings in `play` add an admin, who is `signed_in("admin")`.
pub fn signed_in(name: Str) -> TestClient {
  signing_in = Server.account.sign_in(address_of(name), "a-password")
  as_user(name).with_login(anonymous().post_call(signing_in))
}

pub fn sign_in_by_form(tab: BrowserTab, name: Str, password: Str) {
  tab.type("Email", address_of(name))
  tab.type("Password", password)
  tab.click("Sign in")
}

test "signing in takes the right password, which its owner can change" with scenarios, test_tabs {
  play(() => {
    (_, tab) = (joined("ann"), open_tab("/"))
    sign_in_by_form(tab, "ann", "a-wrong-one")
    expect tab.is_visible("Those details don't match an account.")
    sign_in_by_form(tab, "ann", "a-password")
    tab.visit("/account")
    tab.type("Current password", "a-password")
    tab.type("New password", "another-password")
    tab.click("Change password")
    expect tab.is_visible("Your password has been changed.")
  })
}

test "a call to join is refused, and makes no account" with scenarios {
  play(() => {
    code: Text? = each(none, some(""))
    joining = Server.account.join("Bo", "bo@example.com", "a-password", code)
    expect anonymous().send(joining) fails e
      and e.kind is :forbidden
      and e.message == "You need an invitation to join."

    // Its parameters' names are a part of the call.
    by_hand = `{"name":"Bo","email":"bo@example.com","password":"a-password"}`
    expect anonymous().post("/_calls/account/join", by_hand).contains("You need an invitation")
    expect anonymous().send(Server.account.sign_in("bo@example.com", "a-password")) fails _
  })
}

test "an author whose session has ended signs in again, and still has her typing"
    with scenarios, test_tabs {
  with_crew(crew => {
    tab = crew.ann.open_tab("/routines/{crew.id}/write")
    tab.type("Step 1", "Open the vent")
    for is_disabled in [true, false] {
      crew.sam.send(Server.people.set_disabled(crew.ann.id, is_disabled))
    }

    expect becomes_true(1m, () => tab.is_visible("Your session has ended."))
    expect not tab.is_visible("Save draft")
    sign_in_by_form(tab, "Ann", "a-password")
    expect tab.value("Step 1") == "Open the vent"
    tab.click("Save draft")
    expect signed_in("Ann").send(Server.writing.desk(crew.id)).wording == words(["Open the vent"])
  })
}

test "the sign-in form offers no way to create an account" with scenarios, test_tabs {
  play(() => {
    tab = open_tab("/")
    expect tab.is_visible("New to the crew? Ask a senior to invite you.")
    expect tab.texts(css("button, a")) == ["Sign in", "Forgot your password?"]
  })
}

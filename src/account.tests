// Scenes get their users from `joined`, `signed_in` and `join_by_form`, and from people.tests.
import test_tabs { BrowserTab, css, open_tab }
import server/scenarios {
  Checkpoint, Reply, TestClient, anonymous, as_user, becomes_true, checkpoint, last_as_reply,
}
import ./krakow { krakow }
import ./main { play }
import ./people { invited }

// `Server.FILE.NAME(…)` makes the call that the page would. A client's `send` sends it and returns
// the result, or fails as it would on the page. `post_call` returns the whole reply.
// `mailbox` is for a name that's taken, or wouldn't do in an email address.
pub fn joined(name: Str, mailbox: Str? = none) -> TestClient {
  if not anyone_may_join { return invited(name, mailbox: mailbox).0 }
  (login, since) = (mailbox else name, checkpoint())
  _ = post_join(name, none, login)
  as_user(login).with_login(post_join(name, mailed_code(login.lower_ascii(), since), login))
}

fn post_join(name: Str, code: Text?, mailbox: Str? = none) -> Reply {
  anonymous()
    .post_call(Server.account.join(name, "{mailbox else name}@example.com", "a-password", code))
}

// Returns the code in the newest mail to them, which starts with that or with a link that ends in
// it. A code to join goes to the address in lower case, and an invitation to the one that was
// typed.
pub fn mailed_code(name: Str, since: Checkpoint) -> Text {
  to_them: Text = "MAIL {name}@example.com"
  expect becomes_true(20s, () => not since.outgoing_calls(to_them).is_empty())
  line = copy last_as_reply(since.outgoing_calls(to_them)).body.lines()[0]
  Text(line.cut('#').1 else line)
}

// The settings in `play` add an admin, who is `signed_in("admin")`.
pub fn signed_in(name: Str) -> TestClient {
  signing_in = Server.account.sign_in("{name}@example.com", "a-password")
  as_user(name).with_login(anonymous().post_call(signing_in))
}

pub fn join_by_form(tab: BrowserTab, name: Str) {
  if not anyone_may_join {
    _ = invited(name)
    return sign_in_by_form(tab, name, "a-password")
  }

  tab.click("Create an account")
  tab.type("Email", "{name}@example.com")
  tab.type("Name", name)
  tab.type("Password", "a-password")
  since = checkpoint()
  tab.click("Join")
  tab.type("Code", mailed_code(name.lower_ascii(), since))
  tab.click("Join")
}

pub fn sign_in_by_form(tab: BrowserTab, name: Str, password: Str) {
  tab.type("Email", "{name}@example.com")
  tab.type("Password", password)
  tab.click("Sign in")
}

test "signing in takes the right password, which its owner can change" with scenarios, test_tabs {
  play(() => {
    (_, tab) = (joined("ann"), open_tab("/"))
    sign_in_by_form(tab, "ann", "a-wrong-one")
    expect tab.is_visible("Those details don't match an account.")
    sign_in_by_form(tab, "ann", "a-password")
    tab.visit("/account")
    change_by_form(tab, "another-password", "Another-password")
    expect working("ann@example.com", ["a-password", "another-password"]) == ["a-password"]
    change_by_form(tab, "short", "short")
    expect tab.has_text(css("form"), "too short")
    change_by_form(tab, "another-password", "another-password")
    expect tab.is_visible("Your password has been changed.")
  })
}

test "nobody joins without the code that was mailed to their address" with scenarios {
  play(() => {
    since = checkpoint()
    _ = post_join("ann", none)
    code = if anyone_may_join { mailed_code("ann", since) } else { "" }
    refusal = if anyone_may_join { "That code is wrong" } else { "You need an invitation" }
    expect post_join("bo", code).contains(refusal)
    expect anonymous().send(Server.account.sign_in("bo@example.com", "a-password")) fails _
  })
}

fn change_by_form(tab: BrowserTab, new: Str, again: Str) {
  tab.type("Current password", "a-password")
  tab.type("New password", new)
  tab.type("Type the new password again", again)
  tab.click("Change password")
}

// Those of `passwords` that sign this account in.
fn working(login: Str, passwords: List<Text>) -> List<Text> {
  passwords.filter(it => anonymous().post_call(Server.account.sign_in(login, it)).status() == 200)
}

test "a slip in a new password doesn't lock out someone who joined by a card"
    with scenarios, test_tabs {
  play(() => {
    family = krakow()
    tab = family.rosa_joins().open_tab("/account")
    warning = "nobody can reset your password"
    expect tab.screen().contains(warning)
    expect not family.ida.open_tab("/account").screen().contains(warning)

    tried: List<Text> = ["a-password", "the-new-oen", "the-new-one"]
    change_by_form(tab, "the-new-oen", "the-new-one")
    expect tab.is_visible("The two passwords differ. Type them again.")
    expect working("rosa36", tried) == ["a-password"]

    change_by_form(tab, "the-new-one", "the-new-one")
    expect working("rosa36", tried) == ["the-new-one"]
  })
}

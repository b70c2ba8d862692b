// Scenes get their users from `joined`, `signed_in` and `join_by_form`, and from people.tests.
import test_tabs { BrowserTab, open_tab }
import server/scenarios {
  Checkpoint, Reply, TestClient, anonymous, as_user, becomes_true, checkpoint, last_as_reply, wait,
}
import ./main { play }
import ./people { invited }

// `Server.FILE.NAME(…)` makes the call that the page would. A client's `send` sends it and returns
// the result, or fails as it would on the page. `post_call` returns the whole reply.
pub fn joined(name: Str) -> TestClient {
  if not anyone_may_join { return invited(name).0 }
  (address, since) = ("{name}@example.com", checkpoint())
  _ = post_join(address, none, name: name)
  as_user(name).with_login(post_join(address, mailed_code(name, since), name: name))
}

fn post_join(address: Str, code: Text?, name: Str = "Ann") -> Reply {
  anonymous().post_call(Server.account.join(name, address, "a-password", code))
}

// Returns the code in the newest mail to them, which starts with that or with a link that ends in
// it.
pub fn mailed_code(name: Str, since: Checkpoint) -> Text {
  code_mailed_to("{name.lower_ascii()}@example.com", since)
}

pub fn code_mailed_to(address: Str, since: Checkpoint) -> Text {
  to_them: Text = "MAIL {address}"
  expect becomes_true(20s, () => not since.outgoing_calls(to_them).is_empty())
  line = copy last_as_reply(since.outgoing_calls(to_them)).body.lines()[0]
  Text(line.cut('#').1 else line)
}

// The settings in `play` add an admin, who is `signed_in("admin")`.
pub fn signed_in(name: Str) -> TestClient {
  signing_in = Server.account.sign_in("{name}@example.com", "a-password")
  as_user(name).with_login(anonymous().post_call(signing_in))
}

pub fn join_by_form(tab: BrowserTab, name: Str) {
  if not anyone_may_join {
    _ = invited(name)
    return sign_in_by_form(tab, name, "a-password")
  }

  tab.click("Create an account")
  tab.type("Email", "{name}@example.com")
  tab.type("Name", name)
  tab.type("Password", "a-password")
  since = checkpoint()
  tab.click("Join")
  tab.type("Code", mailed_code(name, since))
  tab.click("Join")
}

pub fn sign_in_by_form(tab: BrowserTab, name: Str, password: Str) {
  tab.type("Email", "{name}@example.com")
  tab.type("Password", password)
  tab.click("Sign in")
}

test "signing in takes the right password, which its owner can change" with scenarios, test_tabs {
  play(() => {
    (_, tab) = (joined("ann"), open_tab("/"))
    sign_in_by_form(tab, "ann", "a-wrong-one")
    expect tab.is_visible("Those details don't match an account.")
    sign_in_by_form(tab, "ann", "a-password")
    tab.visit("/account")
    tab.type("Current password", "a-password")
    tab.type("New password", "another-password")
    tab.click("Change password")
    expect tab.is_visible("Your password has been changed.")
  })
}

test "nobody joins without the code that was mailed to their address" with scenarios {
  play(() => {
    since = checkpoint()
    _ = post_join("ann@example.com", none)
    code = if anyone_may_join { mailed_code("ann", since) } else { "" }
    refusal = if anyone_may_join { "That code is wrong" } else { "You need an invitation" }
    expect post_join("bo@example.com", code).contains(refusal)
    expect anonymous().send(Server.account.sign_in("bo@example.com", "a-password")) fails _
  })
}

const plus_refusal = "An address with a plus sign can't create an account. Use your plain address, or ask the commission for an invitation."

test "an address with a plus sign can't join, whether or not the plain one has" with scenarios {
  play(() => {
    name = each("ann+2", "Ann+", "+ann", "ann+2+3")
    (address, since) = ("{name}@example.com", checkpoint())
    first = post_join(address, none)
    expect first.status() == 400 and first.text_at("message") == plus_refusal
    _ = joined("ann")
    for code in [none, some(mailed_code("ann", since))] {
      later = post_join(address, code)
      expect later.status() == 400 and later.body == first.body
    }

    wait(1m)
    expect since.outgoing_calls("MAIL").size == 1  // That's ann@example.com's code.
  })
}

test "the form refuses a plus sign, and lets her correct it" with scenarios, test_tabs {
  play(() => {
    (tab, since) = (open_tab("/"), checkpoint())
    tab.click("Create an account")
    tab.type("Email", "ann+2@example.com")
    tab.type("Name", "Ann")
    tab.type("Password", "a-password")
    tab.click("Join")
    wait(1m)
    expect since.outgoing_calls("MAIL").is_empty()
    expect tab.is_visible(plus_refusal) and not tab.is_visible("Code")
    tab.type("Email", "ann@example.com")
    tab.click("Join")
    expect tab.is_visible("We've emailed you a code.")
  })
}

const ascii_refusal = "An address with a character outside ASCII, such as an accented or full-width letter, can't create an account, since one mailbox can have several such spellings. Ask the commission for an invitation."

fn outside_ascii() -> Str {
  each("ann@münchen.example", "ann@ｅxample.com", "ａnn@example.com", "zoë@example.com")
}

test "an address outside ASCII can't join, whether or not its other spelling has" with scenarios {
  play(() => {
    (address, since) = (outside_ascii(), checkpoint())
    first = post_join(address, none)
    expect first.status() == 400 and first.text_at("message") == ascii_refusal
    for plain in ["ann@xn--mnchen-3ya.example", "ann@example.com"] {
      _ = post_join(plain, none)
      code = code_mailed_to(plain, since)
      for sent in [none, some(code)] { expect post_join(address, sent).body == first.body }
      expect post_join(plain, code).status() == 200
    }

    expect post_join(address, none).body == first.body
    wait(1m)
    expect since.outgoing_calls("MAIL").size == 2  // Those are the plain addresses' codes.
  })
}

test "an address with a plus sign too is refused for being outside ASCII" with scenarios {
  play(() => {
    reply = post_join("zoë+2@example.com", none)
    expect reply.status() == 400 and reply.text_at("message") == ascii_refusal
  })
}

test "the form refuses each address outside ASCII in the same words" with scenarios, test_tabs {
  play(() => {
    (tab, since) = (open_tab("/"), checkpoint())
    tab.click("Create an account")
    tab.type("Email", outside_ascii())
    tab.type("Name", "Ann")
    tab.type("Password", "a-password")
    tab.click("Join")
    wait(1m)
    expect since.outgoing_calls("MAIL").is_empty()
    expect tab.is_visible(ascii_refusal) and not tab.is_visible("Code")

    // A phone's keyboard adds a space after a suggestion.
    tab.type("Email", "ann@example.com ")
    tab.click("Join")
    tab.type("Code", mailed_code("ann", since))
    tab.click("Join")
    expect tab.is_visible("Nothing to draw yet")
  })
}

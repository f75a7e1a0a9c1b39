// The people in a scene. Every helper takes a name as it's shown, such as "Bo", whose address is
// bo@example.com. For someone who has another address, pass that.
//
// `Server.FILE.NAME(…)` makes the call that the page would. A client's `send` sends it and returns
// the result, or fails as it would on the page. `post_call` returns the whole reply.
import smtp
import test_tabs { BrowserTab }
import server/scenarios {
  Checkpoint, Reply, TestClient, anonymous, as_user, becomes_true, checkpoint, last_as_reply,
}
import ../../share/joining { anyone_may_join }
import ../account
import ../people
import ../reset
import ../roles { Role }

pub fn address_of(name: Str) -> Text {
  if name.has('@') { name } else { "{name.lower_ascii()}@example.com" }
}

// ## Getting an account

pub fn joined(name: Str) -> TestClient {
  if not anyone_may_join { return invited(name).0 }
  joined_as(name, address_of(name), client_name: name)
}

// People choose their own names, so two may have the same one.
pub fn joined_as(name: Str, address: Str, client_name: Str? = none) -> TestClient {
  since = checkpoint()
  _ = post_join(name, address, none)
  reply = post_join(name, address, mailed_code(address, since))
  as_user(client_name else address).with_login(reply)
}

pub fn post_join(name: Str, address: Str, code: Text?) -> Reply {
  anonymous().post_call(Server.account.join(name, address, "a-password", code))
}

// Returns someone whom the admin has invited, and their account's id.
pub fn invited(name: Str, role: Role = :member) -> (TestClient, Text) {
  (admin, since) = (signed_in("Admin"), checkpoint())
  admin.send(Server.people.invite(name, address_of(name), role))
  anonymous().send(Server.reset.set_password(mailed_code(name, since), "a-password"))
  (signed_in(name), id_of(name))
}

// Returns the code in the newest mail to them, which starts with that or with a link that ends in
// it.
pub fn mailed_code(name: Str, since: Checkpoint) -> Text {
  parsed = smtp.Address.parse_international(address_of(name)) else panic("that can't be mailed")
  to_them: Text = "MAIL {parsed.with_ascii_domain().as_str().lower_ascii()}"
  expect becomes_true(20s, () => not since.outgoing_calls(to_them).is_empty())
  line = copy last_as_reply(since.outgoing_calls(to_them)).body.lines()[0]
  Text(line.cut('#').1 else line)
}

// The settings in `play` add an admin, who is `signed_in("Admin")`.
pub fn signed_in(name: Str) -> TestClient {
  signing_in = Server.account.sign_in(address_of(name), "a-password")
  as_user(name).with_login(anonymous().post_call(signing_in))
}

pub fn join_by_form(tab: BrowserTab, name: Str) {
  if not anyone_may_join {
    _ = invited(name)
    return sign_in_by_form(tab, name, "a-password")
  }

  tab.click("Create an account")
  tab.type("Email", address_of(name))
  tab.type("Name", name)
  tab.type("Password", "a-password")
  since = checkpoint()
  tab.click("Join")
  tab.type("Code", mailed_code(name, since))
  tab.click("Join")
}

pub fn sign_in_by_form(tab: BrowserTab, name: Str, password: Str) {
  tab.type("Email", address_of(name))
  tab.type("Password", password)
  tab.click("Sign in")
}

// ## What the admin does

pub fn id_of(name: Str) -> Text {
  everyone = signed_in("Admin").send(Server.people.list())
  (everyone.first_where(it => it.email == address_of(name)) else panic("they have no account")).id
}

pub fn set_disabled(name: Str, is_disabled: Bool) {
  signed_in("Admin").send(Server.people.set_disabled(id_of(name), is_disabled))
}

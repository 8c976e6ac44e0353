// What the scenes of many features use. cast.tests has the people whom most of them start with.
import test_tabs { BrowserTab, css }
import server/scenarios {
  Checkpoint, TestClient, anonymous, as_user, becomes_true, checkpoint, last_as_reply, wait,
}
import ./account
import ./people
import ./reset
import ./roles { Role }

// ## Accounts

// The settings in `play` add a coordinator, who is `signed_in("admin")`.
pub fn signed_in(name: Str) -> TestClient {
  signing_in = Server.account.sign_in("{name}@example.com", "a-password")
  as_user(name).with_login(anonymous().post_call(signing_in))
}

pub fn sign_in_by_form(tab: BrowserTab, name: Str, password: Str) {
  tab.type("Email", "{name}@example.com")
  tab.type("Password", password)
  tab.click("Sign in")
}

// The sign-in screen says this.
pub const limit_notice = "You'll be signed out after 30 minutes without using Go-Between."

pub fn is_signed_out(person: TestClient) -> Bool {
  person.post_call(Server.account.me()).status() == 401
}

// Returns someone whom the coordinator has invited, and their account's id.
pub fn invited(name: Str, role: Role = :resident) -> (TestClient, Text) {
  (admin, since) = (signed_in("admin"), checkpoint())
  admin.send(Server.people.invite(name, "{name}@example.com", role))
  anonymous().send(Server.reset.set_password(mailed_code(name, since), "a-password"))
  (signed_in(name), id_of(admin, name))
}

pub fn id_of(staff: TestClient, name: Str) -> Text {
  everyone = staff.send(Server.people.list())
  copy (everyone.first_where(it => it.email == "{name}@example.com") else panic("not listed")).id
}

// ## Mail

// Returns the code in the newest mail to them, which starts with that or with a link that ends in
// it.
pub fn mailed_code(name: Str, since: Checkpoint) -> Text {
  to_them: Text = "MAIL {name.lower_ascii()}@example.com"
  expect becomes_true(20s, () => not since.outgoing_calls(to_them).is_empty())
  line = copy last_as_reply(since.outgoing_calls(to_them)).body.lines()[0]
  Text(line.cut('#').1 else line)
}

// Lets the nudges go out, and returns the name that each went to.
pub fn nudged(since: Checkpoint) -> List<Text> {
  wait(10m)
  ["admin", "ann", "bo", "mia"].flat_map(
    name => since.outgoing_calls("MAIL {name}@example.com").map(_ => Text(name))
  )
}

// ## Screens

// What the cards on this person's first screen say is waiting.
pub fn to_do(person: TestClient) -> List<Text> {
  tab = person.open_tab("/")
  badges = tab.texts(css(".to-do .badge"))
  tab.close()  // An open page would make a wait of days slow.
  badges
}

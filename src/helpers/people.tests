// The people in a scene, with their accounts and their households.
import calls { Edit }
import server/scenarios {
  Checkpoint, Reply, TestClient, anonymous, as_user, becomes_true, checkpoint, last_as_reply,
}
import ../account { UserName }
import ../households { Settings }
import ../housemates
import ../invitations

// `Server.FILE.NAME(…)` makes the call that the page would. A client's `send` sends it and returns
// the result, or fails as it would on the page. `post_call` returns the whole reply.
pub fn joined(name: Str) -> TestClient { joined_as(name, mailbox: name) }

// Two people with the same name need different addresses.
pub fn joined_as(name: Str, mailbox: Str) -> TestClient {
  since = checkpoint()
  _ = post_join(name, mailbox, none)
  as_user(mailbox).with_login(post_join(name, mailbox, mailed_code(mailbox, since)))
}

pub fn post_join(name: Str, mailbox: Str, code: Text?) -> Reply {
  anonymous().post_call(Server.account.join(name, "{mailbox}@example.com", "a-password", code))
}

// Returns the code in the newest mail to them, which starts with that or with a link that ends in
// it.
pub fn mailed_code(name: Str, since: Checkpoint) -> Text {
  to_them: Text = "MAIL {name.lower_ascii()}@example.com"
  expect becomes_true(20s, () => not since.outgoing_calls(to_them).is_empty())
  line = copy last_as_reply(since.outgoing_calls(to_them)).body.lines()[0]
  Text(line.cut('#').1 else line)
}

pub fn rename_to(client: TestClient, name: UserName) {
  _ = client.send(Server.account.rename(Edit.of(client.send(Server.account.my_name()), name)))
}

// A batch outlasts a session, so this returns Ann once she has signed in again.
pub fn ann_after(day_count: Int) -> TestClient {
  scenarios.move_clock(24h * day_count)
  signing_in = Server.account.sign_in("Ann@example.com", "a-password")
  as_user("Ann").with_login(anonymous().post_call(signing_in))
}

// ## Households

// Returns someone who has just set up a household.
pub fn founder(name: Str, zone: Str = "UTC") -> TestClient {
  client = joined(name)
  client.send(Server.households.set_up("{name}'s house", zone: zone))
  client
}

// Returns someone who has just joined this organizer's household.
pub fn new_housemate(host: TestClient, name: Str) -> TestClient {
  client = joined(name)
  client.send(Server.invitations.accept(host.send(Server.invitations.code())))
  client
}

// Returns Ann, who is the organizer, and her housemates Bo and Cy.
pub fn three_housemates() -> (TestClient, TestClient, TestClient) {
  ann = founder("Ann")
  (copy ann, new_housemate(ann, "Bo"), new_housemate(ann, "Cy"))
}

// The id that their page would send now.
pub fn home_of(client: TestClient) -> Text { client.send(Server.households.mine())?.id else "" }

pub fn id_of(client: TestClient) -> Text {
  client.send(Server.housemates.list()).first_where(person => person.is_me)?.id
    else panic("not listed")
}

pub fn names_at_home(client: TestClient) -> List<Text> {
  client.send(Server.housemates.list()).map(person => person.name)
}

pub fn set_zone(client: TestClient, zone: Str) {
  was = client.send(Server.households.mine())?.settings else Settings { name: "Nowhere", zone }
  _ = client.send(Server.households.change(home_of(client), Edit.of(was, Settings { ..was, zone })))
}

// The people in a scene, and which shearer each signs in as.
//
// `Server.FILE.NAME(…)` makes the call that the page would. A client's `send` sends it and returns
// the result, or fails as it would on the page. `post_call` returns the whole reply.
import calls { Seen }
import server/scenarios {
  Checkpoint, Reply, TestClient, anonymous, as_user, becomes_true, checkpoint, last_as_reply,
}
import ../../share/joining { anyone_may_join }
import ../account
import ../people
import ../reset
import ../roles { Role }
import ../sign_ins

// The settings in `play` add her account.
pub fn contractor() -> TestClient { signed_in("jo") }

pub fn signed_in(name: Str) -> TestClient {
  signing_in = Server.account.sign_in("{name}@example.com", "a-password")
  as_user(name).with_login(anonymous().post_call(signing_in))
}

pub fn joined(name: Str) -> TestClient {
  if not anyone_may_join { return invited(name).0 }
  since = checkpoint()
  _ = post_join(name, none)
  as_user(name).with_login(post_join(name, mailed_code(name, since)))
}

pub fn post_join(name: Str, code: Text?) -> Reply {
  anonymous().post_call(Server.account.join(name, "{name}@example.com", "a-password", code))
}

// Returns someone whom the contractor has invited, and their account's id.
pub fn invited(name: Str, role: Role = :shearer) -> (TestClient, Text) {
  (jo, since) = (contractor(), checkpoint())
  jo.send(Server.people.invite(name, "{name}@example.com", role))
  anonymous().send(Server.reset.set_password(mailed_code(name, since), "a-password"))
  (signed_in(name), id_of(jo, name))
}

// Returns the code in the newest mail to them, which starts with that or with a link that ends in
// it.
pub fn mailed_code(name: Str, since: Checkpoint) -> Text {
  to_them: Text = "MAIL {name.lower_ascii()}@example.com"
  expect becomes_true(20s, () => not since.outgoing_calls(to_them).is_empty())
  line = copy last_as_reply(since.outgoing_calls(to_them)).body.lines()[0]
  Text(line.cut('#').1 else line)
}

pub fn id_of(staff: TestClient, name: Str) -> Text {
  everyone = staff.send(Server.people.list())
  copy (everyone.first_where(it => it.email.raw == "{name}@example.com")
    else panic("not listed")).id
}

// Has someone join, and lets them in as this shearer.
pub fn let_in_as(name: Str, shearer_id: Str) -> TestClient {
  (newcomer, jo) = (joined(name), contractor())
  jo.send(Server.sign_ins.let_in(id_of(jo, name), shearer_id))
  newcomer
}

// Shuts someone out, as whichever shearer they sign in as.
pub fn turn_out(jo: TestClient, name: Str) {
  id = id_of(jo, name)
  shearer_id = jo.send(Server.sign_ins.list()).first_where(it => it.account_id == id)?.shearer_id
  jo.send(Server.sign_ins.shut_out(id, Seen.of(shearer_id)))
}

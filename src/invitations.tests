// What becomes of a contractor's invitations once they're disabled or made a shearer.
import calls
import test_tabs { css }
import server/scenarios { TestClient, anonymous, checkpoint, kill, start, wait }
import ./account { contractor, mailed_code, signed_in }
import ./gang { hire }
import ./main { play }
import ./people { id_of, invited }
import ./reset
import ./roles { Role }
import ./sign_ins { let_in_as }

with scenarios

type Removal = disabling | demoting

fn remove(jo: TestClient, id: Text, removal: Removal) {
  match removal {
    :disabling => jo.send(Server.people.set_disabled(id, true))
    :demoting => jo.send(Server.people.set_role(id, :shearer))
  }
}

fn restore(jo: TestClient, id: Text, removal: Removal) {
  match removal {
    :disabling => jo.send(Server.people.set_disabled(id, false))
    :demoting => jo.send(Server.people.set_role(id, :contractor))
  }
}

// Returns the code in the link that's mailed to them.
fn invite(sender: TestClient, name: Str, role: Role = :shearer) -> Text {
  since = checkpoint()
  sender.send(Server.people.invite(name, "{name}@example.com", role))
  mailed_code(name, since)
}

// Returns whether the link worked.
fn accept(code: Text) -> Bool {
  anonymous().send(Server.reset.set_password(code, "a-password")) catch refusal {
    expect refusal.code == "bad-link"
    return false
  }

  true
}

fn is_sent_a_new_link(name: Str) -> Bool {
  wait(11m)  // Nobody is mailed twice in ten minutes.
  since = checkpoint()
  anonymous().send(Server.reset.send_link("{name}@example.com"))
  wait(1m)
  not since.outgoing_calls("MAIL {name}@example.com").is_empty()
}

fn listed(jo: TestClient) -> List<Text> {
  jo.send(Server.people.list()).map(person => Text(person.email.cut('@').0))
}

test "a contractor's invitations end for good when he's disabled or demoted" with test_tabs {
  removal = each(Removal.all)
  play(() => {
    (jo, (bo, bo_id)) = (contractor(), invited("bo", :contractor))
    (cys, dis, eds) = (invite(bo, "cy", :contractor), invite(bo, "di"), invite(jo, "ed"))
    kill()
    start([])
    office = jo.open_tab("/people")
    office.click(match removal {
      :disabling => "Disable bo@example.com"
      :demoting => "Make bo@example.com shearer"
    })

    expect not accept(cys) and not accept(dis)
    expect office.count(css("main li")) == 3 and listed(jo) == ["jo", "bo", "ed"]
    expect not is_sent_a_new_link("cy") and not is_sent_a_new_link("di")
    expect is_sent_a_new_link("jo") and accept(eds)

    restore(jo, bo_id, removal)
    expect not accept(cys) and not accept(dis)
    expect accept(invite(jo, "di"))
  })
}

test "an invitation that's been accepted stays, and so does one that Jo has sent again" {
  removal = each(Removal.all)
  play(() => {
    (jo, (bo, bo_id)) = (contractor(), invited("bo", :contractor))
    expect accept(invite(bo, "cy"))
    _ = invite(bo, "di")
    dis = invite(jo, "di")
    remove(jo, bo_id, removal)
    expect signed_in("cy").send(Server.account.me()).name == "cy"
    expect accept(dis)
  })
}

test "an invitation that ends frees the shearer that it was for" {
  play(() => {
    (jo, (bo, bo_id), mere) = (contractor(), invited("bo", :contractor), hire("Mere"))
    _ = invite(bo, "cy")
    bo.send(Server.sign_ins.let_in(id_of(bo, "cy"), mere))
    remove(jo, bo_id, :disabling)
    expect let_in_as("cy", mere).send(Server.account.me()).name == "Mere"
  })
}

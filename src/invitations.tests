// What becomes of a contractor's invitations once they're disabled or made a shearer.
import tasks
import test_tabs { css }
import server/scenarios { TestClient, anonymous, checkpoint, kill, start, wait }
import ./account
import ./helpers/accounts { contractor, id_of, invited, let_in_as, mailed_code, signed_in }
import ./helpers/requests { hire }
import ./main { play }
import ./people
import ./reset
import ./roles { Role }
import ./sign_ins

with scenarios

type Removal = disabling | demoting

fn remove(jo: TestClient, id: Text, removal: Removal) {
  match removal {
    :disabling => jo.send(Server.people.set_disabled(id, true))
    :demoting => jo.send(Server.people.set_role(id, :shearer))
  }
}

fn restore(jo: TestClient, id: Text, removal: Removal) {
  match removal {
    :disabling => jo.send(Server.people.set_disabled(id, false))
    :demoting => jo.send(Server.people.set_role(id, :contractor))
  }
}

// Returns the code in the link that's mailed to them.
fn invite(sender: TestClient, name: Str, role: Role = :shearer) -> Text {
  since = checkpoint()
  sender.send(Server.people.invite(name, "{name}@example.com", role))
  mailed_code(name, since)
}

// Returns whether the link worked.
fn accept(code: Text) -> Bool {
  anonymous().send(Server.reset.set_password(code, "a-password")) catch refusal {
    expect refusal.code == "bad-link"
    return false
  }

  true
}

fn is_sent_a_new_link(name: Str) -> Bool {
  wait(11m)  // Nobody is mailed twice in ten minutes.
  since = checkpoint()
  anonymous().send(Server.reset.send_link("{name}@example.com"))
  wait(1m)
  not since.outgoing_calls("MAIL {name}@example.com").is_empty()
}

fn listed(jo: TestClient) -> List<Text> {
  jo.send(Server.people.list()).map(person => Text(person.email.raw.cut('@').0))
}

test "a contractor's invitations end for good when he's disabled or demoted" with test_tabs {
  removal = each(Removal.all)
  play(() => {
    (jo, (bo, bo_id)) = (contractor(), invited("bo", :contractor))
    (cys, dis, eds) = (invite(bo, "cy", :contractor), invite(bo, "di"), invite(jo, "ed"))
    kill()
    start([])
    office = jo.open_tab("/people")
    office.click(match removal {
      :disabling => "Disable bo@example.com"
      :demoting => "Make bo@example.com shearer"
    })

    expect not accept(cys) and not accept(dis)
    expect office.count(css("main li")) == 3 and listed(jo) == ["jo", "bo", "ed"]
    office.close()
    expect not is_sent_a_new_link("cy") and not is_sent_a_new_link("di")
    expect is_sent_a_new_link("jo") and accept(eds)

    restore(jo, bo_id, removal)
    expect not accept(cys) and not accept(dis)
    expect accept(invite(jo, "di"))
  })
}

test "an invitation that's been accepted stays, and so does one that Jo has sent again" {
  removal = each(Removal.all)
  play(() => {
    (jo, (bo, bo_id)) = (contractor(), invited("bo", :contractor))
    expect accept(invite(bo, "cy"))
    _ = invite(bo, "di")
    dis = invite(jo, "di")
    remove(jo, bo_id, removal)
    expect signed_in("cy").send(Server.account.me()).name.raw == "cy"
    expect accept(dis)
  })
}

test "an invitation that ends frees the shearer that it was for" {
  play(() => {
    (jo, (bo, bo_id), mere) = (contractor(), invited("bo", :contractor), hire("Mere"))
    _ = invite(bo, "cy")
    bo.send(Server.sign_ins.let_in(id_of(bo, "cy"), mere))
    remove(jo, bo_id, :disabling)
    expect let_in_as("cy", mere).send(Server.account.me()).name.raw == "Mere"
  })
}

test "an invitation that's sent just as its sender is removed doesn't outlast that" {
  (removal, head_start) = (each(Removal.all), each(-20ms, -1ms, 0ms, 1ms, 20ms))
  play(() => {
    (jo, (bo, bo_id)) = (contractor(), invited("bo", :contractor))
    tasks.map_index(2, turn => {
      if turn == 0 {
        wait(max(0ms, -head_start))
        _ = bo.post_call(Server.people.invite("cy", "cy@example.com", :contractor))
      } else {
        wait(max(0ms, head_start))
        remove(jo, bo_id, removal)
      }
    })

    expect listed(jo) == ["jo", "bo"]
  })
}

// ## Generated stories
// These are played on the server, and on a list of accounts that's kept by hand from NOTES.md. Jo
// is always a contractor. Whoever else an event names acts for her if they're one too.

const cast: [Str] = ["bo", "cy", "di", "ed"]

type Someone = Int where 0 <= it <= 3

type Event =
  | invite(by: Someone, Someone, Role)
  | accept(Someone)
  | remove(by: Someone, Someone, Removal)
  | restore(Someone, Removal)
  | delete(Someone)
  | crash

type Story = List<Event> where it.size <= 12

// `sender` is who last invited them, until they accept.
data Account { role: Role, sender: Text?, is_disabled: Bool = false }

data Roll {
  accounts: Map<Text, Account> = Map(),
  links: Map<Text, Text> = Map(),  // the last that each person was sent
}

fn Roll.acting_for_jo(self, name: Str) -> Text {
  if @accounts.get(name) == Account { role: :contractor, sender: none } { name } else { "jo" }
}

fn take_place(edit roll: Roll, jo: TestClient, event: Event) {
  match event {
    :invite(by, whom, role) => {
      (sender, name) = (roll.acting_for_jo(cast[by]), cast[whom])
      if roll.accounts.get(name) is some(it) and (it.sender is none or it.is_disabled) { return }
      roll.links[name] = invite(signed_in(sender), name, role)
      roll.accounts[name] = Account { role, sender }
    }
    :accept(whom) => {
      name = cast[whom]
      is_accepted = accept(roll.links.get(name) else return)
      expect is_accepted == (roll.accounts.get(name)?.sender is not none)
      if edit roll.accounts.get(name) is some(it) { it.sender = none }
    }
    :remove(by, whom, removal) => {
      (remover, name) = (roll.acting_for_jo(cast[by]), cast[whom])
      if remover == name { return }
      edit it = roll.accounts.get(name) else return
      remove(signed_in(remover), id_of(jo, name), removal)
      if removal is :demoting {
        it.role = :shearer
      } else {
        it.is_disabled = true
        _ = roll.links.swap_remove(name)  // Disabling someone ends the link that they were sent.
      }

      roll.accounts.retain((_, other) => other.sender != name)
    }
    :restore(whom, removal) => {
      edit it = roll.accounts.get(cast[whom]) else return
      restore(jo, id_of(jo, cast[whom]), removal)
      if removal is :demoting { it.role = :contractor } else { it.is_disabled = false }
    }
    :delete(whom) => if roll.accounts.get(cast[whom])?.sender is not none {
      jo.send(Server.people.withdraw(id_of(jo, cast[whom])))
      _ = roll.accounts.swap_remove(cast[whom])
    }
    :crash => {
      kill()
      start([])
    }
  }
}

fn compare(roll: Roll, jo: TestClient) {
  everyone = jo.send(Server.people.list())
  for name in cast {
    found = everyone.first_where(it => it.email.raw == "{name}@example.com")
    expect found.map(it => (it.role, it.is_invited, it.is_disabled))
      == roll.accounts.get(name).map(it => (it.role, it.sender is not none, it.is_disabled))
  }
}

test "a link works just while its sender has stayed a contractor" (story: Story, removal: Removal) {
  set_time_limit(5m)

  // Bo and Cy are contractors, and have each sent an invitation.
  opening: List<Event> = [
    :invite(0, 0, :contractor), :accept(0), :invite(0, 1, :contractor), :accept(1),
    :invite(0, 2, :contractor), :invite(1, 3, :shearer),
  ]

  // Whatever has happened, Bo then goes and comes back, and the links are tried.
  ending: List<Event> = [:remove(1, 0, removal), :restore(0, removal), :accept(2), :accept(3)]
  play(() => {
    jo = contractor()
    var roll = Roll {}
    for event in opening + story + ending {
      take_place(edit roll, jo, event)
      compare(roll, jo)
    }
  })
}

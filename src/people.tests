import test_tabs
import server/scenarios { anonymous, checkpoint }
import ./helpers/accounts { contractor, id_of, invited, mailed_code, signed_in }
import ./main { play }
import ./people
import ./reset

test "the contractor invites another, demotes them, and disables them" with scenarios, test_tabs {
  play(() => {
    (office, since) = (contractor().open_tab("/gang"), checkpoint())
    office.click("Accounts")
    office.type("Their name", "ann")
    office.type("Their email", "ann@example.com")
    office.type("Their role", "contractor")
    office.click("Invite")
    anonymous().send(Server.reset.set_password(mailed_code("ann", since), "a-password"))

    ann = signed_in("ann")
    expect ann.send(Server.people.list()).size == 2
    office.click("Make ann@example.com shearer")
    expect ann.send(Server.people.list()) fails e and e.kind is :forbidden
    office.click("Disable ann@example.com")
    expect ann.send(Server.people.list()) fails e and e.kind is :signed_out
  })
}

test "a shearer can't invite anyone, give a role or disable an account" with scenarios {
  play(() => {
    ((ann, ann_id), (_, bo_id)) = (invited("ann"), invited("bo"))
    inviting = Server.people.invite("cy", "cy@example.com", :shearer)
    expect ann.send(inviting) fails e and e.kind is :forbidden
    expect ann.send(Server.people.set_role(ann_id, :contractor)) fails e and e.kind is :forbidden
    expect ann.send(Server.people.set_disabled(bo_id, true)) fails e and e.kind is :forbidden
  })
}

test "a contractor can disable another, even the first, but not themselves" with scenarios {
  play(() => {
    ((ann, ann_id), first) = (invited("ann", :contractor), contractor())
    ann.send(Server.people.set_disabled(id_of(ann, "jo"), true))
    expect first.send(Server.people.list()) fails e and e.kind is :signed_out
    expect ann.send(Server.people.set_disabled(ann_id, true)) fails e and e.kind is :forbidden
  })
}

test "making someone a contractor is asked about first" with scenarios, test_tabs {
  play(() => {
    ((ann, _), office) = (invited("ann"), contractor().open_tab("/people"))
    office.click("Make ann@example.com contractor")
    expect ann.send(Server.people.list()) fails e and e.kind is :forbidden
    office.click("Promote")
    expect ann.send(Server.people.list()).size == 2
  })
}

import test_tabs { css }
import server/scenarios { becomes_true }
import ./helpers/accounts { contractor, id_of, invited, joined, let_in_as }
import ./helpers/requests { hire }
import ./main { play }
import ./people

with scenarios

test "a newcomer waits until the contractor says who they are" with test_tabs {
  play(() => {
    (jo, phone) = (contractor(), joined("mere").open_tab("/"))
    _ = hire("Mere Walker")
    expect phone.is_visible("Waiting to be let in")

    office = jo.open_tab("/gang")
    office.type("Who is mere@example.com?", "Mere Walker")
    office.click("Let mere@example.com in")
    expect becomes_true(15s, () => phone.has_text(css("header"), "Mere Walker"))
    expect not phone.is_visible("Waiting to be let in")

    office.click("Shut out mere@example.com")
    office.click("Shut out")
    expect becomes_true(15s, () => phone.is_visible("Waiting to be let in"))
  })
}

test "one account is one shearer, and one shearer is one account" {
  play(() => {
    jo = contractor()
    (mere, tom) = (hire("Mere"), hire("Tom"))
    _ = (let_in_as("mere", mere), joined("mal"))
    expect jo.send(Server.sign_ins.let_in(id_of(jo, "mal"), mere)) fails e
      and e.message == "Someone already signs in as Mere."
    expect jo.send(Server.sign_ins.let_in(id_of(jo, "mere"), tom)) fails e
      and e.message == "They've already been let in."
  })
}

test "nobody can let themselves in as a shearer, not even the contractor" {
  play(() => {
    (jo, (mal, mal_id)) = (contractor(), invited("mal"))
    mere = hire("Mere")
    expect mal.send(Server.sign_ins.let_in(mal_id, mere)) fails e and e.kind is :forbidden
    expect jo.send(Server.sign_ins.let_in(id_of(jo, "jo"), mere)) fails e and e.kind is :forbidden
  })
}

test "withdrawing an invitation frees the shearer that it was for" {
  play(() => {
    jo = contractor()
    mere = hire("Mere")
    jo.send(Server.people.invite("Mere", "typo@example.com", :shearer))
    jo.send(Server.sign_ins.let_in(id_of(jo, "typo"), mere))
    jo.send(Server.people.withdraw(id_of(jo, "typo")))
    expect let_in_as("mere", mere).send(Server.account.me()).name.raw == "Mere"
  })
}

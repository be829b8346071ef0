import calls { Seen }
import tasks
import test_tabs { BrowserTab, css }
import server/scenarios { TestClient, anonymous, as_user, kill, start, wait }
import ./account
import ./days
import ./helpers/accounts { id_of, joined, let_in_as, turn_out }
import ./helpers/fixture { after_first_run, anas_stand, meres_stand, monday, toms_stand }
import ./helpers/requests { answer, counts_of, hire, run_as_seen, tally_of }
import ./helpers/screens { answer_by_form }
import ./main { play }
import ./people
import ./sign_ins

with scenarios

test "nobody can answer out of turn, or for someone else" {
  play(() => {
    shed = monday()
    id = shed.ask(shed.mere, toms_stand, 4)
    expect answer(shed.jo, id, :approve) fails e and e.message.contains("workmate has to agree")
    for person in [shed.mere, shed.ana, shed.jo] {
      expect answer(person, id, :agree) fails e and e.kind is :forbidden
      expect answer(person, id, :refuse) fails e and e.kind is :forbidden
    }

    answer(shed.tom, id, :agree)
    for person in [shed.mere, shed.tom, shed.ana] {
      expect answer(person, id, :approve) fails e and e.kind is :forbidden
      expect answer(person, id, :turn_down) fails e and e.kind is :forbidden
    }

    expect answer(shed.tom, id, :withdraw) fails e and e.kind is :forbidden
    expect answer(shed.tom, id, :refuse) fails e and e.message.contains("now with the contractor")
  })
}

test "a claim needs a stand, a workmate and a run that's been written up" {
  play(() => {
    shed = monday()
    expect shed.ask(shed.tom, toms_stand, 1) fails e and e.message.contains("already on your count")
    expect shed.ask(shed.tom, 7, 1) fails e and e.message == "They weren't on a stand in that run."
    expect shed.tom.send(
      Server.claims.make(shed.day, 3, Seen.of(none), meres_stand, 1, "Mine")
    ) fails e and e.message == "Run 3 hasn't been written up."

    late_id = hire("Wiri")
    late = let_in_as("wiri", late_id)
    for person in [shed.jo, late] {
      expect shed.ask(person, toms_stand, 1) fails e and e.message.contains("had a stand that day")
    }

    shed.jo.send(Server.days.add_stand(shed.day, late_id))
    expect shed.ask(late, toms_stand, 1) fails e and e.message.contains("You weren't on a stand")
  })
}

test "a stranger can neither claim nor answer" {
  play(() => {
    (shed, mal) = (monday(), joined("mal"))
    id = shed.ask(shed.mere, toms_stand, 4)
    expect shed.ask(mal, toms_stand, 1) fails e and e.kind is :forbidden
    expect answer(mal, id, :agree) fails e and e.kind is :forbidden
    expect answer(anonymous(), id, :agree) fails e and e.kind is :signed_out
  })
}

test "the contractor can strike out a claim only once it's been ignored for 48 hours" {
  play(() => {
    shed = monday()
    id = shed.ask(shed.mere, toms_stand, 4)
    wait(47h)
    expect answer(shed.jo, id, :strike_out) fails e and e.message.contains("48 hours")
    wait(1h)
    answer(shed.jo, id, :strike_out)
    expect answer(shed.tom, id, :agree) fails e and e.message == "This claim has been struck out."
  })
}

// ## Races and crashes

test "sheep move once both have approved, and stay moved after a restart" {
  play(() => {
    shed = monday()
    id = shed.ask(shed.mere, toms_stand, 4)
    answer(shed.tom, id, :agree)
    expect counts_of(shed.ana, shed.day, 1) == [40, 52, 31]
    answer(shed.jo, id, :approve)
    kill()
    start([])
    expect counts_of(shed.ana, shed.day, 1) == [44, 48, 31]
    expect answer(shed.jo, id, :approve) fails e and e.message.contains("already been approved")
  })
}

test "an approval moves the sheep once, even if the server crashes or its disk fails" {
  play(() => {
    shed = monday()
    id = shed.ask(shed.mere, toms_stand, 4)
    answer(shed.tom, id, :agree)
    same_call = shed.jo.with_header("idempotency-key", "final-word")
    _ = simulate(() => same_call.post_call(Server.claims.answer(id, :approve, "")))
    answer(same_call, id, :approve)
    expect counts_of(shed.ana, shed.day, 1) == [44, 48, 31]
  })
}

test "of two shearers who race for the same sheep, only one gets to claim them" {
  play(() => {
    shed = monday()
    (rivals, seen) = ([shed.mere, shed.tom], run_as_seen(shed.mere, shed.day, 1))
    asking = Server.claims.make(shed.day, 1, seen, anas_stand, 20, "Mine")
    replies = tasks.map_index(2, i => rivals[i].post_call(asking))
    expect replies.count(reply => reply.status() == 200) == 1
    expect replies.count(reply => reply.contains("only 11 that nobody is claiming")) == 1
  })
}

test "if an approval races a withdrawal, one wins and the tally follows it" {
  play(() => {
    simulate(only: [], () => {
      shed = monday()
      id = shed.ask(shed.mere, toms_stand, 4)
      answer(shed.tom, id, :agree)
      people = [shed.jo, shed.mere]
      racing = [Server.claims.answer(id, :approve, ""), Server.claims.answer(id, :withdraw, "")]
      won = tasks.map_index(2, i => people[i].post_call(racing[i]).status() < 300)
      expect won[0] != won[1]
      expect counts_of(shed.ana, shed.day, 1) == if won[0] { [44, 48, 31] } else { [40, 52, 31] }
    })
  })
}

test "if an approval races shutting out the account that agreed, sheep move only if it won" {
  play(() => {
    simulate(only: [], () => {
      shed = monday()
      id = shed.ask(shed.mere, toms_stand, 4)
      answer(shed.tom, id, :agree)
      as_tom = Seen.of(some(copy shed.shearer_ids[toms_stand]))
      racing = [
        Server.claims.answer(id, :approve, ""),
        Server.sign_ins.shut_out(id_of(shed.jo, "tom"), as_tom),
      ]
      done = tasks.map_index(2, i => shed.jo.post_call(racing[i]).status() < 300)
      expect done[1]
        and counts_of(shed.ana, shed.day, 1) == if done[0] { [44, 48, 31] } else { [40, 52, 31] }
      expect tally_of(shed.jo, shed.day).claims[0].has_lapsed != done[0]
    })
  })
}

// ## When an account stops being a shearer's

// Makes a shearer's account a contractor's, and shuts it out as a shearer.
fn promote(jo: TestClient, name: Str) {
  jo.send(Server.people.set_role(id_of(jo, name), :contractor))
  turn_out(jo, name)
}

test "a shearer who becomes a contractor can decide others' claims, but not their own" {
  play(() => {
    shed = monday()
    (own, others) = (shed.ask(shed.mere, toms_stand, 2), shed.ask(shed.ana, toms_stand, 5))
    for id in [own, others] { answer(shed.tom, id, :agree) }
    promote(shed.jo, "mere")
    promote(shed.jo, "tom")
    for person in [shed.mere, shed.tom] {
      expect answer(person, own, :approve) fails e and e.message.contains("part of this claim")
      expect answer(person, own, :turn_down) fails e and e.message.contains("part of this claim")
    }

    // Tom's agreements only count while he signs in as Tom.
    expect tally_of(shed.mere, shed.day).claims.map(it => it.moves.size) == [0, 1]
    shed.jo.send(Server.sign_ins.let_in(id_of(shed.jo, "tom"), shed.shearer_ids[toms_stand]))
    expect tally_of(shed.mere, shed.day).claims.map(it => it.moves.size) == [0, 2]
    answer(shed.mere, others, :approve)
    answer(shed.jo, own, :approve)
    expect tally_of(shed.jo, shed.day).totals == [86, 90, 66]
  })
}

test "a shearer who has become a contractor can't strike out a later claim on their count" {
  play(() => {
    shed = monday()
    promote(shed.jo, "tom")
    id = shed.ask(shed.mere, toms_stand, 2)
    wait(48h)
    expect answer(shed.tom, id, :strike_out) fails e and e.message.contains("part of this claim")
    answer(shed.jo, id, :strike_out)
  })
}

test "an account that's let in as the workmate can't agree to its own claim" with test_tabs {
  play(() => {
    shed = monday()
    (jo, id) = (shed.jo, shed.ask(shed.mere, toms_stand, 2))
    for name in ["mere", "tom"] { turn_out(jo, name) }
    jo.send(Server.sign_ins.let_in(id_of(jo, "mere"), shed.shearer_ids[toms_stand]))
    expect answer(shed.mere, id, each(:agree, :refuse)) fails e
      and e.message == "You made this claim, so you can't answer it."
    tab = shed.mere.open_tab("/")
    expect tab.texts(css("article .next")) == ["Tom to answer."]
      and tab.count(css("article button")) == 0

    // The two accounts had been mixed up. Now that they're put right, a new claim goes through.
    jo.send(Server.sign_ins.let_in(id_of(jo, "tom"), shed.shearer_ids[meres_stand]))
    answer(shed.tom, id, :withdraw)
    shed.agree_and_approve(shed.mere, shed.ask(shed.tom, toms_stand, 3))
    expect tally_of(jo, shed.day).totals == [87, 94, 61]
  })
}

test "an answer from an account that has been shut out isn't passed off as Tom's" with test_tabs {
  play(() => {
    shed = monday()
    (jo, id, toms_id) = (shed.jo, shed.ask(shed.mere, toms_stand, 4), shed.shearer_ids[toms_stand])
    turn_out(jo, "tom")
    answer(let_in_as("mal", toms_id), id, :agree)
    turn_out(jo, "mal")
    jo.send(Server.sign_ins.let_in(id_of(jo, "tom"), toms_id))
    expect shed.tom.open_tab("/").texts(css(".trail b"))
      == ["Mere asked", "Someone who no longer signs in as Tom agreed"]

    tab = jo.open_tab("/claims")
    expect tab.texts(css(".lapsed")) == [
      "This can't be approved, since whoever agreed no longer signs in as Tom. Once it's turned down or withdrawn, Mere can claim again.",
    ]
    expect tab.texts(css(".next")) == ["No longer agreed. Yours to turn down."]

    meres = shed.mere.open_tab("/")
    expect meres.is_visible("Mere claims 4. No longer agreed. With the contractor.")
    answer_by_form(meres, "Withdraw", meres_claim)
    expect meres.is_visible("Nothing moved.") and meres.count(css(".lapsed")) == 0
  })
}

test "Tom loses no sheep on the word of an account that has been shut out" with test_tabs {
  play(() => {
    shed = after_first_run()
    (jo, toms_id) = (shed.jo, shed.shearer_ids[toms_stand])
    turn_out(jo, "tom")
    answer(let_in_as("mal", toms_id), shed.ask(shed.mere, toms_stand, 4), :agree)
    tab = jo.open_tab("/claims")
    tab.click("Approve: {meres_claim}")
    turn_out(jo, "mal")
    jo.send(Server.sign_ins.let_in(id_of(jo, "tom"), toms_id))
    tab.click(css("dialog button", text: "Approve"))
    expect tally_of(jo, shed.day).totals == [40, 52, 31]
    expect tab.has_text(css("dialog"), "no longer signs in as the workmate")

    tab.click("Cancel")
    wait(5s)
    expect tab.texts(css("article button")) == ["Turn down"] and tab.texts(css(".waiting")) == ["1"]
    expect tab.is_visible("1 claim is waiting for you")
    answer_by_form(tab, "Turn down", meres_claim)
    shed.agree_and_approve(shed.tom, shed.ask(shed.mere, toms_stand, 4))
    expect shed.wages() == ["44 for 88.00", "48 for 120.00", "31 for 54.25"]
  })
}

test "an agreement counts just while its account is Tom's, even if that's disabled" {
  play(() => {
    shed = after_first_run()
    (jo, id, account) = (shed.jo, shed.ask(shed.mere, toms_stand, 4), id_of(shed.jo, "tom"))
    answer(shed.tom, id, :agree)
    for name in ["tom", "ana"] { turn_out(jo, name) }
    jo.send(Server.sign_ins.let_in(account, shed.shearer_ids[anas_stand]))
    expect answer(jo, id, :approve) fails e and e.message.contains("no longer signs in")

    turn_out(jo, "tom")
    jo.send(Server.sign_ins.let_in(account, shed.shearer_ids[toms_stand]))
    jo.send(Server.people.set_disabled(account, true))
    answer(jo, id, :approve)
    expect tally_of(jo, shed.day).totals == [44, 48, 31]
  })
}

test "a claim whose asker has been shut out says so, and can be approved" with test_tabs {
  play(() => {
    shed = after_first_run()
    answer(shed.tom, shed.ask(shed.mere, toms_stand, 4), :agree)
    turn_out(shed.jo, "mere")
    tab = shed.jo.open_tab("/")
    expect tab.texts(css(".trail b"))
      == ["Someone who no longer signs in as Mere asked", "Tom agreed"]
    answer_by_form(tab, "Approve", meres_claim)
    expect tab.texts(css(".stand .total")) == ["44", "48", "31"]
  })
}

// ## Through the page

const meres_claim = "Mere claims 4 from Tom"

fn fill_in_claim(tab: BrowserTab, sheep: Str) {
  tab.click("Claim sheep")
  tab.type("Run", "Run 1")
  tab.type("From", "Tom")
  tab.type("How many", sheep)
  tab.type("Why are they yours?", "My gate was open.")
}

test "a claim goes from the shearer to the workmate to the contractor" with test_tabs {
  play(() => {
    shed = monday()
    (mere, tom, jo) = (shed.mere.open_tab("/"), shed.tom.open_tab("/"), shed.jo.open_tab("/"))
    fill_in_claim(mere, "4")
    expect mere.texts(css("dialog .comparison b")) == ["Mere 40 → 44", "Tom 52 → 48"]
    mere.click("Send the claim")
    wait(5s)
    expect mere.texts(css("article button")) == ["Withdraw"]
      and jo.count(css("article button")) == 0
    expect tom.texts(css("article .comparison b")) == ["Mere 40 → 44", "Tom 52 → 48"]
    expect tom.count(css("article .disputed")) == 4 and tom.count(css("article .sought")) == 4

    answer_by_form(tom, "Agree", meres_claim, "Fair enough.")
    wait(5s)
    expect jo.texts(css("article q")) == ["My gate was open.", "Fair enough."]
    expect jo.texts(css(".stand .total")) == ["84", "97", "61"]
    answer_by_form(jo, "Approve", meres_claim)
    wait(5s)
    expect mere.texts(css(".trail b")) == ["Mere asked", "Tom agreed", "The contractor approved"]
    expect mere.is_visible("4 moved to Mere.")
    expect mere.texts(css(".stand .total")) == ["88", "93", "61"]
  })
}

test "a refusal by the workmate or the contractor leaves the tally alone" with test_tabs {
  play(() => {
    shed = monday()
    id = shed.ask(shed.mere, toms_stand, 4)
    is_agreed = each(false, true)
    if is_agreed { answer(shed.tom, id, :agree) }
    tab = if is_agreed { shed.jo.open_tab("/") } else { shed.tom.open_tab("/") }
    answer_by_form(tab, if is_agreed { "Turn down" } else { "Refuse" }, meres_claim)
    expect tab.is_visible("Nothing moved.") and tab.count(css(".board .disputed")) == 0
    expect tab.texts(css(".stand .total")) == ["84", "97", "61"]
  })
}

test "a claim's card says who gave each answer" with test_tabs {
  play(() => {
    shed = monday()
    (refused, turned_down) = (shed.ask(shed.mere, toms_stand, 1), shed.ask(shed.tom, anas_stand, 2))
    (withdrawn, ignored) = (shed.ask(shed.ana, meres_stand, 3), shed.ask(shed.ana, toms_stand, 4))
    answer(shed.tom, refused, :refuse)
    answer(shed.ana, turned_down, :agree)
    answer(shed.jo, turned_down, :turn_down)
    answer(shed.ana, withdrawn, :withdraw)
    wait(48h)
    answer(shed.jo, ignored, :strike_out)
    expect shed.mere.open_tab("/").texts(css(".trail b")) == [
      "Mere asked",
      "Tom refused",
      "Tom asked",
      "Ana agreed",
      "The contractor turned it down",
      "Ana asked",
      "Ana withdrew it",
      "Ana asked",
      "The contractor struck it out, unanswered",
    ]
  })
}

test "asking for too many is explained, and the reason isn't lost" with test_tabs {
  play(() => {
    shed = monday()
    _ = shed.ask(shed.ana, toms_stand, 10)
    tab = shed.mere.open_tab("/")
    fill_in_claim(tab, "43")
    expect tab.is_visible("You can claim up to 42 of Tom's 52.")
    tab.click("Send the claim")
    expect tab.is_visible("That count has only 42 that nobody is claiming.")
    expect tab.value("Why are they yours?") == "My gate was open."
  })
}

test "a claim is made once, whatever the network does" with test_tabs {
  play(() => {
    tab = monday().mere.open_tab("/")
    fill_in_claim(tab, "4")
    tab.set_network(each(:lost_request(1), :lost_reply(1), :repeat(5s)))
    tab.click("Send the claim")
    wait(45s)
    expect tab.texts(css("article h3")) == [meres_claim]
  })
}

test "approving a claim that has just been withdrawn is explained" with test_tabs {
  play(() => {
    shed = monday()
    id = shed.ask(shed.mere, toms_stand, 4)
    answer(shed.tom, id, :agree)
    tab = shed.jo.open_tab("/")
    tab.click("Approve: {meres_claim}")
    answer(shed.mere, id, :withdraw)
    tab.click(css("dialog button", text: "Approve"))
    expect tab.is_visible("This claim has been withdrawn.")
  })
}

test "a claim isn't sent unawares on a run that has just been put right" with test_tabs {
  play(() => {
    shed = monday()
    tab = shed.mere.open_tab("/")
    fill_in_claim(tab, "4")
    shed.rub_out(shed.day, 1)
    wait(5s)
    expect tab.texts(css("dialog option")).has("Run 1 (rubbed out)")
    shed.write_up(shed.day, 1, [44, 48, 31])
    wait(5s)
    tab.click("Send the claim")
    expect tally_of(shed.jo, shed.day).claims.is_empty()

    // She has now been told, and may still think that she's owed more.
    expect tab.texts(css("dialog .comparison b")) == ["Mere 44 → 48", "Tom 48 → 44"]
    tab.click("Send the claim")
    expect tab.texts(css("article q")) == ["My gate was open."]
  })
}

test "a claim can start from a workmate's run in the drawing" with test_tabs {
  play(() => {
    shed = monday()
    tab = shed.mere.open_tab("/")
    expect tab.count(css(".board button")) == 4
    tab.click("Claim from Ana in run 2")
    expect tab.texts(css("dialog .comparison b")) == ["Mere 44 → 45", "Ana 30 → 29"]
    tab.type("Run", "Run 1")
    tab.click("Cancel")
    tab.click("Claim from Tom in run 2")
    expect tab.texts(css("dialog .comparison b")) == ["Mere 44 → 45", "Tom 45 → 44"]
    expect not shed.jo.open_tab("/").is_visible("Claim sheep")
  })
}

test "a shearer is warned if their workmate has no account to answer with" with test_tabs {
  play(() => {
    shed = monday()
    turn_out(shed.jo, "tom")
    tab = shed.mere.open_tab("/")
    tab.click("Claim sheep")
    expect tab.is_visible("Tom has no account yet, and will need one to answer.")
    expect answer(shed.tom, shed.ask(shed.mere, toms_stand, 1), :agree) fails e
      and e.kind is :forbidden
  })
}

const toms_warning = "Tom can't sign in, and so can't answer for now. You can still send the claim."

test "a shearer is warned while their workmate's account is disabled" with test_tabs {
  play(() => {
    shed = after_first_run()
    toms_account = id_of(shed.jo, "tom")
    shed.jo.send(Server.people.set_disabled(toms_account, true))
    tab = shed.mere.open_tab("/")
    fill_in_claim(tab, "4")
    expect tab.is_visible(toms_warning)
    tab.click("Send the claim")
    expect tab.texts(css("article h3")) == [meres_claim]

    tab.click("Claim from Ana in run 1")
    expect tab.count(css("dialog p.muted")) == 0
    tab.type("From", "Tom")
    expect tab.is_visible(toms_warning)
    shed.jo.send(Server.people.set_disabled(toms_account, false))
    wait(5s)
    expect not tab.is_visible(toms_warning)
  })
}

type TomsAccount = working | shut_out | disabled | enabled_again | only_invited | promoted

test "the form warns just when nobody can sign in as the workmate" with test_tabs {
  state = each(TomsAccount.all)
  play(() => {
    shed = after_first_run()
    (jo, account) = (shed.jo, id_of(shed.jo, "tom"))
    match state {
      :working => {}
      :shut_out => turn_out(jo, "tom")
      :disabled => jo.send(Server.people.set_disabled(account, true))
      :enabled_again => for is_disabled in [true, false] {
        jo.send(Server.people.set_disabled(account, is_disabled))
      }
      :only_invited => {
        turn_out(jo, "tom")
        jo.send(Server.people.invite("Tom", "thomas@example.com", :shearer))
        jo.send(Server.sign_ins.let_in(id_of(jo, "thomas"), shed.shearer_ids[toms_stand]))
      }
      :promoted => jo.send(Server.people.set_role(account, :contractor))
    }

    tab = shed.mere.open_tab("/")
    fill_in_claim(tab, "4")
    is_warned = tab.count(css("dialog p.muted")) > 0
    expect is_warned != ["tom", "thomas"].any(name => can_sign_in_as_tom(name))
  })
}

fn can_sign_in_as_tom(name: Str) -> Bool {
  reply = anonymous().post_call(Server.account.sign_in("{name}@example.com", "a-password"))
  if reply.status() >= 300 { return false }
  me = as_user(name).with_login(reply).send(Server.account.me())
  me.is_shearer and me.name.raw == "Tom"
}

// ## Claiming again

const has_lapsed = "This can't be approved, since whoever agreed no longer signs in as Tom."
const may_claim_again = "Once it's turned down or withdrawn, Mere can claim again."

test "a card stops saying that Mere can claim again once she's made her tenth" with test_tabs {
  play(() => {
    shed = monday()
    for _ in 0..8 {
      answer(shed.mere, shed.ask(shed.mere, toms_stand, 1), :withdraw)
    }

    answer(shed.tom, shed.ask(shed.mere, toms_stand, 1), :agree)
    turn_out(shed.jo, "tom")
    tabs = [shed.mere.open_tab("/"), shed.jo.open_tab("/claims")]
    for tab in tabs {
      expect tab.texts(css(".lapsed")) == ["{has_lapsed} {may_claim_again}"]
    }

    _ = shed.ask(shed.mere, anas_stand, 1)
    wait(5s)
    for tab in tabs { expect tab.texts(css(".lapsed")) == [has_lapsed] }
  })
}

test "the refusal to approve says that Mere can claim again, unless it's her tenth" with test_tabs {
  (withdrawn, advice) = each((8, " Turn it down, and the shearer can claim again."), (9, ""))
  play(() => {
    shed = monday()
    for _ in 0..withdrawn {
      answer(shed.mere, shed.ask(shed.mere, toms_stand, 1), :withdraw)
    }

    answer(shed.tom, shed.ask(shed.mere, toms_stand, 4), :agree)
    tab = shed.jo.open_tab("/")
    tab.click("Approve: {meres_claim}")
    turn_out(shed.jo, "tom")
    tab.click(css("dialog button", text: "Approve"))
    expect tab.texts(css(".form-error"))
      == ["Whoever agreed no longer signs in as the workmate, so this can't be approved.{advice}"]
  })
}

// Only her own claims on that run count toward her limit.
test "a shearer is promised another claim just when the server would take one" with test_tabs {
  set_time_limit(2m)
  (made, has_others) = (each(1, 9, 10), each(false, true))
  play(() => {
    shed = monday()
    id = shed.ask(shed.mere, toms_stand, 1)
    for _ in 1..made {
      answer(shed.ana, shed.ask(shed.mere, anas_stand, 1), :refuse)
    }

    if has_others {
      _ = (shed.ask(shed.ana, toms_stand, 1), shed.ask(shed.mere, toms_stand, 1, run: 2))
    }

    answer(shed.tom, id, :agree)
    turn_out(shed.jo, "tom")
    is_on_card = shed.mere.open_tab("/").has_text(css("main"), "claim again")
    is_in_refusal = is_refused_with("claim again", () => answer(shed.jo, id, :approve))

    answer(shed.jo, id, :turn_down)
    is_taken = not is_refused_with("the limit", () => { _ = shed.ask(shed.mere, toms_stand, 1) })
    expect is_taken == (made < 10)
    expect (is_on_card, is_in_refusal) == (is_taken, is_taken)
  })
}

fn is_refused_with(words: Str, call: fn() fails calls.CallError) -> Bool {
  call() catch refusal { return refusal.message.contains(words) }
  false
}

// Someone starts on a decision, another person changes the shed, and the first then presses the
// button. Add a Decision for each new button that deletes or decides.
import test_tabs { BrowserTab, css }
import server/scenarios { wait }
import ./days
import ./helpers/accounts { id_of, turn_out }
import ./helpers/fixture { Shed, anas_stand, monday, toms_stand }
import ./helpers/requests {
  answer, answer_recount, at_glenmore, edit_day, hire, set_rate, tally_of,
}
import ./helpers/screens { fill_in_recount }
import ./main { play }
import ./sign_ins

type Decision =
  | sign_off
  | remove_day
  | rub_out
  | claim_sheep
  | approve
  | shut_out
  | recount
  | agree_to_recount
  | approve_recount

type Change = other_flock | other_date | late_stand | new_rate | rewritten_run | swapped_accounts

// Whether they'd now be deciding on something other than what they were shown.
table is_overtaken(decision: Decision, change: Change) -> Bool {
  :sign_off or :remove_day              | :other_flock or :other_date => true
  :sign_off                             | :late_stand or :new_rate    => true
  :sign_off or :rub_out or :claim_sheep | :rewritten_run              => true
  :approve or :shut_out                 | :swapped_accounts           => true
  :recount                              | :rewritten_run              => true
  :agree_to_recount or :approve_recount | :swapped_accounts           => true
  _                                     | _                           => false
}

// Goes as far as the last button, and returns its label.
fn begin(tab: BrowserTab, decision: Decision) -> Str {
  match decision {
    :sign_off => {
      tab.click("Sign off")
      "Sign it off"
    }
    :remove_day => {
      tab.click("More for this day")
      tab.click("Remove the day")
      "Remove"
    }
    :rub_out => {
      tab.click("Rub out run 1")
      "Rub out"
    }
    :claim_sheep => {
      tab.click("Claim from Tom in run 1")
      tab.type("Why are they yours?", "My gate was open.")
      "Send the claim"
    }
    :approve => {
      tab.click("Approve: Mere claims 4 from Tom")
      "Approve"
    }
    :shut_out => {
      tab.visit("/gang")
      tab.click("Shut out tom@example.com")
      "Shut out"
    }
    :recount => {
      fill_in_recount(tab, 1, [("Ana", "30"), ("Farmer's count", "122")])
      "Propose the recount"
    }
    :agree_to_recount => {
      tab.click("Agree: Recount of run 2")
      "Agree"
    }
    :approve_recount => {
      tab.click("Approve: Recount of run 2")
      "Approve"
    }
  }
}

fn has_happened(shed: Shed, day: Str, decision: Decision) -> Bool {
  jo = shed.jo
  match decision {
    :sign_off => tally_of(jo, day).is_signed_off
    :remove_day => not jo.send(Server.days.list()).any(it => it.id == day)
    :rub_out => tally_of(jo, day).runs.size < 2
    :claim_sheep => not tally_of(jo, day).claims.is_empty()
    :approve => tally_of(jo, day).claims[0].stage is :approved
    :shut_out => jo.send(Server.sign_ins.list()).any(it => it.shearer_id is none)
    :recount => not tally_of(jo, day).recounts.is_empty()
    :agree_to_recount => not tally_of(jo, day).recounts[0].answers.is_empty()
    :approve_recount => tally_of(jo, day).recounts[0].stage is :approved
  }
}

fn make(shed: Shed, day: Str, change: Change) {
  jo = shed.jo
  match change {
    :other_flock => edit_day(jo, day, at_glenmore(flock: :lambs))
    :other_date => edit_day(jo, day, at_glenmore("2027-02-28"))
    :late_stand => jo.send(Server.days.add_stand(day, hire("Wiri")))
    :new_rate => set_rate(jo, "Ana", 17.50)
    :rewritten_run => {
      shed.rub_out(shed.day, 1)
      shed.write_up(shed.day, 1, [44, 48, 31])
    }
    :swapped_accounts => {
      for name in ["tom", "ana"] { turn_out(jo, name) }
      jo.send(Server.sign_ins.let_in(id_of(jo, "tom"), shed.shearer_ids[anas_stand]))
      jo.send(Server.sign_ins.let_in(id_of(jo, "ana"), shed.shearer_ids[toms_stand]))
    }
  }
}

// It's in the second run, so that the first can still be rubbed out.
fn agree_to_a_claim(shed: Shed) {
  answer(shed.tom, shed.ask(shed.mere, toms_stand, 4, run: 2), :agree)
}

// Likewise. Tom and Ana would both lose, so that each is still asked once their accounts are
// swapped.
fn start_a_recount(shed: Shed, is_agreed: Bool) {
  id = shed.propose(2, [44, 44, 20])
  if not is_agreed { return }
  answer_recount(shed.tom, id, :agree(toms_stand))
  answer_recount(shed.ana, id, :agree(anas_stand))
}

test "a decision goes through unless what it's about has changed" with scenarios, test_tabs {
  set_time_limit(5m)
  (decision, change) = (each(Decision.all), each(Change.all))
  has_page_caught_up = each(false, true)
  play(() => {
    shed = monday()
    if decision is :approve { agree_to_a_claim(shed) }
    if decision is :agree_to_recount | :approve_recount {
      start_a_recount(shed, is_agreed: decision is :approve_recount)
    }

    empty_day = shed.jo.send(Server.days.start(shed.shearer_ids, at_glenmore()))
    day = if decision is :remove_day { empty_day } else { shed.day }
    person = match decision {
      :claim_sheep => shed.mere
      :agree_to_recount => shed.tom
      else => shed.jo
    }

    tab = person.open_tab("/days/{day}")
    button = css("dialog button", text: begin(tab, decision))
    make(shed, day, change)
    if has_page_caught_up { wait(10s) }

    // A question is taken away if what it was about has left the screen.
    if tab.is_visible(button) { tab.click(button) }
    expect has_happened(shed, day, decision) != is_overtaken(decision, change)
  })
}

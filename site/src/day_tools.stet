// What the contractor can do to a day that hasn't been signed off.
import calls
import icons { Icon }
import router
import widgets/dialog
import widgets/menus { Menu, MenuItem }
import ../../share/shed { Dollars, RunNumber, days_figure, run_numbers }
import ../../src/days { Choice }
import ../../src/runs
import ../../src/sign_off { Summary }
import ../../src/tally { Tally, TallyRun }
import ./day_forms { DayEditor, NewStand, details_of }
import ./figures
import ./recount_form { RecountForm }
import ./run_form { RunForm }
import ./words { day_name, dollars }

type OpenForm = run(RunNumber) | recount(RunNumber) | details | new_stand(List<Choice>)

pub view DayTools(tally: Tally) {
  var open: OpenForm? = none
  live unwritten = run_numbers.filter(number => figures.run(tally, number) is none)
  live removal = calls.deciding_on(details_of(tally))

  action remove_day() {
    skip if running

    question = "Remove this day at {tally.farm}?"
    if await dialog.confirm(question, accept: "Remove", is_destructive: true) {
      await Server.days.remove(tally.id, @removal.seen)
      router.push("/days")
    }
  }

  <div class="row">
    for run in tally.runs if run.may_rub_out { <RubOut day_id={tally.id} run={run}/> }
    if figures.has_counts(tally)
        and figures.in_dispute(tally) == 0
        and not figures.has_open_recount(tally) {
      <SignOff tally={tally} class.primary={@unwritten.is_empty()}/>
    }
    if @unwritten.first() is some(number) {
      <button class="primary" on.click={@open = :run(number)}>"Write up run {number}"</button>
    }
    <Menu aria-label="More for this day" class="icon">
      view label() { <Icon name={icons.ellipsis}/> }
      for i, number in @unwritten if i > 0 key number {
        <MenuItem on.click={@open = :run(number)}>"Skip to run {number}"</MenuItem>
      }
      for run in tally.runs if figures.open_recount(tally, run.number) is none {
        <MenuItem on.click={@open = :recount(run.number)}>"Recount run {run.number}"</MenuItem>
      }
      <MenuItem on.click={@open = :new_stand(await Server.days.lineup())}>"Add a stand"</MenuItem>
      <MenuItem on.click={@open = :details}>"Edit the day"</MenuItem>
      if not figures.has_counts(tally) {
        <MenuItem on.click={remove_day()}>"Remove the day"</MenuItem>
      }
    </Menu>
  </div>

  match @open {
    some(:run(number)) => <RunForm tally={tally} number={number} on.close={@open = none}/>
    some(:recount(number)) => <RecountForm tally={tally} number={number} on.close={@open = none}/>
    some(:details) => <DayEditor tally={tally} on.close={@open = none}/>
    some(:new_stand(lineup)) => <NewStand tally={tally} lineup={lineup} on.close={@open = none}/>
    none => {}
  }
}

view SignOff(tally: Tally, ...button) {
  // The pay is taken as she's asked, and doesn't follow the tally. So a new rate that the question
  // has already counted doesn't stop her, and the server refuses a later one.
  var pay: List<Dollars>? = none
  live decision =
    calls.deciding_on(Summary { details: details_of(tally), totals: tally.totals, pay: @pay })

  <button
    class="sign-off"
    on.click={
      sheep = "{figures.farmer_total(tally).with_commas()} {tally.flock.name}"
      question = "Sign off {sheep} at {tally.farm} on {day_name(tally.date)}?"
      figure =
        days_figure(tally.pay).map(amount => "The gang has earned {dollars(amount)}. ") else ""
      detail =
        "{figure}The tally and the pay will be final, and nobody can claim from this day again."
      @pay = tally.pay
      if await dialog.confirm(question, detail, accept: "Sign it off") {
        await Server.sign_off.sign(tally.id, @decision.seen)
      }
    }
    ...
  >
    "Sign off"
  </button>
}

view RubOut(day_id: Str, run: TallyRun) {
  live decision = calls.deciding_on(run.written_at)

  <button
    class="ghost"
    on.click={
      question = "Rub out run {run.number}, and write it again?"
      detail = "What was written will no longer count, but everyone will still see it."
      if await dialog.confirm(question, detail, accept: "Rub out", is_destructive: true) {
        await Server.runs.rub_out(day_id, run.number, @decision.seen)
      }
    }
  >
    "Rub out run {run.number}"
  </button>
}

// The contractor's forms that start a day and change one.
import editing { Draft }
import locale
import router
import time
import extra/sortable { Sortable }
import widgets/dialog
import ../../share/shed { Flock, sample_is_closed }
import ../../src/days { Choice, Details }
import ../../src/tally { Tally }
import ./layout { Field, FormButtons }

pub fn today() -> time.Date { locale.local_date(Clock.now()) else time.date(Clock.now()) }

// The day as its form edits it.
pub fn details_of(tally: Tally) -> Details {
  Details { date: tally.date, farm: tally.farm.raw, flock: tally.flock }
}

pub view StartDayButton() {
  var lineup: List<Choice>? = none

  <button class="primary" on.click={@lineup = await Server.days.lineup()}>"Start a day"</button>
  if @lineup is some(lineup) { <NewDay lineup={lineup} on.close={@lineup = none}/> }
}

view NewDay(lineup: List<Choice>, on.close) {
  var date = today()
  var draft = Draft<Details>.blank().preset((edit new) => {
    new.date.set(@date)
    new.flock.set(:ewes)
  })

  var choices = copy lineup
  live stands = @choices.filter(choice => choice.is_on_board).map(choice => copy choice.id)

  fn set_on_board(id: Str, is_on_board: Bool) {
    for edit choice in @choices {
      if choice.id == id { choice.is_on_board = is_on_board }
    }
  }

  <dialog.Dialog aria-label="A new day" on.close={on.close()}>
    <h2>"A new day"</h2>
    <form
      edits={edit @draft}
      key={1}
      on.submit={
        id = await Server.days.start(@stands, form)
        router.push("/days/{id}")
      }
    >
      <DayFields details={edit @draft}/>
      <p class="muted">
        if lineup.is_empty() {
          "Add your shearers under Gang first."
        } else {
          "Tick who is shearing, and drag them into their order along the board."
        }
      </p>
      <Sortable
        items={@choices}
        id={choice => choice.id}
        name={choice => choice.name.raw}
        label="Stands"
        class="lineup"
        on.move={value.apply(edit @choices, choice => choice.id)}
      >
        view row(choice) {
          <label>
            <input
              type="checkbox"
              checked={choice.is_on_board}
              on.change={set_on_board(choice.id, checked)}
            />
            {choice.name.raw}
          </label>
          <small class="muted">
            if @stands.find(choice.id) is some(stand) { "Stand {stand + 1}" } else { "Away" }
          </small>
        }
      </Sortable>
      <FormButtons label="Start" on.cancel={on.close()}/>
    </form>
  </dialog.Dialog>
}

pub view DayEditor(tally: Tally, on.close) {
  var draft = Draft.of(details_of(tally))

  <dialog.Dialog aria-label="Edit this day" on.close={on.close()}>
    <h2>"Edit this day"</h2>
    <form
      edits={edit @draft}
      key={tally.id}
      on.submit={
        await Server.days.update(tally.id, form)
        await on.close()
      }
    >
      <DayFields details={edit @draft}/>
      <FormButtons label="Save" on.cancel={on.close()}/>
    </form>
  </dialog.Dialog>
}

pub view NewStand(tally: Tally, lineup: List<Choice>, on.close) {
  live spare = lineup.filter(choice => {
    (choice.is_sample or not tally.is_sample)
      and not tally.shearers.any(it => it.name == choice.name)
  })

  <dialog.Dialog aria-label="Another stand" on.close={on.close()}>
    <h2>"Stand {tally.shearers.size + 1}"</h2>
    <form
      on.submit={
        await Server.days.add_stand(tally.id, form)
        await on.close()
      }
    >
      <label>
        "Shearer"
        <select name="shearer_id" required>
          for choice in @spare { <option value={choice.id}>{choice.name.raw}</option> }
        </select>
      </label>
      if tally.is_sample {
        <p class="muted">{sample_is_closed}</p>
      } else if @spare.is_empty() {
        <p class="muted">"The whole gang has a stand. Add someone new under Gang first."</p>
      }
      <FormButtons label="Add the stand" on.cancel={on.close()}/>
    </form>
  </dialog.Dialog>
}

view DayFields(edit details: Draft<Details>) {
  <Field label="Farm" value={edit @details.farm} required/>
  <div class="fields">
    <Field label="Date" type="date" value={edit @details.date} required/>
    <label>
      "Sheep"
      <select value={edit @details.flock}>
        for flock in Flock.all { <option value={flock.name}>{flock.label}</option> }
      </select>
    </label>
  </div>
}

// The form in which the contractor writes up a run.
import widgets/dialog
import ../../share/shed { RunNumber, run_hours }
import ../../src/runs
import ../../src/tally { Tally }
import ./count_fields { CountField, parse_count, sum_against_farmer }
import ./layout { FormButtons }

pub view RunForm(tally: Tally, number: RunNumber, on.close) {
  // These follow what's typed, for the running total. The form reads the fields themselves.
  var counts = Map<Int, u16>()
  var farmer_count: u16? = none
  live total = @counts.values().sum(count => Int(count))

  <dialog.Dialog aria-label="Write up a run" on.close={on.close()}>
    <hgroup>
      <h2>"Run {number}"</h2><p>"{run_hours(number)} at {tally.farm}"</p>
    </hgroup>
    // allow(unchecked-edit): The server refuses a run that has already been written up.
    <form
      key={(tally.id, number)}
      on.submit={
        await Server.runs.write_up(tally.id, number, form)
        await on.close()
      }
    >
      <div class="stand-fields">
        for shearer in tally.shearers {
          <CountField
            label={shearer.name.raw}
            name="counts"
            on.input={@counts[shearer.stand] = parse_count(value) else 0}
          />
        }
      </div>
      <CountField
        label="Farmer's count"
        name="farmer_count"
        on.input={@farmer_count = parse_count(value)}
      />
      <p role="status">{sum_against_farmer(@total, @farmer_count)}</p>
      <p class="muted">
        "You can rub it out for 15 minutes. After that, only a claim or a recount can change it."
      </p>
      <FormButtons label="Put it on the tally" on.cancel={on.close()}/>
    </form>
  </dialog.Dialog>
}

// The form in which the contractor proposes a recount of a run.
import calls
import widgets/dialog
import ../../share/cards { Shift, Side }
import ../../share/shed { RunNumber }
import ../../src/recounts
import ../../src/tally { Cell, Tally }
import ./count_fields { CountField, parse_count, sum_against_farmer }
import ./figures
import ./layout { FormButtons }
import ./shifts { ShiftList }
import ./sign_in_warning { SignInWarning }

pub view RecountForm(tally: Tally, number: RunNumber, on.close) {
  live cells: List<Cell> = figures.run(tally, number)?.cells else []
  live standing = @cells.map(cell => cell.count)
  live decision = calls.deciding_on(@standing)
  live locked_out = Server.tally.locked_out(tally.id)

  // These follow what's typed, and a field that she hasn't touched has the count as it stands.
  // The form reads the fields themselves.
  var entered = Map<Int, Text>()
  var farmers_entry: Text? = none
  live entries = List.filled_by(@standing.size, at => @entered.get(at) else "{@standing[at]}")
  live counts = @entries.map(entry => parse_count(entry))

  <dialog.Dialog aria-label="Recount a run" on.close={on.close()}>
    <hgroup>
      <h2>"Recount run {number}"</h2>
      <p>"Nothing changes until everyone who would lose sheep has agreed, and it's approved."</p>
    </hgroup>
    // allow(unchecked-edit): It's refused if the counts have changed since they were shown.
    <form
      key={(tally.id, number)}
      on.submit={
        _ = await Server.recounts.propose(tally.id, number, @decision.seen, form)
        await on.close()
      }
    >
      <div class="stand-fields">
        for stand, entry in @entries key stand {
          <CountField
            label={tally.shearers[stand].name.raw}
            name="counts[{stand}]"
            value={entry}
            on.input={@entered[stand] = value}
          />
        }
      </div>
      <CountField
        label="Farmer's count"
        name="farmer_count"
        value="{@standing.sum()}"
        on.input={@farmers_entry = value}
      />
      <p role="status">
        {sum_against_farmer(
          @counts.sum(it => Int(it else 0)),
          parse_count(@farmers_entry else "{@standing.sum()}"),
        )}
      </p>
      <div>
        <label>
          "Why is it being recounted?" <textarea name="reason" rows="2" required></textarea>
        </label>
      </div>
      <Preview tally={tally} cells={@cells} counts={@counts} locked_out={@locked_out else []}/>
      <FormButtons label="Propose the recount" on.cancel={on.close()}/>
    </form>
  </dialog.Dialog>
}

// What `counts` would do to the run as it stands, and who couldn't answer.
view Preview(tally: Tally, cells: List<Cell>, counts: List<u16?>, locked_out: List<Size>) {
  live shifts = tally.shearers.filter_map(shearer => {
    (cell, count) = (try cells.get(shearer.stand), try try counts.get(shearer.stand))
    if count == cell.count { return none }
    Shift { side: Side { shearer, count: cell.count }, change: Int(count) - cell.count }
  })

  if not @shifts.is_empty() {
    <p class="changes"><b><ShiftList shifts={@shifts}/></b></p>
  }
  for shift in @shifts if shift.change < 0 key shift.side.shearer.stand {
    shearer = shift.side.shearer
    <SignInWarning shearer={shearer} is_locked_out={locked_out.has(shearer.stand)} what="recount"/>
  }
}

// The form in which a shearer claims sheep, with a drawing of what they're asking for.
import calls
import widgets/dialog
import widgets/toasts
import ../../share/cards { Side }
import ../../share/shed { RunNumber }
import ../../src/claims
import ../../src/tally { Tally, TallyRun }
import ./figures
import ./layout { Field, FormButtons }
import ./shifts { ShiftDrawing }
import ./sign_in_warning { SignInWarning }

// Where the form starts.
pub data Target { run: RunNumber, workmate: Size }

// The runs that this person can claim from, which are those that they shore beside someone.
pub fn claimable_runs(tally: Tally) -> List<TallyRun> {
  me = tally.shearers.first_where(shearer => shearer.is_me) else return []
  if tally.is_signed_off { return [] }
  tally.runs.filter(run => me.stand < run.cells.size and run.cells.size > 1)
}

// The latest run, and the stand next door, where a sheep is likeliest to stray.
pub fn first_target(tally: Tally) -> Target? {
  me = try tally.shearers.first_where(shearer => shearer.is_me)
  runs = claimable_runs(tally)
  Target { run: (try runs.last()).number, workmate: if me.stand == 0 { 1 } else { me.stand - 1 } }
}

pub view ClaimForm(tally: Tally, target: Target, on.close) {
  var run = target.run
  var workmate = target.workmate
  var sheep: Int? = 1
  live written_at = figures.run(tally, @run)?.written_at
  live decision = calls.deciding_on(@written_at)
  live locked_out = Server.tally.locked_out(tally.id)

  <dialog.Dialog aria-label="Claim sheep" on.close={on.close()}>
    <h2>"Claim sheep"</h2>
    // allow(unchecked-edit): This only adds a claim, and replaces nothing.
    <form
      key={tally.id}
      on.submit={
        _ = await Server.claims.make(tally.id, @run, @decision.seen, @workmate, form)
        toasts.show("Your claim is with {tally.shearers[@workmate].name}.")
        await on.close()
      }
    >
      <div class="fields">
        <label>
          "Run"
          <select value={edit @run}>
            for choice in claimable_runs(tally) {
              <option value={choice.number}>"Run {choice.number}"</option>
            }
            if @written_at is none { <option value={@run}>"Run {@run} (rubbed out)"</option> }
          </select>
        </label>
        <label>
          "From"
          <select value={edit @workmate}>
            for shearer in tally.shearers if not shearer.is_me {
              <option value={shearer.stand}>{shearer.name.raw}</option>
            }
          </select>
        </label>
        <Field
          label="How many"
          name="sheep"
          type="number"
          min="1"
          value={edit @sheep}
          required
          autofocus
        />
      </div>
      <Preview
        tally={tally}
        target={Target { run: @run, workmate: @workmate }}
        sheep={@sheep else 0}
        is_locked_out={@locked_out?.has(@workmate) == true}
      />
      <div>
        <label>"Why are they yours?" <textarea name="reason" rows="2" required></textarea></label>
      </div>
      <FormButtons label="Send the claim" on.cancel={on.close()}/>
    </form>
  </dialog.Dialog>
}

view Preview(tally: Tally, target: Target, sheep: Int, is_locked_out: Bool) {
  run = figures.run(tally, target.run) else return
  me = tally.shearers.first_where(shearer => shearer.is_me) else return
  (mine, theirs) = (run.cells.get(me.stand) else return, run.cells.get(target.workmate) else return)
  workmate = tally.shearers[target.workmate]
  unclaimed = theirs.count - theirs.losing
  asked = shifts.of_claim(
    Side { shearer: me, count: mine.count },
    Side { shearer: workmate, count: theirs.count },
    if 0 <= sheep <= unclaimed { sheep } else { 0 },
  )

  <ShiftDrawing shifts={asked}/>
  <SignInWarning shearer={workmate} is_locked_out={is_locked_out} what="claim"/>
  if theirs.losing > 0 or sheep > unclaimed {
    <p class="muted">"You can claim up to {unclaimed} of {workmate.name}'s {theirs.count}."</p>
  }
}

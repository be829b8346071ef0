// How a run's recounts may change, for rules.stet. Like run_rules.stet, this says the rules over
// again, without calling the code that applies them.
import ../share/stages { RecountMove, RecountStage }
import ./dispute { Party }
import ./recount { Recount }
import ./run { Run }

// Each recount that's new is a contractor's, and has had no answer.
pub fn is_proposed_fairly(before: Run, after: Run, party: Party, now: Moment) -> Bool {
  every number in before.recounts.size..after.recounts.size {
    Recount { terms, stage, steps, .. } = after.recounts[number]
    party.is_contractor
      and terms.made_at == now
      and terms.made_by == party.account_id
      and stage is :open
      and steps.is_empty()
  }
}

// Each earlier recount is still there, and is unchanged or has taken one step that's the party's.
pub fn is_answered_fairly(before: Run, after: Run, party: Party, now: Moment) -> Bool {
  before.recounts.size <= after.recounts.size and every number in 0..before.recounts.size {
    is_fair_step(before.recounts[number], after.recounts[number], party, now)
  }
}

fn is_fair_step(before: Recount, after: Recount, party: Party, now: Moment) -> Bool {
  if after == before { return true }
  step = after.steps.last() else return false
  before.stage is :open
    and after.terms == before.terms
    and after.steps[..after.steps.size - 1] == before.steps
    and after.stage == outcome(step.move)
    and step.made_by == party.account_id
    and step.at == now
    and may_make(before, party, step.move)
}

fn may_make(recount: Recount, party: Party, move: RecountMove) -> Bool {
  changes = recount.terms.changes
  match move {
    :agree(stand) | :refuse(stand) => party.stand == stand
      and stand < changes.size
      and changes[stand] < 0
      and not recount.steps.any(it => it.move == :agree(stand) and it.made_by == party.account_id)
    :approve => party.is_contractor and every stand in 0..changes.size {
      changes[stand] == 0 or (party.stand != stand and not party.past_stands.has(stand))
    }
    :withdraw => party.is_contractor
  }
}

table outcome(move: RecountMove) -> RecountStage {
  :agree(_)  => :open
  :refuse(_) => :refused
  :approve   => :approved
  :withdraw  => :withdrawn
}

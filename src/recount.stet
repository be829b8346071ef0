// A contractor's correction of a run, and the steps that it goes through. Each shearer who would
// lose sheep by it has to agree.
import calls
import ../share/stages { RecountMove, RecountStage }
import ./dispute { Party, Reason, Remark, Stand }

// A stand's gain, or its loss if it's negative. No loss can be larger, since a count only gets
// past 300 by its shearer's ten claims.
pub type Change = Int where -3300 <= it <= 300

// What's being asked for, which never changes.
pub data Proposal {
  changes: List<Change>,  // by stand
  farmer_count: Int,
  reason: Reason,
  made_at: Moment,
  made_by: Text,  // an account's id
}

pub data RecountStep { move: RecountMove, at: Moment, remark: Remark, made_by: Text }

pub data Recount {
  terms: Proposal,
  stage: RecountStage = :open,
  steps: List<RecountStep> = [],
  settled_on: List<Int> = [],  // the run's counts just before it was settled
}

pub fn Recount.change_for(self, stand: Stand) -> Change { @terms.changes.get(stand) else 0 }

// The stands that would lose sheep, and whose present account hasn't agreed. `account_ids` is who
// signs in as each stand's shearer now.
pub fn Recount.awaited(self, account_ids: [Text?]) -> List<Stand> {
  var stands = List<Stand>()
  for stand in 0..@terms.changes.size {
    if @awaits(stand, account_ids.get(stand) else none) { stands.push(stand) }
  }

  stands
}

fn Recount.awaits(self, stand: Stand, account_id: Text?) -> Bool {
  @change_for(stand) < 0
    and not @steps.any(step => step.move == :agree(stand) and step.made_by == account_id)
}

fn Recount.changes_count_of(self, party: Party) -> Bool {
  any stand in 0..@terms.changes.size { @change_for(stand) != 0 and party.has_been(stand) }
}

// Returns why the move isn't this party's to make, or none if it is.
fn Recount.objection_to(self, party: Party, move: RecountMove) -> Str? {
  match move {
    :agree(stand) | :refuse(stand) if party.stand != stand or @change_for(stand) >= 0 =>
      "Only a shearer who would lose sheep can answer, and only for their own count."
    :approve | :withdraw if not party.is_contractor => "Only the contractor has the final word."
    :approve if @changes_count_of(party) =>
      "This changes a count that is or was yours, so another contractor has to approve it."
    else => none
  }
}

fn Recount.next_stage(self, party: Party, account_ids: [Text?], move: RecountMove) -> RecountStage {
  if @objection_to(party, move) is some(objection) { fail calls.forbidden(objection) }
  if @stage is not :open {
    fail calls.invalid("This recount has already been {@stage.name}.")
  }

  match move {
    :agree(stand) | :refuse(stand) if not @awaits(stand, party.account_id) =>
      fail calls.invalid("You've already agreed to this recount, and can't take that back.")
    :approve if not @awaited(account_ids).is_empty() => fail calls.invalid(
      "Each shearer who would lose sheep has to agree first, from the account that's theirs now."
    )
    :agree(_) => :open
    :refuse(_) => :refused
    :approve => :approved
    :withdraw => :withdrawn
  }
}

// The page offers just these, so it can't disagree with the server.
pub fn Recount.moves_for(self, party: Party, account_ids: [Text?]) -> List<RecountMove> {
  var moves = List<RecountMove>()
  if party.stand is some(stand) { moves = [:agree(stand), :refuse(stand)] }
  moves.extend([:approve, :withdraw])
  moves.filter(move => {
    _ = @next_stage(party, account_ids, move) catch _ { return false }
    true
  })
}

// `counts` are the run's as they stand.
pub fn Recount.after(
  self,
  party: Party,
  account_ids: [Text?],
  step: RecountStep,
  counts: [Int],
) -> Recount {
  spec is_agreed = every stand, change in @terms.changes {
    change >= 0 or any earlier in @steps {
      earlier.move == :agree(stand)
        and stand < account_ids.size
        and account_ids[stand] == earlier.made_by
    }
  }

  spec is_outsider = every stand, change in @terms.changes {
    change == 0 or (party.stand != stand and not party.past_stands.has(stand))
  }

  claim if succeeds {
    result.terms == @terms and result.steps == @steps + [step] and @stage is :open
  }

  // Each move is made by the right person, who is never refused their turn.
  claim (succeeds and result.stage is :approved)
    == (step.move is :approve
      and @stage is :open
      and is_agreed
      and party.is_contractor
      and is_outsider)
  claim if step.move is :agree(stand) | :refuse(stand) {
    succeeds
      == (@stage is :open
        and party.stand == stand
        and stand < @terms.changes.size
        and @terms.changes[stand] < 0
        and not @steps.any(it => it.move == :agree(stand) and it.made_by == party.account_id))
  }

  claim if step.move is :withdraw { succeeds == (@stage is :open and party.is_contractor) }

  stage = @next_stage(party, account_ids, step.move)
  settled_on: List<Int> = if stage is :open { [] } else { counts }
  Recount { terms: @terms, stage, steps: @steps + [step], settled_on }
}

// How many sheep this has given a stand. It's negative if it has taken some.
pub fn Recount.given_to(self, stand: Stand) -> Int {
  if @stage is :approved { @change_for(stand) } else { 0 }
}

// How many sheep this is still asking a stand for, and how many it's offering one.
pub fn Recount.asked_of(self, stand: Stand) -> Int {
  if @stage is :open { max(0, -@change_for(stand)) } else { 0 }
}

pub fn Recount.offered_to(self, stand: Stand) -> Int {
  if @stage is :open { max(0, @change_for(stand)) } else { 0 }
}

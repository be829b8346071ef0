// One shearer's claim on a workmate's sheep, and the steps that it goes through. People call it a
// claim, but that's Stet's word for something to prove, so the code calls it a dispute.
import calls
import ../share/stages { Move, Stage }

// A place in a day's list of stands. People count those from 1, and this counts from 0.
pub type Stand = Size

pub type Sheep = Int where 1 <= it <= 300, "Claim from 1 to 300 sheep."

pub type Reason = Text
  where not it.is_blank() and it.char_count() <= 280, "Give a reason, in up to 280 characters."

pub type Remark = Text where it.char_count() <= 280, "Keep it to 280 characters."

// What's being asked for, which never changes.
pub data Terms { claimant: Stand, workmate: Stand, sheep: Sheep, reason: Reason, made_at: Moment }
  where claimant != workmate

pub data Step { move: Move, at: Moment, remark: Remark }
pub data Dispute { terms: Terms, stage: Stage = :with_workmate, steps: List<Step> = [] }

// What someone is to a day's shearing. `past_stands` are those whose shearers they used to sign
// in as.
pub data Party { stand: Stand?, past_stands: List<Stand> = [], is_contractor: Bool }

fn Party.has_been(self, stand: Stand) -> Bool { @stand == stand or @past_stands.has(stand) }

// How long a workmate has to answer, before the contractor may strike the claim out.
pub const time_to_answer = 48h

table stage_after(stage: Stage, move: Move) -> Stage? {
  :with_workmate                     | :agree      => :with_contractor
  :with_workmate                     | :refuse     => :refused
  :with_workmate                     | :strike_out => :struck_out
  :with_contractor                   | :approve    => :approved
  :with_contractor                   | :turn_down  => :turned_down
  :with_workmate or :with_contractor | :withdraw   => :withdrawn
  _                                  | _           => none
}

// What someone is told if their move doesn't suit the stage, as when their screen is behind.
table explanation(stage: Stage) -> Str {
  :with_workmate   => "The workmate has to agree before the contractor decides."
  :with_contractor => "This claim has been agreed to, and is now with the contractor."
  :approved        => "This claim has already been approved."
  :refused         => "This claim has already been refused."
  :turned_down     => "This claim has already been turned down."
  :withdrawn       => "This claim has been withdrawn."
  :struck_out      => "This claim has been struck out."
}

// Returns why the move isn't this party's to make, or none if it is.
fn Terms.objection_to(self, party: Party, move: Move) -> Str? {
  (is_claimant, is_workmate) = (party.stand == @claimant, party.stand == @workmate)
  match move {
    :agree | :refuse if not is_workmate => "Only the shearer who would lose the sheep can answer."
    :withdraw if not is_claimant => "Only the shearer who made a claim can withdraw it."
    :approve | :turn_down | :strike_out if not party.is_contractor =>
      "Only the contractor has the final word."
    :approve | :turn_down | :strike_out if party.has_been(@claimant) or party.has_been(@workmate) =>
      "You're part of this claim, so another contractor has to decide it."
    else => none
  }
}

fn Dispute.next_stage(self, party: Party, move: Move, now: Moment) -> Stage {
  if @terms.objection_to(party, move) is some(objection) { fail calls.forbidden(objection) }
  next = stage_after(@stage, move) else fail calls.invalid(explanation(@stage))
  if move is :strike_out and now - @terms.made_at < time_to_answer {
    fail calls.invalid("The workmate has 48 hours to answer before you can strike a claim out.")
  }

  next
}

// The page offers just these, so it can't disagree with the server.
pub fn Dispute.moves_for(self, party: Party, now: Moment) -> List<Move> {
  Move.all.filter(move => {
    _ = @next_stage(party, move, now) catch _ { return false }
    true
  })
}

pub fn Dispute.after(self, party: Party, step: Step) -> Dispute {
  spec is_outsider = every stand in [@terms.claimant, @terms.workmate] {
    party.stand != stand and not party.past_stands.has(stand)
  }

  claim if succeeds { result.terms == @terms and @stage.is_open() }

  // The two approvals come in order, each from the right person, who is never refused their turn.
  claim (succeeds and result.stage is :with_contractor)
    == (step.move is :agree and @stage is :with_workmate and party.stand == @terms.workmate)
  claim (succeeds and result.stage is :approved)
    == (step.move is :approve
      and @stage is :with_contractor
      and party.is_contractor
      and is_outsider)

  stage = @next_stage(party, step.move, step.at)
  Dispute { terms: @terms, stage, steps: @steps + [step] }
}

// How many sheep this has moved to a stand. It's negative if they've moved away.
pub fn Dispute.moved_to(self, stand: Stand) -> Int {
  if @stage is not :approved { return 0 }
  if stand == @terms.claimant { return @terms.sheep }
  if stand == @terms.workmate { -@terms.sheep } else { 0 }
}

// How many sheep this is still asking a stand for.
pub fn Dispute.asked_of(self, stand: Stand) -> Int {
  if @stage.is_open() and stand == @terms.workmate { @terms.sheep } else { 0 }
}

pub fn Dispute.asked_by(self, stand: Stand) -> Int {
  if @stage.is_open() and stand == @terms.claimant { @terms.sheep } else { 0 }
}

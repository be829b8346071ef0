// One shearer's claim on a workmate's sheep, and the steps that it goes through. People call it a
// claim, but that's Stet's word for something to prove, so the code calls it a dispute.
import calls
import ../share/stages { Move, Stage }

// A place in a day's list of stands. People count those from 1, and this counts from 0.
pub type Stand = Size

pub type Sheep = Int where 1 <= it <= 300, "Claim from 1 to 300 sheep."

pub type Reason = Text
  where not it.is_blank() and it.char_count() <= 280, "Give a reason, in up to 280 characters."

pub type Remark = Text where it.char_count() <= 280, "Keep it to 280 characters."

// The account that did something. It's none in the sample, and in what the first release saved.
pub type Author = Text?

// What's being asked for, which never changes.
pub data Terms {
  claimant: Stand,
  workmate: Stand,
  sheep: Sheep,
  reason: Reason,
  made_at: Moment,
  made_by: Author = none,
} where claimant != workmate

pub data Step { move: Move, at: Moment, remark: Remark, made_by: Author = none }
pub data Dispute { terms: Terms, stage: Stage = :with_workmate, steps: List<Step> = [] }

// What someone is to a day's shearing. `past_stands` are those whose shearers they used to sign
// in as.
pub data Party {
  account_id: Text,
  stand: Stand?,
  past_stands: List<Stand> = [],
  is_contractor: Bool,
}

pub fn Party.has_been(self, stand: Stand) -> Bool { @stand == stand or @past_stands.has(stand) }

// Whether they may be the one who did something for a stand.
fn Party.may_have_acted(self, author: Author, stand: Stand) -> Bool {
  if author is some(account_id) { account_id == @account_id } else { @has_been(stand) }
}

// Whether the account that agreed is no longer the workmate's. `account_ids` is who signs in as
// each stand's shearer now.
pub fn Dispute.has_lapsed(self, account_ids: [Text?]) -> Bool {
  workmates = account_ids.get(@terms.workmate) else none
  @stage is :with_contractor
    and @steps.any(
      step => step.move is :agree and step.made_by is not none and step.made_by != workmates
    )
}

// How long a workmate has to answer, before the contractor may strike the claim out.
pub const time_to_answer = 48h

table stage_after(stage: Stage, move: Move) -> Stage? {
  :with_workmate                     | :agree      => :with_contractor
  :with_workmate                     | :refuse     => :refused
  :with_workmate                     | :strike_out => :struck_out
  :with_contractor                   | :approve    => :approved
  :with_contractor                   | :turn_down  => :turned_down
  :with_workmate or :with_contractor | :withdraw   => :withdrawn
  _                                  | _           => none
}

// What someone is told if their move doesn't suit the stage, as when their screen is behind.
table explanation(stage: Stage) -> Str {
  :with_workmate   => "The workmate has to agree before the contractor decides."
  :with_contractor => "This claim has been agreed to, and is now with the contractor."
  :approved        => "This claim has already been approved."
  :refused         => "This claim has already been refused."
  :turned_down     => "This claim has already been turned down."
  :withdrawn       => "This claim has been withdrawn."
  :struck_out      => "This claim has been struck out."
}

// Returns why the move isn't this party's to make, or none if it is. An account can be let in as
// another shearer while a claim is open, so what it has already done counts as well as its stand.
fn Dispute.objection_to(self, party: Party, move: Move) -> Str? {
  Terms { claimant, workmate, made_by, .. } = @terms
  has_asked = party.may_have_acted(made_by, claimant)
  has_agreed =
    @steps.any(step => step.move is :agree and party.may_have_acted(step.made_by, workmate))
  is_part = has_asked or has_agreed or party.has_been(claimant) or party.has_been(workmate)
  match move {
    :agree | :refuse if party.stand != workmate =>
      "Only the shearer who would lose the sheep can answer."
    :agree | :refuse if has_asked => "You made this claim, so you can't answer it."
    :withdraw if party.stand != claimant => "Only the shearer who made a claim can withdraw it."
    :withdraw if has_agreed => "You agreed to this claim, so you can't withdraw it."
    :approve | :turn_down | :strike_out if not party.is_contractor =>
      "Only the contractor has the final word."
    :approve | :turn_down | :strike_out if is_part =>
      "You're part of this claim, so another contractor has to decide it."
    else => none
  }
}

// `may_claim_again` only changes how a refusal is worded.
fn Dispute.next_stage(
  self,
  party: Party,
  account_ids: [Text?],
  move: Move,
  now: Moment,
  may_claim_again: Bool = false,
) -> Stage {
  if @objection_to(party, move) is some(objection) { fail calls.forbidden(objection) }
  next = stage_after(@stage, move) else fail calls.invalid(explanation(@stage))
  if move is :strike_out and now - @terms.made_at < time_to_answer {
    fail calls.invalid("The workmate has 48 hours to answer before you can strike a claim out.")
  }

  if move is :approve and @has_lapsed(account_ids) {
    advice = if may_claim_again { " Turn it down, and the shearer can claim again." } else { "" }
    fail calls.invalid(
      "Whoever agreed no longer signs in as the workmate, so this can't be approved.{advice}"
    )
  }

  next
}

// The page offers just these, so it can't disagree with the server.
pub fn Dispute.moves_for(self, party: Party, account_ids: [Text?], now: Moment) -> List<Move> {
  Move.all.filter(move => {
    _ = @next_stage(party, account_ids, move, now) catch _ { return false }
    true
  })
}

pub fn Dispute.after(
  self,
  party: Party,
  account_ids: [Text?],
  step: Step,
  may_claim_again: Bool,
) -> Dispute {
  spec claimant = @terms.claimant
  spec workmate = @terms.workmate
  spec made_by = @terms.made_by
  spec has_asked = if made_by is none {
    party.past_stands.has(claimant)
  } else {
    made_by == party.account_id
  }

  spec has_agreed = any earlier in @steps {
    earlier.move is :agree and earlier.made_by == party.account_id
  }

  spec has_workmates_word = every earlier in @steps {
    if earlier.move is :agree and earlier.made_by is not none {
      workmate < account_ids.size and account_ids[workmate] == earlier.made_by
    }
  }

  spec is_outsider = every stand in [claimant, workmate] {
    party.stand != stand and not party.past_stands.has(stand)
  }

  claim if succeeds {
    result.terms == @terms and result.steps == @steps + [step] and @stage.is_open()
  }

  // The two approvals come in order, each from the right person, who is never refused their turn.
  claim (succeeds and result.stage is :with_contractor)
    == (step.move is :agree
      and @stage is :with_workmate
      and party.stand == workmate
      and not has_asked)
  claim (succeeds and result.stage is :approved)
    == (step.move is :approve
      and @stage is :with_contractor
      and has_workmates_word
      and party.is_contractor
      and is_outsider
      and not has_asked
      and not has_agreed)

  // Nobody has a say twice, whoever they sign in as by then. All that an asker can do is withdraw.
  claim if succeeds and made_by == party.account_id { result.stage is :withdrawn }
  claim if has_agreed and @stage is not :with_workmate { fails }

  stage = @next_stage(party, account_ids, step.move, step.at, may_claim_again)
  Dispute { terms: @terms, stage, steps: @steps + [step] }
}

// How many sheep this has moved to a stand. It's negative if they've moved away.
pub fn Dispute.moved_to(self, stand: Stand) -> Int {
  if @stage is not :approved { return 0 }
  if stand == @terms.claimant { return @terms.sheep }
  if stand == @terms.workmate { -@terms.sheep } else { 0 }
}

// How many sheep this is still asking a stand for.
pub fn Dispute.asked_of(self, stand: Stand) -> Int {
  if @stage.is_open() and stand == @terms.workmate { @terms.sheep } else { 0 }
}

pub fn Dispute.asked_by(self, stand: Stand) -> Int {
  if @stage.is_open() and stand == @terms.claimant { @terms.sheep } else { 0 }
}

// A card is a claim or a recount, as one person is shown it. src/board.stet makes them.
import time
import ./names { Name }
import ./shed { RunNumber }
import ./stages { Move, RecountMove, RecountStage, Stage }

// `number` is its place in its run's list of claims, or of recounts.
pub data ClaimId { day_id: Text, run: RunNumber, number: Size }
pub data RecountId { day_id: Text, run: RunNumber, number: Size }

// The id that its card has on its own day's page, which links lead to.
pub fn ClaimId.anchor(self) -> HtmlName { "claim-{@run}-{@number}" }
pub fn RecountId.anchor(self) -> HtmlName { "recount-{@run}-{@number}" }

pub data Shearer { key stand: Size, name: Name, usual: Int?, is_me: Bool, has_account: Bool }

// One of the shearers in a claim or a recount, with their count in that run.
pub data Side { shearer: Shearer, count: Int }

// A former account is one that acted for a shearer, and no longer signs in as them. It may never
// have been theirs, so the page doesn't put their name to what it did.
pub data Answer { move: Move, at: Moment, remark: Text, is_by_former_account: Bool }

pub data ClaimCard {
  key id: ClaimId,
  date: time.Date,
  farm: Name,
  claimant: Side,
  workmate: Side,
  sheep: Int,
  reason: Text,
  made_at: Moment,
  is_by_former_account: Bool,
  stage: Stage,
  has_lapsed: Bool,       // It was agreed to by an account that's no longer the workmate's.
  may_claim_again: Bool,  // The claimant hasn't reached the limit for this run.
  answers: List<Answer>,
  moves: List<Move>,  // what this person may do next
  is_my_turn: Bool,
}

// A count that a recount changes. It's as it is now while that's open, and afterwards as it stood.
pub data Shift { side: Side, change: Int }

// `name` is that of the shearer whom it was given for, or none if it was a contractor's.
pub data RecountAnswer {
  move: RecountMove,
  at: Moment,
  remark: Text,
  name: Name?,
  is_by_former_account: Bool,
}

pub data RecountCard {
  key id: RecountId,
  date: time.Date,
  farm: Name,
  shifts: List<Shift>,
  farmer_before: Int,
  farmer_after: Int,
  reason: Text,
  made_at: Moment,
  stage: RecountStage,
  awaited: List<Shearer>,  // who has yet to agree, while it's open
  answers: List<RecountAnswer>,
  moves: List<RecountMove>,  // what this person may do next
  is_my_turn: Bool,
}

// ## Either kind of card

pub type Card = dispute(ClaimCard) | recount(RecountCard)

pub table Card.day_id(self) -> Text {
  :dispute(card) => card.id.day_id
  :recount(card) => card.id.day_id
}

pub table Card.run(self) -> RunNumber {
  :dispute(card) => card.id.run
  :recount(card) => card.id.run
}

pub table Card.anchor(self) -> HtmlName {
  :dispute(card) => card.id.anchor()
  :recount(card) => card.id.anchor()
}

pub table Card.is_open(self) -> Bool {
  :dispute(card) => card.stage.is_open()
  :recount(card) => card.stage is :open
}

pub table Card.is_my_turn(self) -> Bool {
  :dispute(card) => card.is_my_turn
  :recount(card) => card.is_my_turn
}

pub table Card.made_at(self) -> Moment {
  :dispute(card) => card.made_at
  :recount(card) => card.made_at
}

pub table Card.last_moved_at(self) -> Moment {
  :dispute(card) => card.answers.last()?.at else card.made_at
  :recount(card) => card.answers.last()?.at else card.made_at
}

// Making a claim, and each step that follows. dispute.stet and run.stet decide what's allowed.
import calls { Seen }
import server/backend { Tx, User }
import ../share/cards { ClaimId }
import ../share/shed { RunNumber }
import ../share/stages { Move }
import ./access
import ./dispute { Dispute, Reason, Remark, Sheep, Stand, Step, Terms }
import ./state { State }

// `written_at` is that of the run that they saw, or none if it had been rubbed out. One that has
// since been written again may already give them these sheep.
export mutation make(
  user: User,
  edit db: State,
  edit tx: Tx,
  day_id: Text,
  run: RunNumber,
  written_at: Seen<Moment?>,
  workmate: Stand,
  sheep: Sheep,
  reason: Reason,
) -> ClaimId {
  // What's saved is what was asked for.
  claim if succeeds {
    result.day_id == day_id
      and result.run == run
      and saved_dispute(old db, result) is none
      and saved_dispute(db, result) is some(Dispute { terms, .. })
      and terms.workmate == workmate
      and terms.sheep == sheep
      and terms.reason == reason
      and db.runs.row((day_id, run))?.written_at == written_at.value
  }

  claimant = access.party(db, user, tx, day_id).stand
    else fail calls.forbidden("Only a shearer who had a stand that day can claim sheep.")
  if workmate == claimant { fail calls.invalid("Those sheep are already on your count.") }

  saved = access.run(db, day_id, run)
  written_at.check_unchanged(saved.written_at)
  terms = Terms { claimant, workmate, sheep, reason, made_at: tx.now, made_by: tx.user_id }
  db.runs.put((day_id, run), saved.with_dispute(terms))
  ClaimId { day_id, run, number: saved.disputes.size }
}

// This needs no `Seen`. A claim's terms never change, and each move suits only the stages that it
// was meant for, so a screen that's behind can't approve something that it didn't show.
export mutation answer(
  user: User,
  edit db: State,
  edit tx: Tx,
  id: ClaimId,
  move: Move,
  remark: Remark = "",
) {
  // The move and the words that go on record are the ones that were sent, and for that claim alone.
  claim if succeeds {
    saved_dispute(db, id)?.steps.last() is some(step)
      and step.move == move
      and step.remark == remark
  }

  claim every other: ClaimId {
    other == id or saved_dispute(db, other) == saved_dispute(old db, other)
  }

  party = access.party(db, user, tx, id.day_id)
  saved = access.run(db, id.day_id, id.run)
  account_ids = db.accounts_on(access.open_day(db, id.day_id))
  step = Step { move, at: tx.now, remark, made_by: tx.user_id }
  db.runs.put((id.day_id, id.run), saved.with_step(id.number, party, account_ids, step))
}

spec fn saved_dispute(db: State, id: ClaimId) -> Dispute? {
  try db.runs.row((id.day_id, id.run))?.disputes.get(id.number)
}

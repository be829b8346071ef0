// Proposing a recount, and each step that follows. recount.stet and run.stet decide what's allowed.
import calls { Seen }
import server/backend { Staff, Tx, User }
import ../share/cards { RecountId }
import ../share/shed { RunNumber }
import ../share/stages { RecountMove }
import ./access
import ./dispute { Reason, Remark }
import ./recount { Recount, RecountStep }
import ./runs { FarmerCount }
import ./state { State }

// Claims can take a count past 300, and a recount may leave it there.
pub type Count = Int where 0 <= it, "Enter a count of 0 or more."

// `seen` is the run's counts as she was shown them, and `counts` what she says they should be.
export mutation propose(
  _: Staff,
  edit db: State,
  edit tx: Tx,
  day_id: Text,
  run: RunNumber,
  seen: Seen<List<Int>>,
  counts: List<Count>,
  farmer_count: FarmerCount,
  reason: Reason,
) -> RecountId {
  // What's saved is the difference between the counts that she saw and those that she gave.
  claim if succeeds {
    result.day_id == day_id
      and result.run == run
      and saved_recount(old db, result) is none
      and saved_recount(db, result) is some(Recount { terms, .. })
      and terms.farmer_count == farmer_count
      and terms.reason == reason
      and terms.changes.size == counts.size
      and seen.value.size == counts.size
      and every stand, change in terms.changes {
        seen.value[stand] + change == counts[stand]
          and (old db).runs.row((day_id, run))?.count(stand) == seen.value[stand]
      }
  }

  _ = access.open_day(db, day_id)
  saved = access.run(db, day_id, run)
  seen.check_unchanged(saved.counts())
  db.runs.put((day_id, run), saved.with_recount(counts, farmer_count, reason, tx.now, tx.user_id))
  RecountId { day_id, run, number: saved.recounts.size }
}

// This needs no `Seen`, since a recount's terms never change, and an answer names its stand.
export mutation answer(
  user: User,
  edit db: State,
  edit tx: Tx,
  id: RecountId,
  move: RecountMove,
  remark: Remark = "",
) {
  // The move and the words that go on record are the ones that were sent, and for that one alone.
  claim if succeeds {
    saved_recount(db, id)?.steps.last() is some(step)
      and step.move == move
      and step.remark == remark
  }

  claim every other: RecountId {
    other == id or saved_recount(db, other) == saved_recount(old db, other)
  }

  party = access.party(db, user, tx, id.day_id)
  saved = access.run(db, id.day_id, id.run)
  account_ids = db.accounts_on(access.open_day(db, id.day_id))
  step = RecountStep { move, at: tx.now, remark, made_by: tx.user_id }
  db.runs.put((id.day_id, id.run), saved.with_recount_step(id.number, party, account_ids, step))
}

spec fn saved_recount(db: State, id: RecountId) -> Recount? {
  try db.runs.row((id.day_id, id.run))?.recounts.get(id.number)
}

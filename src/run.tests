import ../share/stages { Move }
import ./dispute { Sheep }

const dawn = Moment.epoch()

fn three_stands() -> Run { Run.write_up([5, 8, 0], 13, dawn) }

fn terms(claimant: Stand, workmate: Stand, sheep: Sheep) -> Terms {
  Terms { claimant, workmate, sheep, reason: "Mine", made_at: dawn }
}

// Has whoever should make this move make it.
fn after(run: Run, number: Size, move: Move) -> Run {
  Terms { claimant, workmate, .. } = run.disputes[number].terms
  party = match move {
    :agree | :refuse => Party {
      account_id: "shearer {workmate}",
      stand: workmate,
      is_contractor: false,
    }
    :withdraw => Party { account_id: "shearer {claimant}", stand: claimant, is_contractor: false }
    else => Party { account_id: "jo", stand: none, is_contractor: true }
  }

  run.with_step(number, party, [], Step { move, at: dawn + 72h, remark: "" })
}

test "a run has to match the farmer's count" {
  expect Run.write_up([5, 8], 14, dawn) fails e
    and e.message == "The stands add up to 13, but the farmer counted 14."
}

test "sheep move at the second approval, and not before" {
  asked = three_stands().with_dispute(terms(0, 1, 3))
  agreed = after(asked, 0, :agree)
  expect asked.counts() == [5, 8, 0] and agreed.counts() == [5, 8, 0]
  expect after(agreed, 0, :approve).counts() == [8, 5, 0]
  expect after(agreed, 0, :turn_down).counts() == [5, 8, 0]
}

test "open claims share a count, and a refused one gives its share back" {
  run = three_stands().with_dispute(terms(0, 1, 6))
  expect run.with_dispute(terms(2, 1, 3)) fails e and e.message.contains("only 2 that nobody")
  expect run.with_dispute(terms(2, 1, 2)).unclaimed(1) == 0
  expect after(run, 0, :refuse).with_dispute(terms(2, 1, 8)).unclaimed(1) == 0
}

test "sheep that a shearer only hopes to win can't be claimed from them" {
  agreed = after(three_stands().with_dispute(terms(2, 1, 4)), 0, :agree)
  expect agreed.with_dispute(terms(0, 2, 1)) fails _
  expect after(agreed, 0, :approve).with_dispute(terms(0, 2, 4)).unclaimed(2) == 0
}

test "a shearer gets ten claims on a run, and that doesn't use up anyone else's" {
  var run = three_stands()
  for number in 0..10 {
    run = after(run.with_dispute(terms(0, 1, 1)), number, :refuse)
  }

  expect run.with_dispute(terms(0, 1, 1)) fails e and e.message.contains("the limit")
  expect run.with_dispute(terms(2, 1, 1)).disputes.size == 11
}

type SmallStand = Int where 0 <= it <= 2
type FewSheep = Int where 1 <= it <= 6
type Event = ask(SmallStand, SmallStand, FewSheep) | answer(u8, Move) | both_approve(u8)

test "any story ends with the counts of a tally that's changed by hand" (events: List<Event>) {
  var run = three_stands(), by_hand: List<Int> = [5, 8, 0]
  for event in events {
    (pick, moves): (u8, List<Move>) = match event {
      :ask(claimant, workmate, sheep) => {
        if claimant == workmate { continue }
        run = run.with_dispute(terms(claimant, workmate, sheep)) catch _ { continue }
        continue
      }
      :answer(pick, move) => (pick, [move])
      :both_approve(pick) => (pick, [:agree, :approve])
    }

    if run.disputes.is_empty() { continue }
    number = Int(pick) % run.disputes.size
    for move in moves {
      run = after(run, number, move) catch _ { continue }
      if move is :approve {
        Terms { claimant, workmate, sheep, .. } = run.disputes[number].terms
        by_hand[claimant] += sheep
        by_hand[workmate] -= sheep
      }
    }

    expect run.counts() == by_hand and by_hand.all(count => count >= 0)
  }
}

// A run that no mutation need have made, for the tests of the store's rules.
pub fn forged(
  written: List<HeadCount>,
  disputes: List<Dispute>,
  recounts: List<Recount> = [],
) -> Run {
  Run { farmer_count: written.sum(), written, written_at: dawn, disputes, recounts }
}

// One day's stands, claims and recounts, as one person sees them. The tally and the list of claims
// both draw on this.
import server/backend { User }
import ../share/cards {
  Answer, ClaimCard, ClaimId, RecountAnswer, RecountCard, RecountId, Shearer, Shift, Side,
}
import ../share/names { Name }
import ../share/shed { RunNumber, run_numbers }
import ./access
import ./day { Day }
import ./dispute { Author, Party, Stand, Step, Terms }
import ./pace
import ./recount { Recount, RecountStep }
import ./run { Run }
import ./state { State }

pub type Board {
  day_id: Text,
  party: Party,
  account_ids: List<Text?>,  // by stand
  pub readonly day: Day,
  pub readonly shearers: List<Shearer>,    // by stand
  pub readonly runs: Map<RunNumber, Run>,  // those that have been written up
}

pub fn Board.new(db: State, user: User, day_id: Str) -> Board {
  claim if succeeds {
    every number: RunNumber { result.runs.get(number) == db.runs.row((day_id, number)) }
  }

  day = access.day(db, access.viewer(db, user), day_id)
  party = db.party_to(day_id, user.id, user.role)
  account_ids = db.accounts_on(day)
  var shearers = List<Shearer>(), runs = Map<RunNumber, Run>()
  for stand, id in day.stands {
    shearers.push(Shearer {
      stand,
      name: db.shearer_name(id),
      usual: pace.usual(db, id, day),
      is_me: party.stand == stand,
      has_account: account_ids[stand] is not none,
    })
  }

  for number in run_numbers {
    if db.runs.get((day_id, number)) is some(run) { runs[number] = run }
  }

  Board { day_id, party, account_ids, day, shearers, runs }
}

// Every claim of the day, by run and then in the order that they were made.
pub fn Board.claim_cards(self, now: Moment) -> List<ClaimCard> {
  var cards = List<ClaimCard>()
  for run_number, run in @runs {
    for number, dispute in run.disputes {
      (terms, moves) = (dispute.terms, dispute.moves_for(@party, @account_ids, now))
      cards.push(ClaimCard {
        id: ClaimId { day_id: @day_id, run: run_number, number },
        date: @day.date,
        farm: Name(@day.farm),
        claimant: @side(run, terms.claimant),
        workmate: @side(run, terms.workmate),
        sheep: terms.sheep,
        reason: terms.reason,
        made_at: terms.made_at,
        is_by_former_account: @is_former_account(terms.made_by, terms.claimant),
        stage: dispute.stage,
        has_lapsed: dispute.has_lapsed(@account_ids),
        may_claim_again: run.has_claims_left(terms.claimant),
        answers: dispute.steps.map(step => @answer(terms, step)),
        moves,
        is_my_turn: moves.any(move => move is :agree | :turn_down),
      })
    }
  }

  cards
}

fn Board.answer(self, terms: Terms, step: Step) -> Answer {
  is_by_former_account = match step.move {
    :agree | :refuse => @is_former_account(step.made_by, terms.workmate)
    :withdraw => @is_former_account(step.made_by, terms.claimant)
    :approve | :turn_down | :strike_out => false
  }

  Answer { move: step.move, at: step.at, remark: step.remark, is_by_former_account }
}

// Every recount of the day, in the same order.
pub fn Board.recount_cards(self) -> List<RecountCard> {
  var cards = List<RecountCard>()
  for run_number, run in @runs {
    for number, recount in run.recounts {
      (id, is_open) =
        (RecountId { day_id: @day_id, run: run_number, number }, recount.stage is :open)
      counts = if is_open { run.counts() } else { recount.settled_on }
      moves = recount.moves_for(@party, @account_ids)
      cards.push(RecountCard {
        id,
        date: @day.date,
        farm: Name(@day.farm),
        shifts: @shifts(recount, counts),
        farmer_before: counts.sum(),
        farmer_after: recount.terms.farmer_count,
        reason: recount.terms.reason,
        made_at: recount.terms.made_at,
        stage: recount.stage,
        awaited: if is_open {
          recount.awaited(@account_ids).map(it => copy @shearers[it])
        } else {
          []
        },
        answers: recount.steps.map(step => @recount_answer(step)),
        moves,
        is_my_turn: moves.any(move => move is :agree(_) | :approve),
      })
    }
  }

  cards
}

fn Board.shifts(self, recount: Recount, counts: [Int]) -> List<Shift> {
  var shifts = List<Shift>()
  for stand, change in recount.terms.changes {
    if change == 0 { continue }
    shifts.push(Shift { side: Side { shearer: @shearers[stand], count: counts[stand] }, change })
  }

  shifts
}

fn Board.recount_answer(self, step: RecountStep) -> RecountAnswer {
  RecountStep { move, at, remark, made_by } = step
  var answer = RecountAnswer { move, at, remark, name: none, is_by_former_account: false }
  if move is :agree(stand) | :refuse(stand) {
    answer.name = @shearers[stand].name
    answer.is_by_former_account = @is_former_account(made_by, stand)
  }

  answer
}

fn Board.is_former_account(self, author: Author, stand: Stand) -> Bool {
  author is not none and author != @account_ids[stand]
}

fn Board.side(self, run: Run, stand: Stand) -> Side {
  Side { shearer: @shearers[stand], count: run.count(stand) }
}

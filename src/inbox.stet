// Claims and recounts from every day, sorted by whose turn it is.
import server/backend { Now, User }
import ../share/cards { Card }
import ./access
import ./board { Board }
import ./state { State }

// The open ones have the oldest first, and the settled ones the newest.
pub data Inbox { mine: List<Card>, others: List<Card>, settled: List<Card> }

// Older ones are still on their own day's tally.
const days_of_settled_claims = 7

export query list(user: User, db: State, now: Now) -> Inbox {
  claim if succeeds { access.is_let_in(db, user) }

  open = open_cards(db, user, now)
  recent_days = db.days.all_by(it => it.date).reversed().limit(days_of_settled_claims).keys()
  settled = cards_of(db, user, recent_days, now).filter(card => not card.is_open())
  Inbox {
    mine: open.filter(card => card.is_my_turn()),
    others: open.filter(card => not card.is_my_turn()),
    settled: settled.sorted_by(card => card.last_moved_at()).reversed(),
  }
}

// How many are waiting for this person. Every screen asks, so it's 0 for a newcomer.
export query count(user: User, db: State, now: Now) -> Int {
  claim if not access.is_let_in(db, user) { succeeds and result == 0 }

  _ = access.viewer(db, user) catch _ { return 0 }
  open_cards(db, user, now).count(card => card.is_my_turn())
}

fn open_cards(db: State, user: User, now: Moment) -> List<Card> {
  _ = access.viewer(db, user)
  var day_ids = Set<Text>()
  for (day_id, _) in db.runs.all_by(it => it.open).keys() { day_ids.add(day_id) }
  cards_of(db, user, day_ids.into_list(), now)
    .filter(card => card.is_open())
    .sorted_by(card => card.made_at())
}

fn cards_of(db: State, user: User, day_ids: [Text], now: Moment) -> List<Card> {
  day_ids.flat_map(day_id => {
    board = Board(db, user, day_id)
    board.claim_cards(now).map(card => Card.dispute(card))
      + board.recount_cards().map(card => Card.recount(card))
  })
}

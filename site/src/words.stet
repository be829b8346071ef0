// How the screens write figures, dates and the state of a claim or a recount.
import locale
import time
import ../../share/cards { Card, ClaimCard, RecountCard }
import ../../share/shed { Dollars }
import ../../share/stages { Move, RecountMove }

// A gang is paid in the dollars of wherever it works, so this names no currency.
pub fn dollars(amount: Dollars) -> Text {
  "${(amount.units / 100).with_commas()}.{(amount.units % 100).zero_pad(2)}"
}

expect dollars(1234.05) == "$1,234.05" and dollars(0.00) == "$0.00"

const weekdays: [Str] = ["Mon", "Tue", "Wed", "Thu", "Fri", "Sat", "Sun"]

pub fn day_name(date: time.Date) -> Text { "{weekdays[date.weekday() - 1]}, {locale.date(date)}" }

pub fn pace(usual: Int?) -> Text {
  if usual is some(count) { "usually {count}" } else { "no usual pace yet" }
}

pub fn claim_title(card: ClaimCard) -> Text {
  verb = if card.stage.is_open() { "claims" } else { "claimed" }
  "{card.claimant.shearer.name} {verb} {card.sheep} from {card.workmate.shearer.name}"
}

pub table claim_verb(move: Move) -> Str {
  :agree      => "Agree"
  :refuse     => "Refuse"
  :approve    => "Approve"
  :turn_down  => "Turn down"
  :withdraw   => "Withdraw"
  :strike_out => "Strike out"
}

// This is for a claim that's still open.
pub fn next_on_claim(card: ClaimCard) -> Text {
  match card.stage {
    :with_workmate if card.is_my_turn => "Yours to answer."
    :with_workmate => "{card.workmate.shearer.name} to answer."
    _ if card.has_lapsed and card.is_my_turn => "No longer agreed. Yours to turn down."
    _ if card.has_lapsed => "No longer agreed. With the contractor."
    _ if card.is_my_turn => "Agreed. Yours to decide."
    else => "Agreed. Contractor to decide."
  }
}

pub fn recount_title(card: RecountCard) -> Text { "Recount of run {card.id.run}" }

pub table recount_verb(move: RecountMove) -> Str {
  :agree(_)  => "Agree"
  :refuse(_) => "Refuse"
  :approve   => "Approve"
  :withdraw  => "Withdraw"
}

// This is for a recount that's still open.
pub fn next_on_recount(card: RecountCard) -> Text {
  if card.awaited.is_empty() {
    agreed = if card.answers.is_empty() { "" } else { "Agreed. " }
    if card.is_my_turn { return "{agreed}Yours to decide." }

    // A contractor can withdraw one that changes her own count, but not approve it.
    who = if card.moves.has(:withdraw) { "Another contractor" } else { "Contractor" }
    return "{agreed}{who} to decide."
  }

  others = card.awaited.filter(it => not it.is_me).map(it => "{it.name}")
  if others.is_empty() { return "Yours to answer." }
  me: List<Text> = if card.is_my_turn { ["You"] } else { [] }
  "{locale.list(me + others)} to answer."
}

// Such as "1 claim is", or "2 claims and 1 recount are".
pub fn how_many_are(cards: [Card]) -> Text {
  recounts = cards.count(it => it is :recount(_))
  kinds = [(cards.size - recounts, "claim", "claims"), (recounts, "recount", "recounts")]
  "{how_many(kinds)} {if cards.size == 1 { "is" } else { "are" }}"
}

// Such as "1 open recount", or "2 open claims and 1 open recount".
pub fn how_many_open(claims: Int, recounts: Int) -> Text {
  how_many([(claims, "open claim", "open claims"), (recounts, "open recount", "open recounts")])
}

// Each kind is a count, with its noun for one and for many. Those with none are left out.
fn how_many(kinds: [(Int, Str, Str)]) -> Text {
  locale.list(kinds.filter(it => it.0 > 0).map(((count, one, many)) => count.with_noun(one, many)))
}

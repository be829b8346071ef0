// How the screens write figures, dates and the state of a claim.
import locale
import time
import ../../share/shed { Dollars }
import ../../share/stages { Move }
import ../../src/board { ClaimCard }

// A gang is paid in the dollars of wherever it works, so this names no currency.
pub fn dollars(amount: Dollars) -> Text {
  "${(amount.units / 100).with_commas()}.{(amount.units % 100).zero_pad(2)}"
}

expect dollars(1234.05) == "$1,234.05" and dollars(0.00) == "$0.00"

const weekdays: [Str] = ["Mon", "Tue", "Wed", "Thu", "Fri", "Sat", "Sun"]

pub fn day_name(date: time.Date) -> Text { "{weekdays[date.weekday() - 1]}, {locale.date(date)}" }

pub fn pace(usual: Int?) -> Text {
  if usual is some(count) { "usually {count}" } else { "no usual pace yet" }
}

pub fn claim_title(card: ClaimCard) -> Text {
  verb = if card.stage.is_open() { "claims" } else { "claimed" }
  "{card.claimant.shearer.name} {verb} {card.sheep} from {card.workmate.shearer.name}"
}

pub table verb(move: Move) -> Str {
  :agree      => "Agree"
  :refuse     => "Refuse"
  :approve    => "Approve"
  :turn_down  => "Turn down"
  :withdraw   => "Withdraw"
  :strike_out => "Strike out"
}

// This is for a claim that's still open.
pub fn next_to_answer(card: ClaimCard) -> Text {
  match card.stage {
    :with_workmate if card.is_my_turn => "Yours to answer."
    :with_workmate => "{card.workmate.shearer.name} to answer."
    _ if card.has_lapsed and card.is_my_turn => "No longer agreed. Yours to turn down."
    _ if card.has_lapsed => "No longer agreed. With the contractor."
    _ if card.is_my_turn => "Agreed. Yours to decide."
    else => "Agreed. Contractor to decide."
  }
}

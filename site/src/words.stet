// How the screens write figures and dates.
import locale
import time
import ../../share/shed { Dollars }

// A gang is paid in the dollars of wherever it works, so this names no currency.
pub fn dollars(amount: Dollars) -> Text {
  "${(amount.units / 100).with_commas()}.{(amount.units % 100).zero_pad(2)}"
}

expect dollars(1234.05) == "$1,234.05" and dollars(0.00) == "$0.00"

const weekdays: [Str] = ["Mon", "Tue", "Wed", "Thu", "Fri", "Sat", "Sun"]

pub fn day_name(date: time.Date) -> Text { "{weekdays[date.weekday() - 1]}, {locale.date(date)}" }

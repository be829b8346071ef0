// The words of the shed, which both the page and the server use.

// The sort of sheep that a day's shearing is on. It decides the rate, and how fast people go.
pub table Flock | label: Str {
  ewes          | "Ewes"
  hoggets       | "Hoggets"
  lambs         | "Lambs"
}

pub type Dollars = Decimal(2)
pub type Rate = Dollars where 0.01 <= it <= 100.00, "Enter a rate from 0.01 to 100.00."

// What a day has earned the gang, from what each of its stands is paid.
pub fn days_figure(pay_by_stand: List<Dollars>?) -> Dollars? { (try pay_by_stand).sum() }

pub const max_stands = 12

pub const sample_is_closed = "Only the sample's own shearers can have a stand on a sample day. Start a real day for anyone else."

// A day has four runs of two hours.
pub const runs_in_a_day = 4
pub type RunNumber = Int where 1 <= it <= runs_in_a_day
pub const run_numbers: List<RunNumber> = [1, 2, 3, 4]

pub table run_hours(number: RunNumber) -> Str {
  1 => "7:30–9:30"
  2 => "10:00–12:00"
  3 => "1:00–3:00"
  4 => "3:30–5:30"
}

// The figures and sentences that the tally's screen works out from a day.
import locale
import ../../share/cards { Card, RecountCard }
import ../../share/shed { days_figure, runs_in_a_day }
import ../../src/tally { Tally, TallyRun }
import ./words { dollars }

pub fn run(tally: Tally, number: Int) -> read TallyRun? {
  tally.runs.first_where(it => it.number == number)
}

// Whether a run has ever been written up, even if it was then rubbed out.
pub fn has_counts(tally: Tally) -> Bool {
  not tally.runs.is_empty() or not tally.rubbed_out.is_empty()
}

// The other counts that a stand had in a run before it was rubbed out, oldest first and each once.
pub fn earlier_counts(tally: Tally, number: Int, stand: Int, written: Int) -> List<Int> {
  counts =
    tally.rubbed_out.filter(it => it.number == number).filter_map(it => it.written.get(stand))
  Set.of(counts.map(count => Int(count)).filter(count => count != written)).into_list()
}

pub fn farmer_total(tally: Tally) -> Int { tally.runs.sum(it => it.farmer_count) }

pub fn in_dispute(tally: Tally) -> Int { tally.runs.sum(it => it.cells.sum(cell => cell.losing)) }

pub fn open_recount(tally: Tally, number: Int) -> read RecountCard? {
  tally.recounts.first_where(it => it.id.run == number and it.stage is :open)
}

pub fn has_open_recount(tally: Tally) -> Bool { tally.recounts.any(it => it.stage is :open) }

// The day's open cards, or its settled ones. They go by run, with its recounts before its claims.
pub fn cards(tally: Tally, is_open: Bool) -> List<Card> {
  recounts = tally.recounts.filter(it => (it.stage is :open) == is_open)
  claims = tally.claims.filter(it => it.stage.is_open() == is_open)
  both = recounts.map(it => Card.recount(it)) + claims.map(it => Card.dispute(it))
  both.sorted_by(card => card.run())
}

// How far each thing in the drawing reaches, in sheep.
pub fn extents(tally: Tally) -> List<Int> {
  tally.runs.flat_map(it => it.cells.map(cell => cell.count + cell.gaining))
    + tally.shearers.filter_map(shearer => shearer.usual)
}

pub fn headline(tally: Tally) -> Text {
  Tally { flock, farm, .. } = tally
  if tally.runs.is_empty() and not tally.is_signed_off { return "{flock.label} to shear at {farm}" }
  "{farmer_total(tally).with_commas()} {flock.name} shorn at {farm}"
}

// The line under the headline, which says how far the day has got and who is ahead.
pub fn summary(tally: Tally) -> Text {
  if not has_counts(tally) { return "The first run hasn't been counted out yet." }
  if tally.runs.is_empty() { return "Every count that was written has been rubbed out." }
  best = tally.totals.max() else 0
  leaders = tally.shearers.filter(it => tally.totals[it.stand] == best).map(it => "{it.name}")
  verb = if leaders.size == 1 { "has" } else { "share" }
  progress = if tally.runs.size == runs_in_a_day {
    "all four runs"
  } else {
    tally.runs.size.with_noun("run", "runs")
  }

  "After {progress}, {locale.list(leaders)} {verb} the top tally, {best.with_commas()}."
}

// Returns none if the day has no sheep, or no figure that this person is sent.
pub fn earnings(tally: Tally) -> Text? {
  if farmer_total(tally) == 0 { return none }
  amount = dollars(try days_figure(tally.pay))
  if tally.is_signed_off { return "The gang earned {amount}." }
  "The gang has earned {amount} so far."
}

// What the forms for a run and a recount share: a field for a count, and the sum of what's typed.
import ./layout { Field }

pub view CountField(label: Str, ...Field) {
  <Field label={label} inputmode="numeric" required autocomplete="off" .../>
}

pub fn parse_count(text: Str) -> u16? { u16.of(try text.trim().to_int()) }

pub fn sum_against_farmer(total: Int, farmer_count: u16?) -> Text {
  farmers = Int(farmer_count else return "The stands add up to {total}.")
  if total == farmers {
    return "The stands add up to {total}, which matches the farmer."
  }

  direction = if total > farmers { "more" } else { "fewer" }
  "The stands add up to {total}, which is {(total - farmers).abs()} {direction} than the farmer."
}

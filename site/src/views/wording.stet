// How the page puts errors into words and colors.
import ../rules/intervals

pub fn sign(units: Int) -> Str {
  if units > 0 { "+" } else if units < 0 { "−" } else { "" }
}

pub fn signed(units: Int) -> Text { "{sign(units)}{units.abs()}" }

pub fn width(error: Int) -> Text {
  if error == 0 { return "pure" }

  // with_noun would write "1,095", but the plates and the ledger have no commas.
  amount = error.abs().with_noun("unit", "units").replace(",", "")
  "{amount} {if error > 0 { "wide" } else { "narrow" }}"
}

pub fn cents(units: Int) -> Text { "{intervals.to_cents(units.abs()).to_fixed(1)} cents" }

pub fn change(from: Int, to: Int) -> Text {
  if to == from { return "stay at {from}" }
  "{if to > from { "rise" } else { "fall" }} from {from} to {to}"
}

// This goes from 0 for pure to 1 for as sour as a wolf, and the style sheet turns it into a color.
pub fn sourness(error: Int) -> F64 { min(F64(error.abs()) / 850.0, 1.0).pow(0.8).round_to(2) }

expect [-1, 0, 1095].map(error => width(error)) == ["1 unit narrow", "pure", "1095 units wide"]
expect [4, 5, 6].map(to => change(5, to)) == ["fall from 5 to 4", "stay at 5", "rise from 5 to 6"]

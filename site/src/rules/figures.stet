// Writes quantities as a cook would read them. Nothing is ever worked out from these roundings.
import unicode
import ./needs { Millionths, one, quarter }
import ./plan { Unit }
import ./words { plural }

pub fn whole(count: i128) -> Text {
  if count < 1000 { "{count}" } else { "{whole(count / 1000)},{Int(count % 1000).zero_pad(3)}" }
}

pub fn naira(amount: i128) -> Text { "₦{whole(amount)}" }

// Rounds to three significant figures, though never to more than a whole one.
pub fn number(value: Millionths) -> Text {
  var step: Millionths = 1
  while step < one and value >= step * 1000 { step *= 10 }
  rounded = (value + step / 2) / step * step
  var fraction = Int(rounded % one).zero_pad(6)
  while fraction.ends_with("0") { fraction.truncate(fraction.size - 1) }
  if fraction.is_empty() { whole(rounded / one) } else { "{whole(rounded / one)}.{fraction}" }
}

// So many of a measure, as in "2.5 dericas", or "2 × 1/2 bag" if its name could run into the count.
pub fn counted(value: Millionths, measure: Str) -> Text { with_measure(number(value), measure) }

// The same for a whole number of quarters from 1 up, as in "2½ dericas".
pub fn in_quarters(value: Millionths, measure: Str) -> Text {
  require value >= one and value % quarter == 0

  fraction = ["", "¼", "½", "¾"][Int(value % one / quarter)]
  with_measure("{whole(value / one)}{fraction}", measure)
}

fn with_measure(shown: Str, measure: Str) -> Text {
  if unicode.split_prefix_where(measure, unicode.is_letter).0.is_empty() {
    return "{shown} × {measure}"
  }

  if shown == "1" { "1 {measure}" } else { "{shown} {plural(measure)}" }
}

pub fn quantity(value: Millionths, unit: Unit) -> Text {
  is_small = 0 < value < one
  match unit {
    :kg => if is_small { counted(value * 1000, "g") } else { counted(value, "kg") }
    :litre => if is_small { counted(value * 1000, "ml") } else { counted(value, "litre") }
    :piece => counted(value, "piece")
  }
}

expect naira(1_002_030) == "₦1,002,030"
expect number(0) == "0" and number(1250) == "0.00125" and number(12_350_000) == "12.4"
expect number(9_999_999) == "10" and number(1_234_500_000) == "1,235"
expect counted(999_999, "bunch") == "1 bunch" and counted(2_500_000, "bunch") == "2.5 bunches"
expect quantity(250_000, :kg) == "250 g" and quantity(1_500_000, :litre) == "1.5 litres"

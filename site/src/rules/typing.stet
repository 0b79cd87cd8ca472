// Quantities as they're typed in a field, where a cook may well write "1 1/2".
import ./plan { Quantity }

pub fn read_quantity(text: Str) -> Quantity? {
  match text.words().list() {
    [only] => if only.has('/') {
      read_fraction(only)
    } else {
      Quantity.read(if only.starts_with(".") { "0{only}" } else { only })
    }
    [whole, fraction] => {
      _ = try whole.parse_digits(10)
      (try Quantity.read(whole)).checked_add(try read_fraction(fraction))
    }
    else => none
  }
}

// It's rounded down, so that thirds never add up to more than the whole.
fn read_fraction(text: Str) -> Quantity? {
  (top, some(bottom)) = text.cut('/') else return none
  Quantity.from_ratio(try top.parse_digits(10), try bottom.parse_digits(10), :down)
}

// Leaves off the zeros, since 50.000 looks like fifty thousand.
pub fn write_quantity(quantity: Quantity) -> Text {
  var text = "{quantity}"
  while text.ends_with("0") { text.truncate(text.size - 1) }
  text.strip_suffix(".") else text
}

test "decimals and fractions are read" {
  expect read_quantity(each("1.5", " 1 1/2 ", "3/2")) == 1.5
  expect read_quantity(".5") == 0.5 and read_quantity("2/3") == 0.666
  expect read_quantity(each("", "1/0", "1 2", "1,5", "-1 1/2", "two")) is none
  expect write_quantity(50) == "50" and write_quantity(0) == "0"
}

test "a quantity reads back as it's written" (thousandths: u32) {
  quantity = Quantity.units(thousandths)
  expect read_quantity(write_quantity(quantity)) == quantity
}

import ../example
import ./plan { Amount, Measure }
import ./random_edits { cards_both_ways }
import ./small_plans { SmallDish, wake }

const cup = Measure { id: 1, name: "cup", size: 1 }
const flour = Ingredient { id: 1, name: "Flour", measures: [cup] }

fn sold_by(size: Amount) -> Ingredient {
  Ingredient { ..flour, measures: [cup, Measure { id: 2, name: "bag", size, is_sold: true }] }
}

// There's one card, with room to spare, and each line's exact share is what's written.
fn thousandths_on_card(food: Ingredient, written: [(Amount, Str)]) -> List<i128> {
  lines = written.map(((amount, measure)) => (food.name, amount, Text(measure)))
  party = wake([SmallDish { lines }], ingredients: [food])
  cards_both_ways(party)[0][0].lines.map(line => line.amount / 1000)
}

test "an amount goes up only if what's bought covers it, and just enough will do" {
  expect thousandths_on_card(sold_by(1.25), [(1.15, "cup")]) == [1250]
  expect thousandths_on_card(sold_by(1.249), [(1.15, "cup")]) == [1150]
}

test "the store counts, and trimming comes off it and off what's bought" {
  food = Ingredient { ..sold_by(2), trim_loss: 50 }
  expect thousandths_on_card(Ingredient { ..food, in_store: 0.5 }, [(1.15, "cup")]) == [1250]
  expect thousandths_on_card(Ingredient { ..food, in_store: 0.499 }, [(1.15, "cup")]) == [1150]
}

test "earlier lines go up first, and what one can't have is left for the next" {
  written: List<(Amount, Str)> = [(1.15, "cup"), (1.15, "cup"), (1.2, "cup")]
  expect thousandths_on_card(sold_by(3.65), written) == [1250, 1150, 1250]
}

test "a line can have what a later one gives up, but not what a later one in kilos needs" {
  expect thousandths_on_card(sold_by(2.3), [(1.2, "cup"), (1.1, "cup")]) == [1250, 1000]
  expect thousandths_on_card(sold_by(2.3), [(1.2, "cup"), (1.1, "kg")]) == [1200, 1100]
}

test "a line with no conversion isn't limited" {
  expect thousandths_on_card(sold_by(1.15), [(1.15, "cup"), (1.15, "handful")]) == [1150, 1250]
}

test "nor is an ingredient with no market measure, unless the store has enough of it" {
  expect thousandths_on_card(Ingredient { ..flour, in_store: each(0, 1.149) }, [(1.15, "cup")])
    == [1250]
  expect thousandths_on_card(Ingredient { ..flour, in_store: 1.15 }, [(1.15, "cup")]) == [1150]
}

test "the example as it opens has the room and the food for every nearest figure" {
  party = example.party()
  for line in cards_both_ways(party)[0].flat_map(card => card.lines) {
    figure = rounding.raised_if_room(line.use, party.ingredients, 1_000_000)
      else rounding.lowered(line.use, party.ingredients)
    expect line.amount == figure.amount
  }
}

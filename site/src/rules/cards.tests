import ../example
import ./buying
import ./plan { Amount, Measure, Pot }
import ./plan_cards { cards_both_ways, cards_for }
import ./random_edits { Step, example_after }
import ./servings
import ./small_plans { SmallDish, Written, wake }

const cup = Measure { id: 1, name: "cup", size: 1 }
const flour = Ingredient { id: 1, name: "Flour", measures: [cup] }

fn sold_by(size: Amount) -> Ingredient {
  Ingredient { ..flour, measures: [cup, Measure { id: 2, name: "bag", size, is_sold: true }] }
}

// There's one card, with room to spare, and each line's exact share is what's written.
fn thousandths_on_card(food: Ingredient, written: [(Amount, Str)]) -> List<i128> {
  lines = written.map(((amount, measure)) => (food.name, amount, Text(measure)))
  party = wake([SmallDish { lines }], ingredients: [food])
  cards_for(party)[0].lines.map(line => line.amount / 1000)
}

test "an amount goes up only if what's bought covers it, and just enough will do" {
  expect thousandths_on_card(sold_by(1.25), [(1.15, "cup")]) == [1250]
  expect thousandths_on_card(sold_by(1.249), [(1.15, "cup")]) == [1150]
}

test "the store helps an amount go up, and trimming comes off it and off what's bought" {
  food = Ingredient { ..sold_by(2), trim_loss: 50 }
  expect thousandths_on_card(Ingredient { ..food, in_store: 0.5 }, [(1.15, "cup")]) == [1250]
  expect thousandths_on_card(Ingredient { ..food, in_store: 0.499 }, [(1.15, "cup")]) == [1150]
}

test "earlier lines go up first, and what one can't have is left for the next" {
  written: List<(Amount, Str)> = [(1.15, "cup"), (1.15, "cup"), (1.2, "cup")]
  expect thousandths_on_card(sold_by(3.65), written) == [1250, 1150, 1250]
}

test "a line can have what a later one gives up, but not what a later one in kilos needs" {
  expect thousandths_on_card(sold_by(2.3), [(1.2, "cup"), (1.1, "cup")]) == [1250, 1000]
  expect thousandths_on_card(sold_by(2.3), [(1.2, "cup"), (1.1, "kg")]) == [1200, 1100]
}

test "the list doesn't hold down a line with no conversion" {
  expect thousandths_on_card(sold_by(1.15), [(1.15, "cup"), (1.15, "handful")]) == [1150, 1250]
}

test "an ingredient with no market measure isn't held down, unless the store has enough of it" {
  expect thousandths_on_card(Ingredient { ..flour, in_store: each(0, 1.149) }, [(1.15, "cup")])
    == [1250]
  expect thousandths_on_card(Ingredient { ..flour, in_store: 1.15 }, [(1.15, "cup")]) == [1150]
}

// The pot has a twentieth more than the recipe's room. Each 1.2 takes most of that to go up, and
// 1.15 would take more.
test "a line's room doesn't depend on the other lines of its card" {
  measures = [Measure { id: 1, name: "bottle", size: 1 }, Measure { id: 2, name: "keg", size: 2 }]
  oil = Ingredient { id: 1, name: "Oil", unit: :litre, measures }
  pot = Pot { id: 1, name: "Pot", litres: 10.5, fill_line: 100 }
  lines: List<Written> = [
    ("Oil", 1.15, "keg"), ("Oil", 1.2, "keg"), ("Oil", 1.2, "bottle"), ("Oil", 1.1, "keg"),
  ]
  together = [SmallDish { lines }]
  apart = lines.map(line => SmallDish { lines: [line] })
  cards = cards_for(wake(each(together, apart), ingredients: [oil], pots: [pot]))
  expect cards.flat_map(card => card.lines).map(line => line.amount / 1000)
    == [1150, 1250, 1250, 1000]
}

test "the example as it opens has the room and the food for every nearest figure" {
  party = example.party()
  for line in cards_for(party).flat_map(card => card.lines) {
    figure = rounding.raised_if_room(line.use, party.ingredients, 1_000_000)
      else rounding.lowered(line.use, party.ingredients)
    expect line.amount == figure.amount
  }
}

test "what's bought and in the store covers all that the cards call for" (steps: List<Step>) {
  party = example_after(steps)
  items = market.shopping_list(party.ingredients, servings.orders(party))
  for cards in cards_both_ways(party) {
    expect cards.all(card => card.potful.percent_full() <= card.potful.batch.pot.fill_line)
    lines = cards.flat_map(card => card.lines)
    for item in items {
      ingredient = item.ingredient
      own = lines.filter(line => line.use.line.ingredient_id == ingredient.id)
      exact = own.sum(line => line.use.quantity(ingredient) else 0)
      rounded = own.sum(line => line.quantity(ingredient) else 0)
      at_hand = buying.contents(item.lots) + ingredient.in_store.units * 1000
      trimmed = at_hand * (100 - ingredient.trim_loss) / 100

      // The one millionth allows for rounding down after the trimming loss.
      expect item.lacks_market_measure() or trimmed + 1 >= max(exact, rounded)
    }
  }
}

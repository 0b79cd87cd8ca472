import json
import ../example
import ./edits
import ./market
import ./plan { Plan }
import ./plan_cards { cards_for }
import ./reading { read_file }
import ./room
import ./servings

// Each way to write a metric measure, after its shortest.
const spellings: List<List<Text>> = [
  ["kg", "kilo", "kilogram", "kilogramme"],
  ["g", "gm", "gram", "gramme"],
  ["l", "ltr", "litre", "liter"],
  ["cl", "centilitre", "centiliter"],
  ["ml", "millilitre", "milliliter"],
]

// What comes of a line in this measure: its ingredient's unit, the room, the cards and the list.
fn outcome(food: Str, measure: Str) -> (Unit?, i128, List<i128>, List<(i128, Bool)>) {
  var party = example.party()
  party.courses.truncate(1)
  edits.add_line(edit party, 1, food, 2.52, measure)
  items = market.shopping_list(party.ingredients, servings.orders(party))
  (
    party.ingredient_named(food)?.unit,
    room.least_room(party.courses[0].dishes[0].recipe, party.ingredients),
    cards_for(party).flat_map(card => card.lines).map(line => line.amount),
    items.map(item => (item.to_buy, item.is_flagged())),
  )
}

test "how a metric measure is spelled makes no difference, whatever it measures" {
  row = each(spellings)
  food = each("Water", "Tomatoes", "Palm oil", "Plantain")
  for name in row {
    for typed in [name, "{name}s", name.upper_ascii()] {
      expect (typed, outcome(food, typed)) == (typed, outcome(food, row[0]))
    }
  }
}

test "a file opens with a measure of her own for every spelling" {
  names = spellings.flat_map(row => row)
  measures = List.filled_by(names.size, at => Measure { id: at, name: names[at], size: 2 })
  water = Ingredient { id: 1, name: "Water", unit: each(Unit.all), measures }
  party = Plan { title: "Wake", ingredients: [water] }
  expect read_file(json.encode(party)) == party
}

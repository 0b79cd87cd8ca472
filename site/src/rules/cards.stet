// Rounds all of a party's cards together, since they draw on the same food.
import ./market { Item }
import ./needs { Millionths }
import ./plan { Ingredient }
import ./rounding { Measured, ingredient_of }
import ./schedule { Potful }

// What a cook is handed.
pub data Card { potful: Potful, lines: List<Measured> }

// How much of each ingredient no card calls for yet, by its id. One that has no limit is left out.
type Spare = Map<Int, Millionths>

// What these lines call for of one ingredient. A line with no conversion counts for nothing.
fn drawn(id: Int, lines: [Measured], ingredients: [Ingredient]) -> Millionths {
  lines.sum(line => if line.use.line.ingredient_id == id {
    line.quantity(ingredient_of(line.use, ingredients)) else 0
  } else {
    0
  })
}

// Every line starts with no more than its share, which the list covers. Then each goes up in its
// turn, if it can.
pub fn measure_out(potfuls: [Potful], ingredients: [Ingredient], items: [Item]) -> List<Card> {
  var cards = potfuls.map(potful => Card {
    potful,
    lines: potful.uses().map(use => rounding.lowered(use, ingredients)),
  })

  var spare = Spare()
  for item in items {
    id = item.ingredient.id
    usable = item.usable() else continue
    spare[id] = usable - cards.sum(card => drawn(id, card.lines, ingredients))
  }

  for edit card in cards {
    for edit line in card.lines {
      go_up(edit line, edit spare, ingredients, card.potful.fill_ml())
    }
  }

  cards
}

fn go_up(edit line: Measured, edit spare: Spare, ingredients: [Ingredient], fill_ml: Size) {
  raised = rounding.raised(line.use, ingredients, fill_ml) else return
  ingredient = ingredient_of(line.use, ingredients)
  if edit spare.get(ingredient.id) is some(left)
      and raised.quantity(ingredient) is some(wanted)
      and line.quantity(ingredient) is some(had) {
    if wanted - had > left { return }
    left -= wanted - had
  }

  line = raised
}

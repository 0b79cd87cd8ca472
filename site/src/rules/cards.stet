// Rounds all of a party's cards together, since they draw on the same food. The claims' terms are
// in rounding_spec.stet.
import ./market { Supplies }
import ./needs { Millionths }
import ./plan { Ingredient }
import ./potfuls { Potful, food_in }
import ./rounding { Measured, ingredient_of }
import ./rounding_spec {
  has_its_lines, is_among, is_drawn_from, is_lowered, is_rounded, is_settled, on_card, on_cards,
  weighs_in_order, would_run_short,
}

// What a cook is handed: a potful, with its amounts rounded.
pub data Card { potful: Potful, lines: List<Measured> }

// Every line starts lowered, and so with no more than its share, which the list covers. Then each
// is raised in its turn, if its pot has the room and there's food to spare.
pub fn measure_out(potfuls: [Potful], ingredients: [Ingredient], supplies: Supplies) -> List<Card> {
  claim result.size == potfuls.size
    and every at, card in result { identical(card.potful, potfuls[at]) and has_its_lines(card) }
  claim every card in result {
    every line in card.lines {
      id = line.use.line.ingredient_id
      is_short = supplies.get(id) is some(supply)
        and would_run_short(line, ingredients, supply - on_cards(id, result, ingredients))
      pot = card.potful.batch.pot
      is_rounded(line, ingredients, pot.litres.units * pot.fill_line, is_short)
    }
  }

  // Raising lines never takes the cards past the supply.
  claim every food: Ingredient {
    if is_among(food, ingredients) and supplies.get(food.id) is some(supply) {
      on_cards(food.id, result, ingredients) <= max(supply, food_in(food, potfuls))
    }
  }

  var cards = potfuls.map(potful => new_card(potful, ingredients))
  var spare = left_by(cards, ingredients, supplies)
  spec at_first = spare
  prove every food: Ingredient {
    if is_among(food, ingredients) {
      on_cards(food.id, cards, ingredients) <= food_in(food, potfuls)
    }
  }

  for at in 0..cards.size {
    invariant cards.size == potfuls.size and is_drawn_from(spare, at_first)
    invariant every place, card in cards {
      identical(card.potful, potfuls[place]) and has_its_lines(card) and every line in card.lines {
        if place < at {
          is_settled(line, ingredients, card.potful.fill_ml(), spare)
        } else {
          is_lowered(line, ingredients)
        }
      }
    }

    invariant every id, supply in supplies {
      (spare.get(id) else 0) == supply - on_cards(id, cards, ingredients)
    }

    cards[at].raise_lines(edit spare, ingredients)
  }

  cards
}

// A card starts with all of its lines lowered.
fn new_card(potful: Potful, ingredients: [Ingredient]) -> Card {
  claim identical(result.potful, potful) and has_its_lines(result)
  claim every line in result.lines { is_lowered(line, ingredients) }
  claim every food: Ingredient {
    if is_among(food, ingredients) {
      on_card(food.id, result, ingredients)
        <= needs.by_recipe(food, potful.order.dish.recipe, potful.batch.servings)
    }
  }

  lines = potful.uses().map(use => rounding.lowered(use, ingredients))
  prove every line in lines {
    every food: Ingredient {
      if is_among(food, ingredients) {
        drawn(food.id, line, ingredients)
          <= needs.by_line(food, line.use.line, potful.order.dish.recipe, potful.batch.servings)
      }
    }
  } by {
    weighs_in_order(line, ingredients)
  }

  prove lines.map(line => line.use.line) == potful.order.dish.recipe.lines
  Card { potful, lines }
}

// What's spare of each ingredient once these cards have had theirs.
fn left_by(cards: [Card], ingredients: [Ingredient], supplies: Supplies) -> Supplies {
  claim every id: Int { result.has(id) == supplies.has(id) }
  claim every id, supply in supplies {
    (result.get(id) else 0) == supply - on_cards(id, cards, ingredients)
  }

  var spare = Supplies()
  for id, supply in supplies {
    spare[id] = supply - cards.sum(card => card.lines.sum(line => drawn(id, line, ingredients)))
  }

  spare
}

fn Card.raise_lines(edit self, edit spare: Supplies, ingredients: [Ingredient]) {
  proved require has_its_lines(self) and every line in @lines { is_lowered(line, ingredients) }
  claim identical(@potful, old @potful) and has_its_lines(self)
  claim every line in @lines { is_settled(line, ingredients, @potful.fill_ml(), spare) }
  claim is_drawn_from(spare, old spare)
  claim every id, before in old spare {
    (spare.get(id) else 0) + on_card(id, self, ingredients)
      == before + on_card(id, old self, ingredients)
  }

  for at in 0..@lines.size {
    invariant identical(@potful, old @potful)
      and has_its_lines(self)
      and is_drawn_from(spare, old spare)
    invariant every place, line in @lines {
      if place < at {
        is_settled(line, ingredients, @potful.fill_ml(), spare)
      } else {
        is_lowered(line, ingredients)
      }
    }

    invariant every id, before in old spare {
      (spare.get(id) else 0) + on_card(id, self, ingredients)
        == before + on_card(id, old self, ingredients)
    }

    @lines[at] = raised_if_covered(@lines[at], edit spare, ingredients, @potful.fill_ml())
  }
}

// A raised line takes its extra from what's spare. Nothing limits a line with no conversion, or an
// ingredient that has no supply.
fn raised_if_covered(
  line: Measured,
  edit spare: Supplies,
  ingredients: [Ingredient],
  fill_ml: Size,
) -> Measured {
  proved require is_lowered(line, ingredients)
  claim identical(result.use, line.use) and is_settled(result, ingredients, fill_ml, spare)
  claim is_drawn_from(spare, old spare)
  claim every id, before in old spare {
    (spare.get(id) else 0) + drawn(id, result, ingredients) == before + drawn(id, line, ingredients)
  }

  raised = rounding.raised_if_room(line.use, ingredients, fill_ml) else return line
  id = line.use.line.ingredient_id
  left = spare.get(id) else return raised
  wanted = raised.quantity(ingredient_of(line.use, ingredients)) else return raised
  proof weighs_in_order(line, ingredients)
  proof weighs_in_order(raised, ingredients)
  extra = wanted - drawn(id, line, ingredients)
  if extra > left { return line }
  spare[id] = left - extra
  raised
}

// What a line calls for of the ingredient with this id. One with no conversion counts for nothing.
pub fn drawn(id: Int, line: Measured, ingredients: [Ingredient]) -> Millionths {
  // The other claims count by this, so it's pinned to the quantity that the card shows.
  claim every food: Ingredient {
    if is_among(food, ingredients) and food.id == id and line.use.line.ingredient_id == id {
      result == (line.quantity(food) else 0)
    }
  }

  if line.use.line.ingredient_id != id { return 0 }
  line.quantity(ingredient_of(line.use, ingredients)) else 0
}

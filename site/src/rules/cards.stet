// Rounds all of a party's cards together, since they draw on the same food.
import ./market { Supplies }
import ./measures { size_of }
import ./needs { Millionths }
import ./plan { Ingredient }
import ./rounding { Measured, can_swell, ingredient_of, is_measurable, nearest }
import ./potfuls { Potful, food_in }

// What a cook is handed: a potful, with its amounts rounded.
pub data Card { potful: Potful, lines: List<Measured> }

// What a line calls for of the ingredient with this id. One with no conversion counts for nothing.
fn drawn(id: Int, line: Measured, ingredients: [Ingredient]) -> Millionths {
  // The claims below count by this, so it's pinned to the quantity that the card shows.
  claim every food: Ingredient {
    if is_among(food, ingredients) and food.id == id and line.use.line.ingredient_id == id {
      result == (line.quantity(food) else 0)
    }
  }

  if line.use.line.ingredient_id != id { return 0 }
  line.quantity(ingredient_of(line.use, ingredients)) else 0
}

spec fn on_card(id: Int, card: Card, ingredients: [Ingredient]) -> Int {
  card.lines.sum(line => drawn(id, line, ingredients))
}

pub spec fn on_cards(id: Int, cards: [Card], ingredients: [Ingredient]) -> Int {
  cards.sum(card => on_card(id, card, ingredients))
}

// It's the ingredient that a line with its id gets.
pub spec fn is_among(food: Ingredient, ingredients: [Ingredient]) -> Bool {
  ingredients.first_where(it => it.id == food.id) is some(found) and identical(found, food)
}

// Going up would take more of its ingredient than the cards have `left`.
spec fn would_run_short(line: Measured, ingredients: [Ingredient], left: Int) -> Bool {
  size = size_of(ingredient_of(line.use, ingredients), line.use.line.measure) else return false
  had = drawn(line.use.line.ingredient_id, line, ingredients)
  nearest(line.use, ingredients) * size.units > (had + left) * 1000
}

// A line has its nearest figure, unless that's above it and there isn't the room or the food.
pub spec fn is_rounded(
  line: Measured,
  ingredients: [Ingredient],
  fill_ml: Int,
  is_short: Bool,
) -> Bool {
  has_room = can_swell(nearest(line.use, ingredients), line.use, fill_ml)
  is_measurable(line, ingredients)
    and ((rounding.is_nearest(line, ingredients) and (line.amount <= line.use.amount() or has_room))
      or (rounding.is_held_down(line, ingredients) and (is_short or not has_room)))
}

spec fn is_settled(
  line: Measured,
  ingredients: [Ingredient],
  fill_ml: Int,
  spare: Supplies,
) -> Bool {
  is_short = spare.get(line.use.line.ingredient_id) is some(left)
    and would_run_short(line, ingredients, left)
  is_rounded(line, ingredients, fill_ml, is_short)
}

pub spec fn has_its_lines(card: Card) -> Bool {
  card.lines.size == card.potful.uses().size
    and every at, line in card.lines { identical(line.use, card.potful.uses()[at]) }
}

// No ingredient gains, and none is drawn on past 0.
spec fn is_drawn_from(spare: Supplies, before: Supplies) -> Bool {
  every id: Int {
    spare.has(id) == before.has(id)
      and min(0, before.get(id) else 0) <= (spare.get(id) else 0) <= (before.get(id) else 0)
  }
}

// Every line starts with no more than its share, which the list covers. Then each goes up in its
// turn, if it can.
pub fn measure_out(potfuls: [Potful], ingredients: [Ingredient], supplies: Supplies) -> List<Card> {
  claim result.size == potfuls.size
    and every at, card in result { identical(card.potful, potfuls[at]) and has_its_lines(card) }
  claim every card in result {
    every line in card.lines {
      id = line.use.line.ingredient_id
      is_short = supplies.get(id) is some(supply)
        and would_run_short(line, ingredients, supply - on_cards(id, result, ingredients))
      pot = card.potful.batch.pot
      is_rounded(line, ingredients, pot.litres.units * pot.fill_line, is_short)
    }
  }

  // Going up never takes the cards past the supply.
  claim every food: Ingredient {
    if is_among(food, ingredients) and supplies.get(food.id) is some(supply) {
      on_cards(food.id, result, ingredients) <= max(supply, food_in(food, potfuls))
    }
  }

  var cards = potfuls.map(potful => lowered(potful, ingredients))
  var spare = left_by(cards, ingredients, supplies)
  spec at_first = spare
  prove every food: Ingredient {
    if is_among(food, ingredients) {
      on_cards(food.id, cards, ingredients) <= food_in(food, potfuls)
    }
  }

  for at in 0..cards.size {
    invariant cards.size == potfuls.size and is_drawn_from(spare, at_first)
    invariant every place, card in cards {
      identical(card.potful, potfuls[place]) and has_its_lines(card) and every line in card.lines {
        if place < at {
          is_settled(line, ingredients, card.potful.fill_ml(), spare)
        } else {
          rounding.is_lowered(line, ingredients)
        }
      }
    }

    invariant every id, supply in supplies {
      (spare.get(id) else 0) == supply - on_cards(id, cards, ingredients)
    }

    cards[at].go_up(edit spare, ingredients)
  }

  cards
}

fn lowered(potful: Potful, ingredients: [Ingredient]) -> Card {
  claim identical(result.potful, potful) and has_its_lines(result)
  claim every line in result.lines { rounding.is_lowered(line, ingredients) }
  claim every food: Ingredient {
    if is_among(food, ingredients) {
      on_card(food.id, result, ingredients)
        <= needs.by_recipe(food, potful.order.dish.recipe, potful.batch.servings)
    }
  }

  lines = potful.uses().map(use => rounding.lowered(use, ingredients))
  prove every line in lines {
    every food: Ingredient {
      if is_among(food, ingredients) {
        drawn(food.id, line, ingredients)
          <= needs.by_line(food, line.use.line, potful.order.dish.recipe, potful.batch.servings)
      }
    }
  } by {
    rounding.weighs_in_order(line, ingredients)
  }

  prove lines.map(line => line.use.line) == potful.order.dish.recipe.lines
  Card { potful, lines }
}

fn left_by(cards: [Card], ingredients: [Ingredient], supplies: Supplies) -> Supplies {
  claim every id: Int { result.has(id) == supplies.has(id) }
  claim every id, supply in supplies {
    (result.get(id) else 0) == supply - on_cards(id, cards, ingredients)
  }

  var spare = Supplies()
  for id, supply in supplies {
    spare[id] = supply - cards.sum(card => card.lines.sum(line => drawn(id, line, ingredients)))
  }

  spare
}

fn Card.go_up(edit self, edit spare: Supplies, ingredients: [Ingredient]) {
  proved require has_its_lines(self)
    and every line in @lines { rounding.is_lowered(line, ingredients) }
  claim identical(@potful, old @potful) and has_its_lines(self)
  claim every line in @lines { is_settled(line, ingredients, @potful.fill_ml(), spare) }
  claim is_drawn_from(spare, old spare)
  claim every id, before in old spare {
    (spare.get(id) else 0) + on_card(id, self, ingredients)
      == before + on_card(id, old self, ingredients)
  }

  for at in 0..@lines.size {
    invariant identical(@potful, old @potful)
      and has_its_lines(self)
      and is_drawn_from(spare, old spare)
    invariant every place, line in @lines {
      if place < at {
        is_settled(line, ingredients, @potful.fill_ml(), spare)
      } else {
        rounding.is_lowered(line, ingredients)
      }
    }

    invariant every id, before in old spare {
      (spare.get(id) else 0) + on_card(id, self, ingredients)
        == before + on_card(id, old self, ingredients)
    }

    @lines[at] = gone_up(@lines[at], edit spare, ingredients, @potful.fill_ml())
  }
}

fn gone_up(
  line: Measured,
  edit spare: Supplies,
  ingredients: [Ingredient],
  fill_ml: Size,
) -> Measured {
  proved require rounding.is_lowered(line, ingredients)
  claim identical(result.use, line.use) and is_settled(result, ingredients, fill_ml, spare)
  claim is_drawn_from(spare, old spare)
  claim every id, before in old spare {
    (spare.get(id) else 0) + drawn(id, result, ingredients) == before + drawn(id, line, ingredients)
  }

  raised = rounding.raised(line.use, ingredients, fill_ml) else return line
  id = line.use.line.ingredient_id
  left = spare.get(id) else return raised
  wanted = raised.quantity(ingredient_of(line.use, ingredients)) else return raised
  proof rounding.weighs_in_order(line, ingredients)
  proof rounding.weighs_in_order(raised, ingredients)
  extra = wanted - drawn(id, line, ingredients)
  if extra > left { return line }
  spare[id] = left - extra
  raised
}

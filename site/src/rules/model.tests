// Compares whole plans with a slow, plain reading of the README, which calls none of the rules.
import ./buying { Lot }
import ./edits
import ./figures
import ./market
import ./plan { Amount, Course, Dish, Group, Ingredient, Line, Plan, Pot }
import ./plan_cards { cards_both_ways }
import ./potfuls { Potful }
import ./random_edits { Step, example_after }
import ./room
import ./servings
import ./wording

// Each dish gets its share rounded down, and the odd servings go to those that lost the most.
fn shares(course: Course, group: Group) -> List<Int> {
  wanted = (group.guests * (course.helpings.get(group.id)?.units else 100) + 99) / 100
  var scores =
    course.dishes.map(it => if it.is_served { Int(it.appetites.get(group.id) else 5) } else { 0 })
  if scores.sum() == 0 {
    scores = course.dishes.map(it => if it.is_served { 1 } else { 0 })
  }

  whole = scores.sum()
  if whole == 0 { return scores }

  var given = scores.map(score => wanted * score / whole)
  while given.sum() < wanted {
    var neediest = 0
    for at in 0..scores.size {
      if wanted * scores[at] - given[at] * whole
          > wanted * scores[neediest] - given[neediest] * whole {
        neediest = at
      }
    }

    given[neediest] += 1
  }

  given
}

fn cooked(party: Plan) -> List<(Dish, Int)> {
  var found = List<(Dish, Int)>()
  for course in party.courses {
    for at, dish in course.dishes {
      count = party.groups.sum(group => shares(course, group)[at])
      if count > 0 { found.push((dish, count)) }
    }
  }

  found
}

// This is enough for the words that the example and the steps use.
fn singular(word: Str) -> Text {
  lower = word.lower_ascii()
  lower.strip_suffix("s") else lower
}

fn thousandths_in(ingredient: Ingredient, word: Str) -> Int? {
  match (ingredient.unit, singular(word)[..]) {
    (:kg, "kg") | (:litre, "litre") => 1000
    (:kg, "g") | (:litre, "ml") => 1
    else => (try (try ingredient.measures.first_where(
      it => singular(it.name) == singular(word)
    )).size).units
  }
}

// `to_buy` is in millionths.
data Entry { name: Text, to_buy: i128, unknown: Set<Text> }

fn entry_for(ingredient: Ingredient, dishes: [(Dish, Int)]) -> Entry? {
  var is_used = false, in_pots: i128 = 0, unknown = Set<Text>()
  for (dish, count) in dishes {
    recipe = dish.recipe
    yield_ml = recipe.litres.units * 100 * (100 - recipe.cooking_loss) / 100
    for line in recipe.lines {
      if line.ingredient_id != ingredient.id { continue }
      is_used = true
      if thousandths_in(ingredient, line.measure) is some(size) {
        in_pots += i128(line.amount.units) * size * count * recipe.portion_ml / yield_ml
      } else {
        unknown.add(singular(line.measure))
      }
    }
  }

  if not is_used { return none }
  for measure in ingredient.measures {
    if measure.is_sold and thousandths_in(ingredient, measure.name) is none {
      unknown.add(singular(measure.name))
    }
  }

  to_buy = max(0, in_pots * 100 / (100 - ingredient.trim_loss) - ingredient.in_store.units * 1000)
  Entry { name: ingredient.name, to_buy, unknown }
}

test "the servings and the list agree with a plain model" (steps: List<Step>) {
  party = example_after(steps)
  dishes = cooked(party)
  orders = servings.orders(party)
  expect orders.map(it => (it.dish.id, Int(it.servings)))
    == dishes.map(((dish, count)) => (dish.id, count))

  items = market.shopping_list(party.ingredients, orders)
  listed = items.map(item => Entry {
    name: item.ingredient.name,
    to_buy: item.to_buy,
    unknown: Set.of(item.unknown_measures().map(singular)),
  })

  expect listed == party.ingredients.filter_map(it => entry_for(it, dishes))
}

// The millionths of each measure that has no conversion, by its first spelling.
fn unconverted(ingredient: Ingredient, dishes: [(Dish, Int)]) -> Map<Text, i128> {
  var in_pots = Map<Text, i128>()
  for (dish, count) in dishes {
    recipe = dish.recipe
    yield_ml = recipe.litres.units * (100 - recipe.cooking_loss)
    for line in recipe.lines {
      if line.ingredient_id == ingredient.id and thousandths_in(ingredient, line.measure) is none {
        name = copy (in_pots.keys().first_where(it => singular(it) == singular(line.measure))
          else line.measure)
        in_pots.get_or_insert(name, 0) += i128(line.amount.units) * 1000 * count * recipe.portion_ml
          / yield_ml
      }
    }
  }

  in_pots
}

test "she's sent once for each measure with no conversion, with enough to trim" (
  steps: List<Step>,
) {
  party = example_after(steps)
  dishes = cooked(party)
  for item in market.shopping_list(party.ingredients, servings.orders(party)) {
    expected = unconverted(item.ingredient, dishes).map((measure, in_pots) => {
      "{figures.counted(in_pots * 100 / (100 - item.ingredient.trim_loss), measure)} (no conversion)"
    })

    errand = wording.errand(item)
    expect errand.split_text(" + ").list().filter(it => it.ends_with("(no conversion)")).join(" + ")
      == expected.join(" + ")
  }
}

fn naira_for(lots: [Lot], ingredient: Ingredient) -> i128 {
  lots.sum(
    lot => lot.count
      * (ingredient.measures.first_where(it => it.name == lot.offer.name)?.price else 0)
  )
}

test "less than the smallest measure is spare, unless buying more is cheaper" (steps: List<Step>) {
  party = example_after(steps)
  orders = servings.orders(party)
  for item in market.shopping_list(party.ingredients, orders) {
    sold = item.ingredient.measures.filter(it => it.is_sold)
    smallest = sold.filter_map(it => thousandths_in(item.ingredient, it.name)).min() else continue
    var unpriced = copy item.ingredient
    for edit measure in unpriced.measures { measure.price = none }
    closest = copy market.shopping_list([unpriced], orders)[0].lots
    expect 0 <= closest.sum(lot => lot.count * lot.offer.size) - item.to_buy < smallest * 1000

    is_same = item.lots.map(lot => (lot.offer.name, lot.count))
      == closest.map(lot => (lot.offer.name, lot.count))
    expect is_same or naira_for(item.lots, item.ingredient) < naira_for(closest, item.ingredient)
  }
}

// The room for one of the line's measure. A gram takes two thirds of a ml.
fn thirds_of_ml(line: Line, party: Plan) -> Int {
  ingredient = party.ingredient(line.ingredient_id) else panic("a line has no ingredient")
  match (singular(line.measure)[..], ingredient.unit, thousandths_in(ingredient, line.measure)) {
    ("litre", _, _) => 3000
    ("ml", _, _) => 3
    (_, :litre, some(ml)) => ml * 3
    (_, :kg, some(grams)) => grams * 2
    ("kg", _, _) => 2000
    ("g", _, _) => 2
    else => 0
  }
}

test "all that a card calls for fits under its pot's fill line" (steps: List<Step>) {
  party = example_after(steps)
  for card in cards_both_ways(party).flat_map(it => it) {
    called_for = card.potful.uses().sum(use => use.amount() * thirds_of_ml(use.line, party))
    fill_ml = card.potful.batch.pot.litres.units * card.potful.batch.pot.fill_line
    expect called_for <= fill_ml * 3 * 1_000_000
    rounded = card.lines.sum(it => it.amount * thirds_of_ml(it.use.line, party))
    expect rounded <= fill_ml * 3 * 1_000_000
  }
}

// What the line has if it doesn't go up, and if it does, in millionths. They're the same if it
// wouldn't go up, or if the pot has no room for that.
fn figures_for(line: Line, potful: Potful, party: Plan) -> (i128, i128) {
  ingredient = party.ingredient(line.ingredient_id) else panic("a line has no ingredient")
  recipe = potful.order.dish.recipe

  // The share is `top / bottom` of the line's measure.
  top = i128(line.amount.units) * potful.batch.servings * recipe.portion_ml
  bottom = i128(1000) * recipe.litres.units * (100 - recipe.cooking_loss)
  exact = top * 1_000_000 / bottom
  if top < bottom or singular(line.measure) is "kg" | "g" | "litre" | "ml" { return (exact, exact) }

  is_piece = singular(line.measure) == "piece"
    or (ingredient.unit == :piece and thousandths_in(ingredient, line.measure) == 1000)
  parts: i128 = if is_piece or top >= 10 * bottom { 1 } else { 4 }
  below = top * parts / bottom
  (down, up) = (below * 1_000_000 / parts, (below + 1) * 1_000_000 / parts)
  lost = top * parts - below * bottom
  if lost < (below + 1) * bottom - top * parts { return (down, down) }
  held = if lost * 20 > top * parts { exact } else { down }

  // The potful's ml are `served * 100 / kept`, and grow as the share does to the figure above.
  (served, kept) = (potful.batch.servings * recipe.portion_ml, 100 - recipe.cooking_loss)
  fill_ml = potful.batch.pot.litres.units * potful.batch.pot.fill_line
  fits = (below + 1) * bottom * served * 100 <= top * parts * kept * fill_ml
  (held, if fits { up } else { held })
}

// The millionths of its ingredient's unit in this amount of a line, or none with no conversion.
fn quantity_for(amount: i128, line: Line, potful: Potful, party: Plan) -> i128? {
  size = try thousandths_in(try party.ingredient(line.ingredient_id), line.measure)
  recipe = potful.order.dish.recipe
  share = i128(line.amount.units) * potful.batch.servings * recipe.portion_ml
  yield_ml = recipe.litres.units * (100 - recipe.cooking_loss)
  if amount == share * 1000 / yield_ml { share * size / yield_ml } else { amount * size / 1000 }
}

// Whether what's bought and in the store, less trimming, covers this much.
fn is_covered(quantity: i128, item: market.Item) -> Bool {
  bought = item.lots.sum(lot => lot.count * lot.offer.size)
  at_hand = bought + item.ingredient.in_store.units * 1000
  (bought == 0 and item.to_buy > 0) or quantity * 100 <= at_hand * (100 - item.ingredient.trim_loss)
}

// The amounts on all the cards, one card after another.
fn amounts_on(potfuls: [Potful], party: Plan) -> List<i128> {
  items = market.shopping_list(party.ingredients, servings.orders(party))
  lines = potfuls.flat_map(potful => potful.order.dish.recipe.lines.map(line => (line, potful)))
  var amounts = lines.map(((line, potful)) => figures_for(line, potful, party).0)
  var totals = Map<Int, i128>()
  for at, (line, potful) in lines {
    totals.get_or_insert(line.ingredient_id, 0) += quantity_for(amounts[at], line, potful, party)
      else 0
  }

  for at, (line, potful) in lines {
    up = figures_for(line, potful, party).1
    if quantity_for(up, line, potful, party) is some(quantity) {
      item = items.first_where(it => it.ingredient.id == line.ingredient_id)
        else panic("it isn't listed")
      total = totals.get_or_insert(line.ingredient_id, 0)
        + quantity
        - (quantity_for(amounts[at], line, potful, party) else 0)
      if not is_covered(total, item) { continue }
      totals[line.ingredient_id] = total
    }

    amounts[at] = up
  }

  amounts
}

fn expect_cards_agree(party: Plan) {
  for cards in cards_both_ways(party) {
    expect cards.flat_map(card => card.lines).map(it => it.amount)
      == amounts_on(cards.map(card => card.potful), party)
  }
}

test "the cards are rounded as the plain model has them" (steps: List<Step>) {
  expect_cards_agree(example_after(steps))
}

table Thing | food: Str       | measure: Str {
  rice      | "Ofada rice"    | "derica"
  flour     | "Yam flour"     | "paint bucket"
  oil       | "Groundnut oil" | "bottle"
  water     | "Water"         | "litre"
  cube      | "Stock cubes"   | "cube"
  crayfish  | "Crayfish"      | "handful"
}

type Few = Amount where it <= 15
type Tenths = Int where 5 <= it <= 400

// The example's pots have room to spare. Here the recipe has none, and the pots are nearly full.
test "the cards of a recipe that fills its pot are rounded as the plain model has them" (
  written: List<(Thing, Few)>,
  size: Tenths,
) {
  var party = example_after([])
  party.courses = [Course { id: 1, name: "Main", dishes: [Dish { id: 1, name: "Stew" }] }]
  party.pots = [Pot { id: 1, name: "Pot", litres: plan.Litres.units(size * 5), fill_line: 100 }]
  for (thing, amount) in written[..min(written.size, 8)] {
    edits.add_line(edit party, 1, thing.food, amount, thing.measure)
  }

  edit recipe = party.courses[0].dishes[0].recipe
  recipe.litres = plan.Litres.units(max(1, Int(room.least_room(recipe, party.ingredients))))
  expect_cards_agree(party)
}

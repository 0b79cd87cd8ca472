// Tests of whole plans, as her edits leave them.
import json
import ../example
import ./buying
import ./market
import ./needs { Use }
import ./plan { Guests, Litres, Recipe }
import ./reading { read_plan }
import ./schedule
import ./servings { Order }

type Id = Int where 1 <= it <= 5

table Word | text: Str {
  derica   | "Dericas"
  litre    | "litre"
  onion    | "onion"
}

type Step =
  | add_group(Guests)
  | remove_group(Id)
  | add_dish(Id)
  | remove_dish(Id)
  | move_dish(Id, Id)
  | add_line(Id, Word, Amount, Word)
  | add_pot(Litres)
  | remove_ingredient(Id)
  | change_unit(Id, Unit)
  | convert(Id, Word, Amount)

fn apply(edit party: Plan, step: Step) {
  match step {
    :add_group(guests) => {
      add_group(edit party, "More")
      party.groups[party.groups.size - 1].guests = guests
    }
    :remove_group(id) => remove_group(edit party, id)
    :add_dish(course_id) => add_dish(edit party, course_id, "Another")
    :remove_dish(id) => remove_dish(edit party, id)
    :move_dish(id, course_id) => move_dish(edit party, id, course_id)
    :add_line(id, name, amount, measure) =>
      add_line(edit party, id, name.text, amount, measure.text)
    :add_pot(litres) => {
      add_pot(edit party, "Spare")
      party.pots[party.pots.size - 1].litres = litres
    }
    :remove_ingredient(id) => remove_ingredient(edit party, id)
    :change_unit(id, unit) => if edit party.ingredient(id) is some(found) {
      change_unit(edit found, unit)
    }
    :convert(id, measure, size) => if edit party.ingredient(id) is some(found) {
      set_conversion(edit found, measure.text, size)
    }
  }
}

fn example_after(steps: [Step]) -> Plan {
  var party = example.party()
  for step in steps { apply(edit party, step) }
  party
}

test "whatever she does, the saved plan can be read again" (steps: List<Step>) {
  party = example_after(steps)
  expect read_plan(json.encode(party)) == party
}

test "what's bought covers all that the cards call for" (steps: List<Step>) {
  party = example_after(steps)
  orders = servings.orders(party)
  cards = schedule.potfuls(schedule.schedule(orders, party.pots))
  expect cards.all(card => card.percent_full() <= card.batch.pot.fill_line)
  for item in market.shopping_list(party.ingredients, orders) {
    ingredient = item.ingredient
    var called_for: i128 = 0
    for card in cards {
      order = Order { ..card.order, servings: card.batch.servings }
      for line in order.dish.recipe.lines_for(ingredient) {
        called_for += Use { order, line }.quantity(ingredient) else 0
      }
    }

    trimmed = buying.contents(item.lots) * (100 - ingredient.trim_loss) / 100

    // The one millionth allows for rounding down after the trimming loss.
    expect item.lacks_market_measure() or trimmed + 1 >= called_for
  }
}

test "the largest numbers that she can type don't overflow" {
  groups = List.filled_by(100, id => Group { id, name: "Crowd", guests: 50_000 })
  lines = [Line { id: 1, ingredient_id: 1, amount: 10_000, measure: "silo" }]
  dish = Dish {
    id: 1,
    name: "Rice",
    recipe: Recipe { litres: 0.1, cooking_loss: 90, portion_ml: 2000, lines },
  }

  var course = Course { id: 1, name: "Rice", dishes: [dish] }
  for group in groups { course.helpings[group.id] = 10 }
  grain = Measure { id: 2, name: "grain", size: 0.001, is_sold: true, price: 100_000_000 }
  rice = Ingredient {
    id: 1,
    name: "Rice",
    trim_loss: 90,
    measures: [Measure { id: 1, name: "silo", size: 10_000 }, grain],
  }

  orders = servings.orders(Plan { groups, courses: [course] })
  expect "{market.total_cost(market.shopping_list([rice], orders))}" == "1" + "0".repeat(30)
  pot = Pot { id: 1, name: "Vat", litres: 1000, count: 99 }
  expect schedule.schedule(orders, [pot])[0].obstacle == :too_many_batches
}

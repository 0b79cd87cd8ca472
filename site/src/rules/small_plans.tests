// Builds the small plans that tests start from. A plain recipe has a room of 10 litres, loses 10%
// in cooking and has 300 ml servings, so it makes 30. An iron pot holds 120 of those.
import ./edits
import ./plan {
  Amount, Course, Dish, Fires, Group, Guests, Ingredient, Measure, Plan, Pot, PotCount, Recipe,
  TimeOfDay,
}

// A line of a recipe as she writes it, with its ingredient, its amount and its measure.
pub type Written = (Text, Amount, Text)

pub data SmallDish { name: Text = "Rice", lines: List<Written> = [], recipe: Recipe = Recipe {} }

pub const rice = SmallDish { recipe: Recipe { minutes: 90 } }

pub const salad = SmallDish {
  name: "Salad",
  recipe: Recipe { minutes: 30, keeps: 1, needs_fire: false },
}

pub const two_pm: TimeOfDay = 14 * 60

pub fn iron_pots(count: PotCount) -> List<Pot> {
  [Pot { id: 1, name: "Iron pot", litres: 50, count }]
}

pub fn sold(name: Str, size: Amount) -> Measure { Measure { id: 1, name, size, is_sold: true } }

// Each dish is alone in its course, at one serving a guest. A line whose ingredient isn't given
// adds it, as it would on the page.
pub fn wake(
  menu: [SmallDish],
  guests: Guests = 30,
  ingredients: [Ingredient] = [],
  pots: [Pot] = iron_pots(1),
  serving_hour: TimeOfDay? = none,
  fires: Fires = 1,
) -> Plan {
  groups = [Group { id: 1, name: "Everyone", guests }]
  var party = Plan { title: "Wake", groups, pots, ingredients, serving_hour, fires }
  for at, dish in menu {
    (id, name) = (at + 1, dish.name)
    party.courses.push(Course { id, name, dishes: [Dish { id, name, recipe: dish.recipe }] })
    for (food, amount, measure) in dish.lines {
      edits.add_line(edit party, id, food, amount, measure)
    }
  }

  party
}

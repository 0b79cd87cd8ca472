// Says in words what's wrong with a plan.
import ./batches { max_batches }
import ./figures
import ./market { Item }
import ./measures { size_of, standard_size }
import ./needs { Millionths, one }
import ./plan { Amount, Course, Dish, Group, Ingredient, Plan, Unit }
import ./schedule { Cooking }
import ./servings
import ./words

pub fn about_course(course: Course, groups: [Group]) -> List<Text> {
  // Guests never go without a course unless she's told.
  claim if not course.is_served() and groups.any(group => servings.planned(course, group) > 0) {
    result.size > 0
  }

  eaters = groups.filter(group => servings.planned(course, group) > 0)
  if not eaters.is_empty() and not course.is_served() {
    return ["{course.name} has no dish on the menu, so none of its servings will be cooked."]
  }

  eaters
    .filter(group => servings.wants_nothing(course, group))
    .map(
      group => "No dish in {course.name} tempts {group.name}, so their servings are shared equally."
    )
}

pub fn about_cooking(cooking: Cooking) -> Text? {
  claim (result is none) == (cooking.obstacle is none)

  dish = cooking.order.dish
  vessel = dish.recipe.vessel.label
  match try cooking.obstacle {
    :no_pot => "{dish.name} has no cards, since you have no {vessel} that holds a serving of it."
    :too_many_batches => "{dish.name} has no cards, since it would take over {max_batches} potfuls. It needs a bigger {vessel}."
  }
}

// A saved plan may have two spellings of an ingredient. They can't be merged for her, since each
// has its own unit and measures.
pub fn about_namesakes(items: [Item]) -> List<Text> {
  claim result.is_empty() == items.all_distinct(item => words.key(item.ingredient.name))

  keys = items.map(item => words.key(item.ingredient.name))
  var found = List<Text>()
  for at, item in items {
    invariant found.is_empty() == items[..at].all_distinct(it => words.key(it.ingredient.name))

    first = items[keys[..at].find(keys[at]) else continue]
    found.push(
      "{first.ingredient.name} and {item.ingredient.name} are rounded up apart. If they're the same thing, use just one of them in your recipes."
    )
  }

  found
}

// The pots are filled by the room that a recipe says it takes, so too small a figure would overfill
// them. Food is much like water, and a litre of it doesn't weigh a kilo and a half.
pub fn about_room(dish: Dish, plan: Plan) -> Text? {
  var weight: Millionths = 0, volume: Millionths = 0
  for line in dish.recipe.lines {
    ingredient = plan.ingredient(line.ingredient_id) else panic("a line has no ingredient")
    (unit, size) = bulk_of(ingredient, line.measure) else continue
    if unit == :kg {
      weight += line.amount.units * size.units
    } else {
      volume += line.amount.units * size.units
    }
  }

  room = one * dish.recipe.litres.units / 10
  if weight * 2 + volume * 3 <= room * 3 { return none }
  bulk = [(weight, Unit.kg), (volume, Unit.litre)]
    .filter(((quantity, _)) => quantity > 0)
    .map(((quantity, unit)) => figures.quantity(quantity, unit))
    .join(" and ")
  "{dish.name} has about {bulk} of ingredients in {figures.quantity(room, :litre)}. Check its recipe's room in the pot, or its pots may overflow."
}

// The volume of one measure if that's known, or else its weight. A litre is a litre, and a kilo a
// kilo, whatever the ingredient is added up in.
fn bulk_of(ingredient: Ingredient, measure: Str) -> (Unit, Amount)? {
  if standard_size(measure, :litre) is some(litres) { return (Unit.litre, litres) }
  if ingredient.unit != :piece and size_of(ingredient, measure) is some(size) {
    return (ingredient.unit, size)
  }

  (Unit.kg, try standard_size(measure, :kg))
}

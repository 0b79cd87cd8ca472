// Adds things to a plan and removes them, without leaving anything that refers to what's gone.
//
// The page turns down a name that's taken, but another tab may have taken it since the page was
// drawn. Pots, ingredients and measures are known by their names, so there the edit does nothing.
import ./measures { standard_size, standard_unit }
import ./plan { Amount, Course, Dish, Group, Ingredient, Line, Measure, Plan, Pot, Unit }
import ./words { is_same_word }

fn next_id(ids: [Int]) -> Int {
  claim not ids.has(result)

  if (ids.max() else 0).checked_add(1) is some(next) { return next }

  // A file that was edited by hand has taken the largest.
  var free = 1
  while ids.has(free) { free += 1 }
  free
}

pub fn add_group(edit plan: Plan, name: Str) {
  plan.groups.push(Group { id: next_id(plan.groups.map(it => it.id)), name, guests: 50 })
}

// A later group may get the same id, and mustn't inherit this one's tastes.
pub fn remove_group(edit plan: Plan, id: Int) {
  plan.groups.retain(it => it.id != id)
  for edit course in plan.courses {
    course.helpings.retain((group_id, _) => group_id != id)
    for edit dish in course.dishes { dish.appetites.retain((group_id, _) => group_id != id) }
  }
}

pub fn add_course(edit plan: Plan, name: Str) {
  plan.courses.push(Course { id: next_id(plan.courses.map(it => it.id)), name })
}

pub fn add_dish(edit plan: Plan, course_id: Int, name: Str) {
  id = next_id(plan.dishes().map(it => it.id))
  if edit plan.course(course_id) is some(course) { course.dishes.push(Dish { id, name }) }
}

pub fn remove_dish(edit plan: Plan, id: Int) {
  for edit course in plan.courses { course.dishes.retain(it => it.id != id) }
}

pub fn move_dish(edit plan: Plan, id: Int, course_id: Int) {
  dish = copy (plan.dish(id) else return)
  at = plan.courses.find_where(it => it.id == course_id) else return
  remove_dish(edit plan, id)
  plan.courses[at].dishes.push(dish)
}

// A new ingredient that's measured in ml is added up in litres, and so on.
pub fn add_line(edit plan: Plan, dish_id: Int, name: Str, amount: Amount, measure: Str) {
  unit = standard_unit(measure) else Unit.kg
  ingredient_id = find_or_add_ingredient(edit plan, name, unit)
  edit dish = plan.dish(dish_id) else return
  id = next_id(dish.recipe.lines.map(it => it.id))
  dish.recipe.lines.push(Line { id, ingredient_id, amount, measure })
}

pub fn add_pot(edit plan: Plan, name: Str) {
  if plan.pots.any(it => is_same_word(it.name, name)) { return }
  plan.pots.push(Pot { id: next_id(plan.pots.map(it => it.id)), name, litres: 50 })
}

pub fn rename_pot(edit plan: Plan, id: Int, name: Str) {
  if plan.pots.any(it => it.id != id and is_same_word(it.name, name)) { return }
  if edit plan.pot(id) is some(pot) { pot.name = name }
}

// Returns the id of the ingredient with this name, adding it if need be. There's only ever one, or
// its dishes would be rounded up apart.
pub fn find_or_add_ingredient(edit plan: Plan, name: Str, unit: Unit = :kg) -> ignorable Int {
  if plan.ingredient_named(name) is some(found) { return found.id }
  id = next_id(plan.ingredients.map(it => it.id))
  plan.ingredients.push(Ingredient { id, name, unit })
  id
}

pub fn rename_ingredient(edit plan: Plan, id: Int, name: Str) {
  if plan.ingredients.any(it => it.id != id and is_same_word(it.name, name)) { return }
  if edit plan.ingredient(id) is some(ingredient) { ingredient.name = name }
}

// Does nothing while a recipe still calls for it.
pub fn remove_ingredient(edit plan: Plan, id: Int) {
  if not plan.dishes().any(dish => dish.calls_for(id)) {
    plan.ingredients.retain(it => it.id != id)
  }
}

// A 50 kg bag isn't a 50 litre bag, so the sizes are forgotten, and are flagged until she gives
// them.
pub fn change_unit(edit ingredient: Ingredient, unit: Unit) {
  if unit == ingredient.unit { return }
  ingredient.unit = unit
  ingredient.in_store = 0
  for edit measure in ingredient.measures { measure.size = none }
}

pub fn add_market_measure(edit ingredient: Ingredient, name: Str) {
  if ingredient.measure_named(name) is not none { return }
  ingredient.measures.push(Measure {
    id: next_id(ingredient.measures.map(it => it.id)),
    name,
    is_sold: true,
  })
}

// The recipes that use the measure follow its new name, unless the old one is standard or the new
// one has a size of its own. Renaming "kg" to "bag" mustn't turn ten kilos into ten bags.
pub fn rename_measure(edit plan: Plan, ingredient_id: Int, old_name: Str, new_name: Str) {
  edit ingredient = plan.ingredient(ingredient_id) else return
  was = copy ingredient
  at = ingredient.measures.find_where(it => it.name == old_name) else return
  if ingredient.measures.any(it => it.name != old_name and is_same_word(it.name, new_name)) {
    return
  }

  ingredient.measures[at].name = new_name
  if standard_unit(old_name) is not none or standard_size(new_name, was.unit) is not none { return }

  for edit course in plan.courses {
    for edit dish in course.dishes {
      for edit line in dish.recipe.lines {
        if line.ingredient_id == ingredient_id
            and was.measure_named(line.measure)?.name == old_name {
          line.measure = new_name
        }
      }
    }
  }
}

pub fn set_conversion(edit ingredient: Ingredient, name: Str, size: Amount) {
  if edit ingredient.measure_named(name) is some(measure) {
    measure.size = size
  } else {
    ingredient.measures.push(Measure {
      id: next_id(ingredient.measures.map(it => it.id)),
      name,
      size,
    })
  }
}

pub fn clear_ticks(edit plan: Plan) {
  for edit ingredient in plan.ingredients { ingredient.ticked_as = none }
}

// The recipes, the fires, the pots and the measures are hers, and carry over.
pub fn start_new_party(edit plan: Plan) {
  plan.title = "New party"
  plan.serving_hour = none
  for id in plan.groups.map(it => it.id) { remove_group(edit plan, id) }
  clear_ticks(edit plan)
}

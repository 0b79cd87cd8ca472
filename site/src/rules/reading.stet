// Reads a plan that was saved, and that may have been edited by hand since.
import json { Json }
import ./plan { Plan }

// What the other proofs need of a plan. They tell dishes, pots and ingredients apart by their ids,
// and would leave a line off the list if its ingredient were missing.
spec fn has_good_ids(found: Plan) -> Bool {
  found.pots.all_distinct(it => it.id)
    and found.ingredients.all_distinct(it => it.id)
    and found.courses.flat_map(course => course.dishes).all_distinct(it => it.id)
    and every course in found.courses {
      every dish in course.dishes {
        every line in dish.recipe.lines { found.ingredients.any(it => it.id == line.ingredient_id) }
      }
    }
}

// A measure's size is looked up by its name.
spec fn has_good_measures(found: Plan) -> Bool {
  every ingredient in found.ingredients { ingredient.measures.all_distinct(it => it.name) }
}

// Every save writes all of these, though a Plan can be read without them. They tell a plan from
// another program's file, which would otherwise replace her kitchen with an empty one.
data Outline is Json {
  groups: List<Unread>,
  courses: List<Unread>,
  pots: List<Unread>,
  ingredients: List<Unread>,
}

data Unread is Json {}

pub fn read_plan(text: Str) -> Plan? {
  claim if result is some(plan) { has_good_ids(plan) and has_good_measures(plan) }

  _ = try json.try_decode<Outline>(text)
  found = try json.try_decode<Plan>(text)
  if is_sound(found) { found } else { none }
}

// The page's own edits keep all of this true.
pub fn is_sound(found: Plan) -> Bool {
  claim if result { has_good_ids(found) }
  claim if result { has_good_measures(found) }

  lines = found.dishes().flat_map(dish => dish.recipe.lines)
  not found.title.is_blank()
    and has_distinct_ids(found)
    and has_distinct_names(found)
    and lines.all(line => found.ingredient(line.ingredient_id) is not none)
}

fn has_distinct_ids(found: Plan) -> Bool {
  are_distinct(found.groups.map(it => it.id))
    and are_distinct(found.courses.map(it => it.id))
    and are_distinct(found.dishes().map(it => it.id))
    and are_distinct(found.pots.map(it => it.id))
    and are_distinct(found.ingredients.map(it => it.id))
    and found.dishes().all(dish => are_distinct(dish.recipe.lines.map(it => it.id)))
    and found.ingredients.all(ingredient => are_distinct(ingredient.measures.map(it => it.id)))
}

// It compares exact spellings, so that a plan still opens when more names come to match.
fn has_distinct_names(found: Plan) -> Bool {
  are_distinct(found.ingredients.map(it => it.name))
    and found.ingredients.all(ingredient => are_distinct(ingredient.measures.map(it => it.name)))
}

fn are_distinct<T: Key + Copy + Owned>(values: [T]) -> Bool { Set.of(values).size == values.size }

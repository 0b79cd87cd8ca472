// Reads a plan that was saved, and that may have been edited by hand since.
import json { Json }
import unicode
import ./plan { Plan }

// What the other proofs need of a plan. They tell dishes, pots and ingredients apart by their ids,
// and would leave a line off the list if its ingredient were missing.
spec fn has_good_ids(found: Plan) -> Bool {
  found.pots.all_distinct(it => it.id)
    and found.ingredients.all_distinct(it => it.id)
    and found.courses.flat_map(course => course.dishes).all_distinct(it => it.id)
    and every course in found.courses {
      every dish in course.dishes {
        every line in dish.recipe.lines { found.ingredients.any(it => it.id == line.ingredient_id) }
      }
    }
}

// A measure's size is looked up by its name.
spec fn has_good_measures(found: Plan) -> Bool {
  every ingredient in found.ingredients { ingredient.measures.all_distinct(it => it.name) }
}

// Every save writes all of these, though a Plan can be read without them. They tell a plan from
// another program's file, which would otherwise replace her kitchen with an empty one.
data Outline is Json {
  groups: List<Unread>,
  courses: List<Unread>,
  pots: List<Unread>,
  ingredients: List<Unread>,
}

data Unread is Json {}

pub fn read_plan(text: Str) -> Plan? {
  claim if result is some(plan) { has_good_ids(plan) and has_good_measures(plan) }

  _ = try json.try_decode<Outline>(text)
  found = try json.try_decode<Plan>(text)
  if is_sound(found) { found } else { none }
}

// A file is also refused for two spellings of one name. The plan in the browser isn't, since that
// would lock her out of the only copy.
pub fn read_file(text: Str) -> Plan? {
  claim if result is some(plan) { has_good_ids(plan) and has_good_measures(plan) }

  found = try read_plan(text)
  if repeated_name(found) is none { found } else { none }
}

// The page's own edits keep all of this true.
pub fn is_sound(found: Plan) -> Bool {
  claim if result { has_good_ids(found) }
  claim if result { has_good_measures(found) }

  lines = found.dishes().flat_map(dish => dish.recipe.lines)
  not found.title.is_blank()
    and has_distinct_ids(found)
    and has_distinct_names(found)
    and lines.all(line => found.ingredient(line.ingredient_id) is not none)
}

fn has_distinct_ids(found: Plan) -> Bool {
  are_distinct(found.groups.map(it => it.id))
    and are_distinct(found.courses.map(it => it.id))
    and are_distinct(found.dishes().map(it => it.id))
    and are_distinct(found.pots.map(it => it.id))
    and are_distinct(found.ingredients.map(it => it.id))
    and found.dishes().all(dish => are_distinct(dish.recipe.lines.map(it => it.id)))
    and found.ingredients.all(ingredient => are_distinct(ingredient.measures.map(it => it.id)))
}

// It compares exact spellings, so that a plan still opens when more names come to match.
fn has_distinct_names(found: Plan) -> Bool {
  are_distinct(found.ingredients.map(it => it.name))
    and found.ingredients.all(ingredient => are_distinct(ingredient.measures.map(it => it.name)))
}

// Two of the ingredients, or two of one's measures, that a file can't have both of.
pub fn repeated_name(found: Plan) -> (Text, Text)? {
  var lists = found.ingredients.map(ingredient => ingredient.measures.map(it => it.name))
  lists.push(found.ingredients.map(it => it.name))
  for names in lists {
    var seen = Map<(Text, Text), Text>()
    for name in names {
      key = (file_key(name), file_key(name.lower_ascii()))
      if seen.get(key) is some(first) { return (first, name) }
      seen[key] = name
    }
  }

  none
}

// This must never change, or files that open would stop opening. So it shares nothing with
// words.stet, which matches more names and knows more plurals.
fn file_key(name: Str) -> Text {
  (noun, rest) = name.trim().cut_text(" of ")
  many = file_plural(noun)
  unicode.name_key(if rest is some(contents) { "{many} of {contents}" } else { many })
}

fn file_plural(noun: Str) -> Text {
  word = noun.lower_ascii()
  if word is "" | "g" | "kg" | "ml" | "cl" | "l" | "tsp" | "tbsp" { return noun }
  if ["ch", "sh", "ss", "x", "ato"].any(ending => word.ends_with(ending)) { return "{noun}es" }
  if noun.strip_suffix("af") is some(start) { return "{start}aves" }
  if word.ends_with("s") or word.ends_with(")") { noun } else { "{noun}s" }
}

fn are_distinct<T: Key + Copy + Owned>(values: [T]) -> Bool { Set.of(values).size == values.size }

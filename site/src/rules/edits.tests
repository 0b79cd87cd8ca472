// Tests of whole plans, as her edits leave them.
import json
import ../example
import ./measures { size_of }
import ./random_edits { Step, Word, apply, example_after }
import ./reading { read_file, read_plan }
import ./words

test "whatever she does, the saved plan can be read again" (steps: List<Step>) {
  party = example_after(steps)
  expect read_plan(json.encode(party)) == party
  expect read_file(json.encode(party)) == party
}

test "no edit gives two ingredients, or two of one's measures, names that match" (
  steps: List<Step>,
) {
  party = example_after(steps)
  var lists = party.ingredients.map(ingredient => ingredient.measures.map(it => it.name))
  lists.push(party.ingredients.map(it => it.name))
  expect lists.all(names => words.without_repeats(names) == names)
}

fn line_sizes(party: Plan) -> List<Amount?> {
  party.dishes().flat_map(dish => dish.recipe.lines).map(line => {
    size_of(
      party.ingredient(line.ingredient_id) else panic("a line has no ingredient"),
      line.measure,
    )
  })
}

test "renaming a measure never changes what a line comes to, though it may flag it" {
  party = example.party()
  name = each(Word.all).text
  sizes = line_sizes(party)
  for ingredient in party.ingredients {
    for measure in ingredient.measures {
      var renamed = copy party
      rename_measure(edit renamed, ingredient.id, measure.name, name)
      is_standard = standard_size(name, ingredient.unit) is not none
      for at, size in line_sizes(renamed) {
        expect sizes[at] is none or size == sizes[at] or (is_standard and size is none)
      }
    }
  }
}

test "ten kilos don't become ten bags, even of something that's added up in pieces" {
  var party = example.party()
  add_line(edit party, 1, "Plantain", 10, "kg")
  edit plantain = party.ingredients[5]
  set_conversion(edit plantain, "kg", 4)
  rename_measure(edit party, 6, "kg", "bag")
  expect party.dish(1)?.recipe.lines.last()?.measure == "kg"
}

test "what a recipe has in a standard measure stays in it, whatever is renamed" (name: Word) {
  measure = each("kg", "grams", "Litre", "ml", "tbsp", "pieces")
  var party = example.party()
  party.ingredients[0].unit = each(Unit.all)
  add_market_measure(edit party.ingredients[0], measure)
  add_line(edit party, 1, "Long-grain rice", 10, measure)
  dishes = party.dishes()
  rename_measure(edit party, 1, measure, name.text)
  expect party.dishes() == dishes
}

test "no edit leaves a removed group's tastes, or loses a dish that wasn't removed" (
  steps: List<Step>,
) {
  var party = example.party()
  for step in steps {
    dish_ids = party.dishes().map(it => it.id)
    apply(edit party, step)
    if step is not :remove_dish(_) | :remove_course(_) {
      expect dish_ids.all(id => party.dish(id) is not none)
    }

    group_ids = party.courses.flat_map(it => it.helpings.keys())
      + party.dishes().flat_map(it => it.appetites.keys())
    expect group_ids.all(id => party.group(id) is not none)
  }
}

test "a change of unit forgets the sizes and the store, and the same unit doesn't" {
  rice = Ingredient { ..example.party().ingredients[0], in_store: 5 }
  var changed = copy rice
  change_unit(edit changed, :kg)
  expect changed == rice
  change_unit(edit changed, :litre)
  expect changed.in_store == 0 and changed.measures.all(it => it.size is none)
}

test "an ingredient that's typed in capitals is added up with its namesake" {
  var party = example.party()
  add_line(edit party, 6, "Bitter leaf", 1, "kg")
  add_line(edit party, 7, "BITTER LEAF", 1, "kg")
  expect party.ingredients.size == example.party().ingredients.size + 1
}

test "an ingredient that's typed in the plural is added up with its namesake" {
  var party = example.party()
  add_line(edit party, 6, "Chilli", 1, "kg")
  add_line(edit party, 7, "Chillies", 1, "kg")
  expect party.ingredients.size == example.party().ingredients.size + 1
}

test "a plan that was saved with two spellings of an ingredient still opens" {
  var party = example.party()
  (party.ingredients[0].name, party.ingredients[1].name) =
    each(("Bitter leaf", "BITTER LEAF"), ("Chilli", "Chillies"), ("onion", "onions"))
  expect read_plan(json.encode(party)) == party
}

test "a line stays with the spelling that it has" {
  var party = example.party()
  (party.ingredients[0].name, party.ingredients[1].name) = ("Bitter leaf", "BITTER LEAF")
  expect find_or_add_ingredient(edit party, "BITTER LEAF") == party.ingredients[1].id

  party.ingredients[0].measures[0].name = "DERICA"
  sizes = line_sizes(party)
  rename_measure(edit party, party.ingredients[0].id, "DERICA", "sack")
  expect line_sizes(party) == sizes
}

test "a new ingredient is added up in the unit of its first measure" {
  (measure, unit) =
    each(("ml", Unit.litre), ("pieces", Unit.piece), ("g", Unit.kg), ("tin", Unit.kg))
  var party = example.party()
  add_line(edit party, 1, "Milk", 1, measure)
  expect party.ingredient_named("Milk")?.unit == unit
}

test "a conversion that she gives is the one that's used" {
  var rice = copy example.party().ingredients[0]
  name = each("Dericas", "mudu")
  set_conversion(edit rice, name, 1.3)
  expect size_of(rice, name) == 1.3 and size_of(rice, "bag") == 50
}

test "a new party has no guests or ticks, and keeps the rest" {
  var party = example.party()
  party.ingredients[0].ticked_as = "1 bag"
  start_new_party(edit party)
  expect party.groups.is_empty() and party.ingredients == example.party().ingredients
  expect party.pots == example.party().pots
}

test "there's always a new id" (ids: List<Int>) { expect not ids.has(next_id(ids)) }

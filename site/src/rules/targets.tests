import ../example
import ./edits
import ./random_edits { Step, example_after }

// Each is the last of its kind, so what's added next gets its id.
table Last   | name: Str     | target: Target {
  group      | "Children"    | :group(4)
  course     | "Sides"       | :course(5)
  dish       | "Moi-moi"     | :dish(11)
  line       | "Stock cubes" | :line(1, 7)
  pot        | "Agbada"      | :pot(4)
  ingredient | "Ponmo"       | :ingredient(20)
  measure    | "derica"      | :measure(1, 3)
}

fn swap_for_new(edit party: Plan, last: Last, name: Str) {
  match last {
    :group => {
      edits.remove_group(edit party, 4)
      edits.add_group(edit party, name)
      party.groups[3].guests = 80
    }
    :course => {
      party.courses.truncate(4)
      edits.add_course(edit party, name)
    }
    :dish => {
      edits.remove_dish(edit party, 11)
      edits.add_dish(edit party, 5, name)
    }
    :line => {
      party.courses[0].dishes[0].recipe.lines.truncate(6)
      edits.add_line(edit party, 1, name, 1, "cube")
    }
    :pot => {
      party.pots.truncate(3)
      edits.add_pot(edit party, name)
    }
    :ingredient => {
      edits.remove_ingredient(edit party, 20)
      edits.find_or_add_ingredient(edit party, name)
    }
    :measure => {
      party.ingredients[0].measures.truncate(2)
      edits.add_market_measure(edit party.ingredients[0], name)
    }
  }
}

test "just what was removed has gone, with its parts, even if something new has its name" {
  var shown = example.party()
  edits.find_or_add_ingredient(edit shown, "Ponmo")
  edits.add_market_measure(edit shown.ingredients[19], "roll")
  var saved = copy shown
  last = each(Last.all)
  swap_for_new(edit saved, last, each(last.name, "Another"))

  var gone: List<Target> = [last.target]
  if last == :course { gone.extend([:dish(10), :dish(11)]) }
  missed = Comparison(shown, saved)
  expect names(saved).has(last.target) and names(shown).has(last.target)
  for target, _ in names(shown) {
    has_gone = gone.has(target) or target.owners().any(it => gone.has(it))
    expect (target, missed.is_same(target)) == (target, not has_gone)
  }
}

test "whatever another tab does, what's the same has its name, and what it left alone is the same" (
  earlier: List<Step>,
  steps: List<Step>,
) {
  (shown, saved) = (example_after(earlier), example_after(earlier + steps))
  missed = Comparison(shown, saved)
  for group in shown.groups {
    if missed.is_same(:group(group.id)) { expect saved.groups.has(group) }
  }

  for pot in shown.pots { expect missed.is_same(:pot(pot.id)) == saved.pots.has(pot) }
  for course in shown.courses {
    if missed.is_same(:course(course.id)) { expect saved.course(course.id)?.name == course.name }
    if saved.courses.has(course) { expect missed.is_same(:course(course.id)) }
  }

  for dish in shown.dishes() {
    is_same = missed.is_same(:dish(dish.id))
    if is_same { expect saved.dish(dish.id)?.name == dish.name }
    if saved.dishes().has(dish) { expect is_same }
  }

  for ingredient in shown.ingredients {
    is_same = missed.is_same(:ingredient(ingredient.id))
    if is_same {
      expect saved.ingredient(ingredient.id)?.name == ingredient.name
    }

    if saved.ingredients.has(ingredient) { expect is_same }
  }
}

fn survives(target: Target, steps: [Step]) -> Bool {
  Comparison(example.party(), example_after(steps)).is_same(target)
}

test "removing a course takes no dish that she didn't see in it" {
  step = each(Step.add_dish(5), Step.move_dish(1, 5))
  expect survives(:course(5), [step]) and not survives(:whole_course(5), [step])
  expect survives(:whole_course(1), [step])
}

test "a part is the same when the rest of its owner has changed" {
  steps = [Step.set_cooking_loss(1, 50), :set_appetite(1, 2, 0), :in_pantry(:yam, :set_store(5))]
  expect survives(each(Target.line(1, 1), :appetite(1, 1), :course(1), :measure(5, 1)), steps)
  expect not survives(each(Target.dish(1), :appetite(1, 2), :ingredient(5)), steps)
}

test "a dish is the same when its only ingredient has been renamed" {
  var shown = example.party()
  edits.start_new_party(edit shown)
  var saved = copy shown
  edits.rename_ingredient(edit saved, 5, "Puna yam")
  expect Comparison(shown, saved).is_same(:dish(4))
}

test "a size that she typed in kilos isn't taken as litres" {
  shown = example_after([:in_pantry(:yam, :add_measure(:bag))])
  var saved = copy shown
  edits.change_unit(edit saved.ingredients[4], :litre)
  expect not Comparison(shown, saved).is_same(:measure(5, 2))
}

test "a party is another one if it has both another name and other guests" {
  var saved = example.party()
  (is_renamed, has_other_guests) = (each(false, true), each(false, true))
  if is_renamed { saved.title = "Wedding" }
  if has_other_guests { saved.groups[0].guests = 7 }
  missed = Comparison(example.party(), saved)
  for target in [Target.party, :appetite(1, 1), :helpings(1, 1)] {
    expect missed.is_same(target) == not (is_renamed and has_other_guests)
  }
}

test "the kitchen is the same until its fires or its washing time change" {
  shown = example.party()
  expect Comparison(shown, Plan { title: "Wedding" }).is_same(:kitchen)
  changed = each(Plan { ..shown, fires: 3 }, Plan { ..shown, washing: 0 })
  expect Comparison(shown, changed).gone() == [:kitchen]
}

// Each edit that bears on the cards or the list, as a value that a test can generate.
import ../example
import ./edits
import ./plan {
  Amount, Appetite, CookingMinutes, FillLine, Fires, Guests, Helpings, Ingredient, KeepingHours,
  Litres, Loss, Naira, Plan, Portion, PotCount, Stock, TimeOfDay, Unit, Vessel, WashingMinutes,
}

// With few ids, steps often meet on the same thing.
pub type Id = Int where 1 <= it <= 5

// Among them, the example has its own measures, a standard one, litres and a missing conversion.
pub table Food | id: Int | label: Str {
  rice         | 1       | "long-grain rice"
  ofada        | 2       | "Ofada rice"
  beans        | 3       | "Honey bean"
  flour        | 4       | "Yam flour"
  yam          | 5       | "YAMS"
  onion        | 10      | "onion"
  beef         | 14      | "Beef"
  crayfish     | 15      | "Crayfish"
  oil          | 16      | "Groundnut oil"
  thyme        | 20      | "Thyme"
}

pub table Word | text: Str {
  derica       | "Dericas"
  litre        | "litre"
  onion        | "onion"
  kg           | "kg"
  handful      | "Handful"
  bag          | "bag"
}

pub type Step =
  | add_group(Guests)
  | remove_group(Id)
  | set_helpings(course: Id, group: Id, helpings: Helpings)
  | remove_course(Id)
  | add_dish(course: Id)
  | remove_dish(Id)
  | move_dish(dish: Id, course: Id)
  | toggle_dish(Id)
  | set_appetite(dish: Id, group: Id, appetite: Appetite)
  | set_cooking_loss(Id, Loss)
  | set_recipe(Id, Vessel, Litres, Portion)
  | set_timing(Id, CookingMinutes, KeepingHours, needs_fire: Bool)
  | set_serving_hour(TimeOfDay?)
  | set_kitchen(Fires, WashingMinutes)
  | add_line(Id, Food, Amount, Word)
  | add_pot(Litres)
  | remove_pot(Id)
  | set_fill_line(Id, FillLine)
  | set_pots(Id, Vessel, PotCount)
  | remove_ingredient(Food)
  | rename_ingredient(Food, name: Food)
  | rename_measure(Food, measure: Id, name: Word)
  | in_pantry(Food, PantryStep)

pub type PantryStep =
  | change_unit(Unit)
  | set_trim_loss(Loss)
  | set_store(Stock)
  | convert(Word, Amount)
  | add_measure(Word)
  | remove_measure(Id)
  | set_sale(measure: Id, is_sold: Bool, price: Naira?)

pub fn apply(edit party: Plan, step: Step) {
  match step {
    :add_group(guests) => {
      edits.add_group(edit party, "More")
      party.groups[party.groups.size - 1].guests = guests
    }
    :remove_group(id) => edits.remove_group(edit party, id)
    :set_helpings(id, group_id, helpings) => if party.group(group_id) is not none
        and edit party.course(id) is some(course) {
      course.helpings[group_id] = helpings
    }
    :remove_course(id) => party.courses.retain(it => it.id != id)
    :add_dish(course_id) => edits.add_dish(edit party, course_id, "Another")
    :remove_dish(id) => edits.remove_dish(edit party, id)
    :move_dish(id, course_id) => edits.move_dish(edit party, id, course_id)
    :toggle_dish(id) => if edit party.dish(id) is some(dish) { dish.is_served = not dish.is_served }
    :set_appetite(id, group_id, appetite) => if party.group(group_id) is not none
        and edit party.dish(id) is some(dish) {
      dish.appetites[group_id] = appetite
    }
    :set_cooking_loss(id, loss) => if edit party.dish(id) is some(dish) {
      dish.recipe.cooking_loss = loss
    }
    :set_recipe(id, vessel, litres, portion_ml) => if edit party.dish(id) is some(dish) {
      (dish.recipe.vessel, dish.recipe.litres, dish.recipe.portion_ml) =
        (vessel, litres, portion_ml)
    }
    :set_timing(id, minutes, keeps, needs_fire) => if edit party.dish(id) is some(dish) {
      (dish.recipe.minutes, dish.recipe.keeps, dish.recipe.needs_fire) =
        (minutes, keeps, needs_fire)
    }
    :set_serving_hour(hour) => party.serving_hour = hour
    :set_kitchen(fires, washing) => (party.fires, party.washing) = (fires, washing)
    :add_line(id, food, amount, measure) =>
      edits.add_line(edit party, id, food.label, amount, measure.text)
    :add_pot(litres) => {
      edits.add_pot(edit party, "Spare after {party.pots.last()?.id else 0}")
      party.pots[party.pots.size - 1].litres = litres
    }
    :remove_pot(id) => party.pots.retain(it => it.id != id)
    :set_fill_line(id, fill_line) => if edit party.pot(id) is some(pot) {
      pot.fill_line = fill_line
    }
    :set_pots(id, vessel, count) => if edit party.pot(id) is some(pot) {
      (pot.vessel, pot.count) = (vessel, count)
    }
    :remove_ingredient(food) => edits.remove_ingredient(edit party, food.id)
    :rename_measure(food, id, word) => {
      measure =
        (party.ingredient(food.id) else return).measures.first_where(it => it.id == id) else return
      edits.rename_measure(edit party, food.id, copy measure.name, word.text)
    }
    :rename_ingredient(food, other) => edits.rename_ingredient(edit party, food.id, other.label)
    :in_pantry(food, change) => if edit party.ingredient(food.id) is some(found) {
      apply_in_pantry(edit found, change)
    }
  }
}

fn apply_in_pantry(edit ingredient: Ingredient, step: PantryStep) {
  match step {
    :change_unit(unit) => edits.change_unit(edit ingredient, unit)
    :set_trim_loss(loss) => ingredient.trim_loss = loss
    :set_store(stock) => ingredient.in_store = stock
    :convert(word, size) => edits.set_conversion(edit ingredient, word.text, size)
    :add_measure(word) => edits.add_market_measure(edit ingredient, word.text)
    :remove_measure(id) => ingredient.measures.retain(it => it.id != id)
    :set_sale(id, is_sold, price) => if edit ingredient.measures.first_where(it => it.id == id)
        is some(measure) {
      (measure.is_sold, measure.price) = (is_sold, price)
    }
  }
}

pub fn example_after(steps: [Step]) -> Plan {
  var party = example.party()
  for step in steps { apply(edit party, step) }
  party
}

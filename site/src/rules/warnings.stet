// Says in words what's wrong with a plan.
import ./batches { max_batches }
import ./bookings { Day }
import ./clock
import ./cookings { Cooking }
import ./figures
import ./market { Item }
import ./plan { Course, Dish, Group, Plan }
import ./room { Tenths }
import ./servings
import ./timed
import ./words { Look }

pub fn about_course(course: Course, groups: [Group]) -> List<Text> {
  // Guests never go without a course unless she's told.
  claim if not course.is_served() and groups.any(group => servings.planned(course, group) > 0) {
    result.size > 0
  }

  eaters = groups.filter(group => servings.planned(course, group) > 0)
  if not eaters.is_empty() and not course.is_served() {
    return ["{course.name} has no dish on the menu, so none of its servings will be cooked."]
  }

  eaters
    .filter(group => servings.wants_nothing(course, group))
    .map(
      group => "No dish in {course.name} tempts {group.name}, so their servings are shared equally."
    )
}

pub fn about_cooking(cooking: Cooking) -> Text? {
  claim (result is none) == (cooking.obstacle is none)

  dish = cooking.order.dish
  vessel = dish.recipe.vessel.label
  match try cooking.obstacle {
    :too_little_room(least) => too_little_room(dish, least)
    :no_pot => "{dish.name} has no cards, since you have no {vessel} that holds a serving of it."
    :too_many_batches => "{dish.name} has no cards, since it would take over {max_batches} potfuls. It needs a bigger {vessel}."
  }
}

pub fn about_waiting(cooking: Cooking, day: Day) -> Text? {
  claim (result is not none)
    == any batch in cooking.batches { timed.waits_too_long(batch, cooking.order.dish.recipe, day) }

  dish = cooking.order.dish
  wait = try timed.worst_wait(cooking, day)
  "{dish.name} waits {clock.length(wait)} and keeps {clock.length(dish.recipe.keeping_minutes())}, so it may not last until it's served."
}

// A recipe has this flag whether or not its dish is being cooked.
pub fn about_room(dish: Dish, plan: Plan) -> Text? {
  too_little_room(dish, try room.needed_instead(dish.recipe, plan.ingredients))
}

// She'll type the figure in, so it keeps its tenths however large it is.
fn too_little_room(dish: Dish, least: Tenths) -> Text {
  tenths = if least % 10 == 0 { "" } else { ".{least % 10}" }
  litres = if least == 10 { "1 litre" } else { "{figures.whole(least / 10)}{tenths} litres" }
  "{dish.name} has no cards, since its ingredients can't fit its recipe's room in the pot. That has to be at least {litres}."
}

spec fn are_unalike(looks: [Look]) -> Bool {
  every later in 0..looks.size {
    every earlier in 0..later { not looks[earlier].is_like(looks[later]) }
  }
}

// Two spellings of an ingredient can't be merged for her, since each has its own unit and measures.
pub fn about_namesakes(items: [Item]) -> List<Text> {
  claim result.is_empty() == are_unalike(items.map(item => Look(item.ingredient.name)))
  claim if result.is_empty() { items.all_distinct(item => words.key(item.ingredient.name)) }

  looks = items.map(item => Look(item.ingredient.name))
  var found = List<Text>()
  for at, item in items {
    // A third spelling is paired with just the first, unless the first two aren't alike.
    var paired = List<Look>()
    for earlier, look in looks[..at] {
      invariant found.is_empty() == (are_unalike(looks[..at]) and paired.is_empty())
      invariant paired.is_empty() == every done in 0..earlier { not looks[done].is_like(looks[at]) }

      if not look.is_like(looks[at]) or paired.any(it => it.is_like(look)) { continue }
      paired.push(look)
      found.push(
        "{items[earlier].ingredient.name} and {item.ingredient.name} are rounded up apart. If they're the same thing, use just one of them in your recipes."
      )
    }
  }

  found
}

// Says in words what's wrong with a plan.
import ./batches { max_batches }
import ./plan { Course, Group }
import ./schedule { Cooking }
import ./servings

pub fn about_course(course: Course, groups: [Group]) -> List<Text> {
  eaters = groups.filter(group => servings.planned(course, group) > 0)
  if not eaters.is_empty() and not course.is_served() {
    return ["{course.name} has no dish on the menu, so none of its servings will be cooked."]
  }

  eaters
    .filter(group => servings.wants_nothing(course, group))
    .map(
      group => "No dish in {course.name} tempts {group.name}, so their servings are shared equally."
    )
}

pub fn about_cooking(cooking: Cooking) -> Text? {
  dish = cooking.order.dish
  vessel = dish.recipe.vessel.label
  match try cooking.obstacle {
    :no_pot => "{dish.name} has no cards, since you have no {vessel} that holds a serving of it."
    :too_many_batches => "{dish.name} has no cards, since it would take over {max_batches} potfuls. It needs a bigger {vessel}."
  }
}

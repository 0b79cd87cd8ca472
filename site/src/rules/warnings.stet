// Says in words what's wrong with a plan.
import ./plan { Course, Group }
import ./servings

pub fn about_course(course: Course, groups: [Group]) -> List<Text> {
  eaters = groups.filter(group => servings.planned(course, group) > 0)
  if not eaters.is_empty() and not course.is_served() {
    return ["{course.name} has no dish on the menu, so none of its servings will be cooked."]
  }

  eaters
    .filter(group => servings.wants_nothing(course, group))
    .map(
      group => "No dish in {course.name} tempts {group.name}, so their servings are shared equally."
    )
}

// Adds things to a plan and removes them, without leaving anything that refers to what's gone.
import ./plan { Course, Dish, Group, Plan, Pot }

fn next_id(ids: [Int]) -> Int {
  claim not ids.has(result)

  (ids.max() else 0) + 1
}

pub fn add_group(edit plan: Plan, name: Str) {
  plan.groups.push(Group { id: next_id(plan.groups.map(it => it.id)), name, guests: 50 })
}

// A later group may get the same id, and mustn't inherit this one's tastes.
pub fn remove_group(edit plan: Plan, id: Int) {
  plan.groups.retain(it => it.id != id)
  for edit course in plan.courses {
    course.helpings.retain((group_id, _) => group_id != id)
    for edit dish in course.dishes { dish.appetites.retain((group_id, _) => group_id != id) }
  }
}

pub fn add_course(edit plan: Plan, name: Str) {
  plan.courses.push(Course { id: next_id(plan.courses.map(it => it.id)), name })
}

pub fn add_dish(edit plan: Plan, course_id: Int, name: Str) {
  id = next_id(plan.dishes().map(it => it.id))
  if edit plan.course(course_id) is some(course) { course.dishes.push(Dish { id, name }) }
}

pub fn remove_dish(edit plan: Plan, id: Int) {
  for edit course in plan.courses { course.dishes.retain(it => it.id != id) }
}

pub fn add_pot(edit plan: Plan, name: Str) {
  plan.pots.push(Pot { id: next_id(plan.pots.map(it => it.id)), name, litres: 50 })
}

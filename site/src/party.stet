// The plan that's saved in this browser, and all that follows from it.
import storage
import ./example
import ./rules/plan { Course, Dish, Plan }
import ./rules/servings

live saved = storage.slot("party-pots", example.party())

pub live plan = @saved.value
pub live orders = servings.orders(@plan)

// Every change to the plan comes through here.
pub fn change(make_change: fn(edit Plan)) {
  // Another tab may have saved a moment ago.
  @saved.read_again()
  var changed = copy @saved.value
  make_change(edit changed)
  @saved.set(changed)
}

// These do nothing if another tab has just removed the thing to change.

pub fn change_course(id: Int, make_change: fn(edit Course)) {
  change(it => if edit it.course(id) is some(found) { make_change(edit found) })
}

pub fn change_dish(id: Int, make_change: fn(edit Dish)) {
  change(it => if edit it.dish(id) is some(found) { make_change(edit found) })
}

// Whether what she acted on is still there, once another tab has changed the plan.
//
// An id can't say, since a removal, Undo or a file can give it to something else. Nor can a name,
// since she may remove a dish and add another that's called the same.
import ./plan { Dish, Ingredient, Plan, Recipe }

// `kitchen` is its fires and its washing time. `whole_course` has its dishes too, as when it's
// removed. The last two are cells of the grid.
pub type Target =
  | party
  | serving_hour
  | kitchen
  | group(Int)
  | course(Int)
  | whole_course(Int)
  | dish(Int)
  | line(dish: Int, id: Int)
  | pot(Int)
  | ingredient(Int)
  | measure(ingredient: Int, id: Int)
  | helpings(course: Int, group: Int)
  | appetite(dish: Int, group: Int)

fn Target.owners(self) -> List<Target> {
  match self {
    :line(dish, _) => [:dish(dish)]
    :measure(ingredient, _) => [:ingredient(ingredient)]
    :helpings(course, group) => [:course(course), :group(group)]
    :appetite(dish, group) => [:dish(dish), :group(group)]
    else => []
  }
}

// Everything that she has put in the plan, with its name. A cell's is empty.
fn names(plan: Plan) -> Map<Target, Text> {
  var found = Map<Target, Text>()
  for group in plan.groups { found[:group(group.id)] = group.name }
  for pot in plan.pots { found[:pot(pot.id)] = pot.name }
  for ingredient in plan.ingredients {
    found[:ingredient(ingredient.id)] = ingredient.name
    for measure in ingredient.measures { found[:measure(ingredient.id, measure.id)] = measure.name }
  }

  for course in plan.courses {
    found[:course(course.id)] = course.name
    for group, _ in course.helpings { found[:helpings(course.id, group)] = "" }
  }

  for dish in plan.dishes() {
    found[:dish(dish.id)] = dish.name
    for group, _ in dish.appetites { found[:appetite(dish.id, group)] = "" }
    for line in dish.recipe.lines {
      ingredient = plan.ingredient(line.ingredient_id) else panic("a line has no ingredient")
      found[:line(dish.id, line.id)] = ingredient.name
    }
  }

  found
}

// The plan that she was shown, and the one that's saved. `kept` has the things that have the same
// id and name in both, and `lost` has the rest of what she was shown.
pub type Comparison { shown: Plan, saved: Plan, kept: Set<Target>, lost: List<Target> }

pub fn Comparison.new(shown: Plan, saved: Plan) -> Comparison {
  saved_names = names(saved)
  var kept = Set<Target>(), lost = List<Target>()
  for target, name in names(shown) {
    if saved_names.get(target) == name { kept.add(target) } else { lost.push(target) }
  }

  Comparison { shown, saved, kept, lost }
}

// What she was shown that has gone, or whose id now goes with another name.
pub fn Comparison.gone(self) -> List<Target> {
  @lost + [Target.party, Target.kitchen].filter(target => not @is_same(target))
}

// A thing whose own figures have changed can't be told from a new one of its name. Its parts are
// targets of their own, so a dish is still the same when one of its lines has changed.
pub fn Comparison.is_same(self, target: Target) -> Bool {
  (shown, saved) = (@shown, @saved)
  match target {
    :party => shown.title == saved.title or (shown.groups == saved.groups and shown.groups.size > 0)
    :serving_hour => @is_same(:party) and shown.serving_hour == saved.serving_hour
    :kitchen => shown.fires == saved.fires and shown.washing == saved.washing
    :group(id) => @is_kept(target) and shown.group(id) == saved.group(id)
    :course(_) => @is_kept(target)
    :whole_course(id) => @is_kept(:course(id))
      and dishes_in(saved, id).all(dish => dishes_in(shown, id).has(dish) and @is_same(dish))
    :dish(id) => (@kept.has(target) and shown.dish(id) == saved.dish(id))
      or (@is_kept(target) and bare_dish(shown, id) == bare_dish(saved, id))
    :line(dish, id) => @is_kept(target) and shown.line(dish, id) == saved.line(dish, id)
    :pot(id) => @is_kept(target) and shown.pot(id) == saved.pot(id)
    :ingredient(id) => @is_kept(target) and bare_ingredient(shown, id) == bare_ingredient(saved, id)
    :measure(ingredient, id) => @is_kept(target)
      and shown.measure(ingredient, id) == saved.measure(ingredient, id)
      and shown.ingredient(ingredient)?.unit == saved.ingredient(ingredient)?.unit
    :helpings(id, group) => @is_same_cell(
      target,
      shown.course(id)?.helpings.get(group) == saved.course(id)?.helpings.get(group),
    )
    :appetite(id, group) => @is_same_cell(
      target,
      shown.dish(id)?.appetites.get(group) == saved.dish(id)?.appetites.get(group),
    )
  }
}

// A cell is known by the figure that she put in it, or else by its row and its column.
fn Comparison.is_same_cell(self, cell: Target, has_its_figure: Bool) -> Bool {
  (has_its_figure and @is_kept(cell) and @is_same(:party)) or cell.owners().all(it => @is_same(it))
}

// It and its owners have their names, and it hasn't lost all of its parts, as a new one would have.
fn Comparison.is_kept(self, target: Target) -> Bool {
  @kept.has(target)
    and @has_owners(target)
    and (@kept.any(it => @is_part(it, target)) or not @lost.any(it => @is_part(it, target)))
}

fn Comparison.has_owners(self, target: Target) -> Bool { target.owners().all(it => @kept.has(it)) }

// A cell that went with its group says nothing about its dish.
fn Comparison.is_part(self, part: Target, whole: Target) -> Bool {
  if whole is :course(id) and part is :dish(_) { return dishes_in(@shown, id).has(part) }
  part.owners().has(whole) and @has_owners(part)
}

fn dishes_in(plan: Plan, course_id: Int) -> List<Target> {
  course = plan.course(course_id) else return []
  course.dishes.map(dish => Target.dish(dish.id))
}

fn bare_dish(plan: Plan, id: Int) -> Dish? {
  dish = try plan.dish(id)
  Dish { ..dish, appetites: Map(), recipe: Recipe { ..dish.recipe, lines: [] } }
}

fn bare_ingredient(plan: Plan, id: Int) -> Ingredient? {
  Ingredient { ..(try plan.ingredient(id)), measures: [], ticked_as: none }
}

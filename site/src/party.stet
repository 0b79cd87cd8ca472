// The plan that's saved in this browser, and all that follows from it.
import storage
import extra/undo
import widgets/toasts
import ./example
import ./rules/bookings
import ./rules/cards
import ./rules/market
import ./rules/plan { Course, Dish, Group, Ingredient, Plan, Pot }
import ./rules/reading
import ./rules/potfuls { in_order }
import ./rules/rounds
import ./rules/servings
import ./rules/targets { Comparison, Target }
import ./rules/timed
import ./rules/warnings

const storage_key = "party-pots"

var history = undo.History<Plan>.new(max_steps: 200)

// How many times each id has lost its thing to another tab.
var turnovers = Map<Target, Int>()

live saved = storage.slot(
  storage_key,
  example.party(),
  from_text: reading.read_plan,
  on.outside_change: take_outside_change(),
)

// The plan as this tab last had it.
var known = @saved.value

pub live is_unreadable = @saved.is_unreadable
pub live can_undo = @history.can_undo()
pub live can_redo = @history.can_redo()

pub live plan = @saved.value
pub live orders = servings.orders(@plan)
pub live day = bookings.day_of(@plan)

live cookings = match @day {
  some(day) => timed.plan_day(@orders, @plan.pots, @plan.ingredients, day)
  none => rounds.plan_rounds(@orders, @plan.pots, @plan.ingredients)
}

pub live potfuls = in_order(@cookings)
pub live items = market.shopping_list(@plan.ingredients, @orders)
pub live pot_cards = cards.measure_out(@potfuls, @plan.ingredients, market.supplies(@items))

pub live pot_warnings = @cookings.filter_map(cooking => {
  warnings.about_cooking(cooking) else warnings.about_waiting(cooking, try @day)
})

pub live menu_warnings = @plan.courses.flat_map(it => warnings.about_course(it, @plan.groups))

fn take_outside_change() {
  // Undo mustn't erase what another tab has done.
  @history.clear()
  for target in Comparison(@known, @saved.value).gone() { @turnovers.get_or_insert(target, 0) += 1 }
  @known = @saved.value
}

// A key for the controls that edit a thing. If they went by its id alone, what she had half typed
// or half pressed would pass to whatever took that id.
pub fn key_of(target: Target) -> (Target, Int) { (target, @turnovers.get(target) else 0) }

// The saved text that couldn't be read. If another tab has saved over it, the slot has moved it
// aside.
pub fn unreadable_text() -> Text? {
  if Storage.get(:local, storage_key) is some(text) and reading.read_plan(text) is none {
    return text
  }

  Storage.get(:local, "{storage_key}.unread")
}

// Every change to the plan comes through here, and is one step to undo. `acted_on` has each thing
// that it finds by an id. Returns false if it was refused, and then she has been told.
pub fn change(acted_on: [Target], make_change: fn(edit Plan)) -> ignorable Bool {
  if not catch_up(acted_on) { return false }
  save(it => @history.change(edit it, make_change))
  true
}

// Nothing asks "Are you sure?", since a removal can be undone.
pub fn remove(target: Target, name: Str, make_change: fn(edit Plan)) {
  if change([target], make_change) {
    toasts.show("Removed {name}. Undo, in the top bar, brings it back.")
  }
}

pub fn step_back() { step(it => @history.undo(edit it)) }

pub fn step_forward() { step(it => @history.redo(edit it)) }

// The steps have gone if another tab has saved since.
fn step(take_step: fn(edit Plan)) {
  if read_missed() is none { save(take_step) } else { refuse() }
}

// A tab that was asleep hasn't heard what other tabs saved.
fn read_missed() -> Comparison? {
  shown = copy @saved.value
  @saved.read_again()
  if @saved.value == shown { none } else { Comparison(shown, @saved.value) }
}

// Returns whether what she acted on is still there. Even then her edit may do nothing, as when its
// name has been taken.
pub fn catch_up(acted_on: [Target]) -> ignorable Bool {
  missed = read_missed() else return true
  if not acted_on.all(target => missed.is_same(target)) {
    refuse()
    return false
  }

  toasts.show(
    "Another tab had changed the plan. Check that this did what you meant.",
    kind: :warning,
  )
  true
}

fn refuse() {
  toasts.show("Another tab had changed the plan, so your edit wasn't made.", kind: :error)
}

fn save(make_change: fn(edit Plan)) {
  var changed = copy @saved.value
  make_change(edit changed)
  if not reading.is_sound(changed) { panic("the change would have made the plan unreadable") }
  write(changed)
}

// A plan that couldn't be read back would cost her the whole recipe book at the next visit.
fn write(changed: Plan) {
  proved require reading.is_sound(changed)

  @saved.set(changed)
  @known = changed
}

pub fn change_group(id: Int, make_change: fn(edit Group)) {
  change([:group(id)], it => if edit it.group(id) is some(found) { make_change(edit found) })
}

pub fn change_course(id: Int, make_change: fn(edit Course)) {
  change([:course(id)], it => if edit it.course(id) is some(found) { make_change(edit found) })
}

pub fn change_dish(id: Int, make_change: fn(edit Dish)) {
  change([:dish(id)], it => if edit it.dish(id) is some(found) { make_change(edit found) })
}

pub fn change_pot(id: Int, make_change: fn(edit Pot)) {
  change([:pot(id)], it => if edit it.pot(id) is some(found) { make_change(edit found) })
}

pub fn change_ingredient(id: Int, make_change: fn(edit Ingredient)) {
  change([:ingredient(id)], it => if edit it.ingredient(id) is some(found) {
    make_change(edit found)
  })
}

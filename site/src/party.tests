// A tab that was frozen doesn't hear what another tab saves.
import json
import test_tabs { BrowserTab, css, open_tab }
import ./rules/edits
import ./rules/random_edits { Step, apply, example_after }
import ./screens/steps { add_line, add_named, choose, enter }

with test_tabs

const refusal = "Another tab had changed the plan, so your edit wasn't made."

// Another tab saves this plan, and `tab` doesn't hear. Returns what's saved.
fn miss(tab: BrowserTab, theirs: Plan) -> ignorable Text {
  text = json.encode(theirs)
  tab.store(:local, "party-pots", text, is_heard: false)
  text
}

test "a change is made to what another tab saved, even if this one never heard" {
  tab = open_tab("/")
  miss(tab, example_after([:add_group(7)]))
  enter(tab, "Guests in Elders", "20")
  expect tab.has_text(css(".summary"), "507 guests")
}

test "a name that another tab has just taken isn't given twice" {
  tab = open_tab("/?screen=kitchen")
  tab.click("Edit Yam")
  theirs =
    miss(tab, example_after([:in_pantry(:yam, :add_measure(:bag)), :add_line(1, :thyme, 1, :kg)]))
  match each(0..3) {
    0 => add_named(tab, "Add a measure", "bag")
    1 => enter(tab, "Name of tuber", "bags")
    else => enter(tab, "Name of the ingredient", "thyme")
  }

  expect tab.stored(:local, "party-pots") == theirs
  expect tab.has_text(css("body"), "Another tab had changed the plan")
}

test "a pot isn't given a name that another tab has just given to one" {
  tab = open_tab("/?screen=kitchen")
  var party = example_after([])
  edits.add_pot(edit party, "Drum")
  theirs = miss(tab, party)
  if each(true, false) {
    add_named(tab, "Add a pot", "drum")
  } else {
    enter(tab, "Name of Agbada", "Drum")
  }

  expect tab.stored(:local, "party-pots") == theirs
}

test "a new party keeps the recipes that another tab saved" {
  tab = open_tab("/")
  miss(tab, example_after([:add_line(1, :thyme, 1, :kg)]))
  choose(tab, "New party, same kitchen")
  tab.click("Recipes")
  expect tab.is_visible("Edit Thyme")
}

// Salad gets Moi-moi's id, and Drivers gets that of Children.
fn salad_and_drivers() -> Plan {
  var theirs = example.party()
  edits.remove_dish(edit theirs, 11)
  edits.add_dish(edit theirs, 5, "Salad")
  edits.remove_group(edit theirs, 4)
  edits.add_group(edit theirs, "Drivers")
  theirs
}

test "an edit to what another tab removed doesn't land on what it added" {
  tab = open_tab("/")
  theirs = miss(tab, salad_and_drivers())
  if each(true, false) {
    tab.click("Remove Moi-moi")
  } else {
    enter(tab, "Guests in Children", "100")
  }

  expect tab.texts(css(".toast")) == ["{refusal} ×"]
  expect tab.stored(:local, "party-pots") == theirs and tab.is_disabled("Undo")
  expect tab.is_visible("Remove Salad") and tab.value("Guests in Drivers") == "50"
}

test "an edit to what another tab left alone goes through" {
  tab = open_tab("/")
  var expected = salad_and_drivers()
  miss(tab, expected)
  if each(true, false) {
    enter(tab, "Guests in Elders", "100")
    expected.groups[0].guests = 100
  } else {
    tab.click("Remove Dodo")
    edits.remove_dish(edit expected, 10)
    expect tab.is_visible("Removed Dodo. Undo, in the top bar, brings it back.")
  }

  expect tab.stored(:local, "party-pots") == json.encode(expected) and not tab.is_visible(refusal)
}

test "Undo says that it did nothing, if another tab has saved since" {
  tab = open_tab("/")
  enter(tab, "Guests in Elders", "20")
  theirs = miss(tab, salad_and_drivers())
  tab.click("Undo")
  expect tab.stored(:local, "party-pots") == theirs
  expect tab.is_visible(refusal) and tab.is_disabled("Undo")
}

test "a dish isn't moved to a course that has taken the place of the one that she chose" {
  tab = open_tab("/?screen=recipes")
  var party = example_after([:remove_course(5)])
  edits.add_course(edit party, "Cake")
  theirs = miss(tab, party)
  tab.type("Course", "Sides")
  expect tab.stored(:local, "party-pots") == theirs and tab.is_visible(refusal)
}

// The press takes the focus from the field, whose save redraws the page before she lets go.
test "a press on Remove Moi-moi doesn't end as a click on Remove Salad" {
  tab = open_tab("/")
  miss(tab, salad_and_drivers())
  tab.type("Appetite of Elders for Dodo", "1")
  tab.point_at("Remove Moi-moi", 8, 8)
  tab.pointer_down()
  expect tab.is_visible("Remove Salad")
  tab.pointer_up()
  expect tab.is_visible("Remove Salad")
}

test "a line that was refused for Moi-moi isn't added to Salad by a second Enter" {
  tab = open_tab("/?screen=recipes&dish=11")
  theirs = miss(tab, salad_and_drivers())
  add_line(tab, "Curry", "1", "kg")
  tab.press("enter")
  expect tab.stored(:local, "party-pots") == theirs
}

type Gesture = click | enter | pick | add | write_line | choose

// The controls that save the plan, in the browser or as a file. The dialog is Ponmo's.
table Control       | screen: Str | gesture: Gesture | label: Str                     | text: Str {
  party_name        | "menu"      | :enter           | "Name of the party"            | "Wedding"
  new_party         | "menu"      | :choose          | "New party, same kitchen"      | ""
  save_file         | "menu"      | :choose          | "Save to a file"               | ""
  serving_hour      | "menu"      | :enter           | "Serving hour"                 | "7 pm"
  clear_hour        | "menu"      | :click           | "Clear the serving hour"       | ""
  new_group         | "menu"      | :add             | "Add guests"                   | "Band"
  new_course        | "menu"      | :add             | "Add a course"                 | "Cake"
  group_name        | "menu"      | :enter           | "Name of Elders"               | "Chiefs"
  guests            | "menu"      | :enter           | "Guests in Elders"             | "7"
  remove_group      | "menu"      | :click           | "Remove Elders"                | ""
  course_name       | "menu"      | :enter           | "Name of Soup"                 | "Stew"
  helpings          | "menu"      | :enter           | "Soup per guest for Elders"    | "7"
  new_dish          | "menu"      | :add             | "Add a dish to Soup"           | "Ewedu"
  remove_course     | "menu"      | :click           | "Remove Soup"                  | ""
  dish_name         | "menu"      | :enter           | "Name of Amala"                | "Eba"
  serve             | "menu"      | :click           | "Serve Amala"                  | ""
  appetite          | "menu"      | :enter           | "Appetite of Elders for Amala" | "7"
  remove_dish       | "menu"      | :click           | "Remove Amala"                 | ""
  course            | "recipes"   | :pick            | "Course"                       | "Sides"
  vessel            | "recipes"   | :pick            | "Cooked in a"                  | "frying pan"
  room              | "recipes"   | :enter           | "Room in the pot"              | "70"
  loss              | "recipes"   | :enter           | "Lost in cooking"              | "7"
  serving           | "recipes"   | :enter           | "One serving"                  | "7"
  minutes           | "recipes"   | :enter           | "A potful takes"               | "7"
  keeps             | "recipes"   | :enter           | "Keeps for"                    | "7"
  no_fire           | "recipes"   | :click           | "Needs no fire"                | ""
  amount            | "recipes"   | :enter           | "Amount of Onions"             | "7"
  measure           | "recipes"   | :pick            | "Measure of Onions"            | "kg"
  remove_line       | "recipes"   | :click           | "Remove Onions"                | ""
  new_line          | "recipes"   | :write_line      | ""                             | "Curry"
  fires             | "kitchen"   | :enter           | "Fires"                        | "7"
  washing           | "kitchen"   | :enter           | "Emptying and washing a pot"   | "7"
  new_pot           | "kitchen"   | :add             | "Add a pot"                    | "Drum"
  pot_name          | "kitchen"   | :enter           | "Name of Agbada"               | "Wok"
  litres            | "kitchen"   | :enter           | "Litres in Agbada"             | "70"
  fill_line         | "kitchen"   | :enter           | "Fill line of Agbada"          | "70"
  pot_count         | "kitchen"   | :enter           | "How many of Agbada"           | "7"
  pot_kind          | "kitchen"   | :pick            | "Kind of Agbada"               | "pot"
  remove_pot        | "kitchen"   | :click           | "Remove Agbada"                | ""
  ingredient_name   | "dialog"    | :enter           | "Name of the ingredient"       | "Kanda"
  stall             | "dialog"    | :pick            | "Bought at"                    | "Meat and fish"
  unit              | "dialog"    | :pick            | "Added up in"                  | "pieces"
  trimming          | "dialog"    | :enter           | "Lost in trimming"             | "7"
  stock             | "dialog"    | :enter           | "Already in the store"         | "7"
  remove_ingredient | "dialog"    | :click           | "Remove this ingredient"       | ""
  new_measure       | "dialog"    | :add             | "Add a measure"                | "bag"
  measure_name      | "dialog"    | :enter           | "Name of roll"                 | "sheet"
  size              | "dialog"    | :enter           | "Size of roll"                 | "7"
  for_sale          | "dialog"    | :click           | "For sale by the roll"         | ""
  price             | "dialog"    | :enter           | "Price of roll"                | "7"
  remove_measure    | "dialog"    | :click           | "Remove roll"                  | ""
  tick              | "market"    | :click           | "Bought Yam flour"             | ""
  clear_ticks       | "market"    | :click           | "Clear the ticks"              | ""
  conversion        | "market"    | :enter           | "One handful of Crayfish"      | "7"
}

// Those that edit something that's in the plan, and so can find that it has gone.
const editors = Control.all.filter(it => it is not :save_file | :new_pot)

// The example, with a tick to clear and an ingredient that can be removed.
fn with_ponmo(take party: Plan) -> Plan {
  party.ingredients[0].ticked_as = "1 bag"
  edits.find_or_add_ingredient(edit party, "Ponmo")
  edits.add_market_measure(edit party.ingredients[19], "roll")
  party
}

fn open_for(control: Control, shown: Plan, browser: Str = "laptop") -> BrowserTab {
  is_in_dialog = control.screen == "dialog"
  tab = open_tab(
    if is_in_dialog { "/?screen=kitchen" } else { "/?screen={control.screen}" },
    browser: browser,
  )
  tab.store(:local, "party-pots", json.encode(shown))
  if is_in_dialog { tab.click("Edit Ponmo") }
  tab
}

fn make(tab: BrowserTab, control: Control) {
  match control.gesture {
    :click => tab.click(control.label)
    :enter => enter(tab, control.label, control.text)
    :pick => tab.type(control.label, control.text)
    :add => add_named(tab, control.label, control.text)
    :write_line => add_line(tab, control.text, "1", "kg")
    :choose => choose(tab, control.label)
  }
}

const one_of_each_kind: List<Control> = [
  :guests, :new_dish, :remove_dish, :new_party, :save_file, :course, :new_line, :new_pot, :price,
  :tick, :conversion,
]

fn all_saved(tab: BrowserTab) -> (Text?, List<Text>) {
  (tab.stored(:local, "party-pots"), tab.downloads().map(it => it.text()))
}

test "a tab that missed another's save goes on to save the same as one that heard it" {
  set_time_limit(120s)
  control = each(one_of_each_kind)
  shown = with_ponmo(example.party())
  var theirs = copy shown
  for step in [Step.add_line(1, :thyme, 1, :kg), :add_pot(7)] { apply(edit theirs, step) }
  awake = open_for(control, theirs, browser: "phone")
  asleep = open_for(control, shown)
  miss(asleep, theirs)
  for tab in [awake, asleep] { make(tab, control) }
  expect all_saved(asleep) == all_saved(awake)

  // Only the one that showed her an old plan says so.
  expect [asleep, awake].map(tab => tab.has_text(css("body"), "Another tab")) == [true, false]
}

// Each of the plan's ids belongs to something else in this one.
fn strangers(party: Plan) -> Plan {
  renamed = json.decode<Plan>(json.encode(party).replace(`"name":"`, `"name":"Other `))
  Plan { ..renamed, title: "Other party", fires: 2 }
}

test "no control edits anything, or says that it did, once its own thing has gone" {
  set_time_limit(600s)
  control = each(editors)
  shown = with_ponmo(example.party())
  tab = open_for(control, shown)
  theirs = miss(tab, each(strangers(shown), Plan { title: "Other party", washing: 5 }))
  make(tab, control)
  expect tab.stored(:local, "party-pots") == theirs
  expect tab.texts(css(".toast")) == ["{refusal} ×"]
}

test "each control edits what another tab left alone, just as if it had heard" {
  set_time_limit(600s)
  control = each(editors)
  theirs = with_ponmo(salad_and_drivers())
  awake = open_for(control, theirs, browser: "phone")
  asleep = open_for(control, with_ponmo(example.party()))
  before = miss(asleep, theirs)
  for tab in [awake, asleep] { make(tab, control) }
  expect asleep.stored(:local, "party-pots") == awake.stored(:local, "party-pots")
  expect asleep.stored(:local, "party-pots") != before and not asleep.is_visible(refusal)
}

test "no edit that she has begun is finished on what takes its thing's place" {
  set_time_limit(600s)
  control = each(editors.filter(it => it.gesture != :choose))
  shown = with_ponmo(example.party())
  tab = open_for(control, shown)
  match control.gesture {
    :enter => tab.type(control.label, control.text)
    :add => {
      tab.click(control.label)
      tab.type("Name", control.text)
    }
    :write_line => for field in ["New ingredient", "New measure", "New amount"] {
      tab.type(field, "7")
    }
    else => tab.focus(control.label)
  }

  theirs = json.encode(strangers(shown))
  tab.store(:local, "party-pots", theirs)
  expect tab.count(css("input:focus, select:focus")) == 0
  tab.press("enter")
  expect tab.stored(:local, "party-pots") == theirs
}

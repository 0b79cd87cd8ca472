import json
import test_tabs { css, open_tab }
import ../example
import ./steps { add_named, enter, open_plan }

with test_tabs

// The rice is 84 + 220 + 216 + 48 servings. Jollof has 6/9, 8/13, 9/15 and 9/14 of those.
test "the grid shows each group's servings and each dish's total" {
  tab = open_tab("/")
  expect tab.texts(css(".planned"))[..4] == ["84", "220", "216", "48"]
  expect tab.texts(css(".share"))[..8] == ["56", "135", "130", "31", "28", "85", "86", "17"]
  expect tab.texts(css(".dish-total"))[..3] == ["352", "216", "–"]
  expect tab.texts(css(".course-total")) == ["568", "204", "204", "725", "440"]
}

test "a third rice doesn't make anyone eat more rice" {
  tab = open_tab("/")
  tab.click("Serve Ofada rice")
  expect tab.texts(css(".dish-total"))[..3] == ["267", "165", "136"]
  expect tab.texts(css(".course-total"))[0] == "568"
}

test "appetites and helpings change the shares, and are kept" {
  tab = open_tab("/")
  tab.type("Appetite of Elders for Party jollof", "0")
  tab.type("Rice per guest for Elders", "1.5")
  tab.press("enter")
  tab.reload()
  expect tab.texts(css(".dish-total"))[..2] == ["296", "368"]
}

test "an appetite that isn't from 0 to 10 changes nothing" {
  tab = open_tab("/")
  tab.type("Appetite of Elders for Party jollof", each("11", "-1", "", "2.5"))
  tab.press("tab")
  expect tab.texts(css(".dish-total"))[0] == "352"
  expect tab.value("Appetite of Elders for Party jollof") == "6"
}

test "more than 50,000 guests in a group are refused, and aren't saved" {
  tab = open_tab("/")
  enter(tab, "Guests in Elders", "50001")
  tab.press("tab")
  expect tab.has_text(css("body"), "Guests in Elders: This isn't valid.")
  tab.reload()
  expect tab.value("Guests in Elders") == "120"
}

test "a new group doesn't inherit the tastes of one that was removed" {
  tab = open_tab("/")
  tab.click("Remove Children")
  add_named(tab, "Add guests", "Drivers")
  enter(tab, "Guests in Drivers", "30")
  expect tab.texts(css(".dish-total"))[..2] == ["336", "214"]
  expect tab.has_text(css(".summary"), "550 guests · 2,087 servings")
}

test "a new course is flagged until it has a dish" {
  tab = open_tab("/")
  add_named(tab, "Add a course", "Small chops")
  expect tab.has_text(css(".flag"), "Small chops has no dish on the menu")
  add_named(tab, "Add a dish to Small chops", "Puff-puff")
  expect tab.count(css(".flag")) == 0 and tab.texts(css(".dish-total")).last() == "600"
}

test "guests with no appetite are still fed, and the page says how" {
  tab = open_tab("/")
  enter(tab, "Appetite of Elders for Party jollof", "0")
  enter(tab, "Appetite of Elders for Fried rice", "0")
  expect tab.texts(css(".share"))[0] == "42"
  expect tab.texts(css(".flag"))
    == ["No dish in Rice tempts Elders, so their servings are shared equally."]
}

test "a blank or repeated name is turned down" {
  tab = open_tab("/")
  enter(tab, "Name of Amala", " ")
  expect tab.value("Name of Amala") == "Amala" and tab.is_visible("It needs a name.")
  enter(tab, "Name of Amala", "Eba ")
  add_named(tab, "Add a dish to Rice", "eba")
  expect tab.is_visible("There's already one called Eba.")
  tab.click("Cancel")
  expect tab.count(css(".dish-total")) == 11
}

test "removals can be undone and redone" {
  tab = open_tab("/")
  tab.click("Remove Fried rice")
  expect tab.texts(css(".dish-total"))[0] == "568"
  tab.click("Remove Rice")
  tab.click("Undo")
  tab.press("control+z")
  expect tab.texts(css(".dish-total"))[0] == "352" and tab.is_disabled("Undo")
  tab.click("Redo")
  expect tab.texts(css(".dish-total"))[0] == "568"
}

test "two tabs keep each other's changes" {
  (first, second) = (open_tab("/"), open_tab("/"))
  first.type("Guests in Elders", "20")
  enter(second, "Guests in Children", "10")
  first.press("enter")
  expect second.has_text(css(".summary"), "430 guests") and second.is_disabled("Undo")
}

// The swallow alone takes 14 tubers at 4,000, and 4 buckets of flour at 7,500.
test "the menu shows what it comes to" {
  tab = open_tab("/")
  expect tab.texts(css(".outcome b")) == ["15 potfuls", "₦1,135,200 +"]
  for course in ["Rice", "Soup", "Meat", "Sides"] { tab.click("Remove {course}") }
  expect tab.texts(css(".outcome b")) == ["2 potfuls", "₦86,000"]
}

test "each dish's bar starts where the one before it ends" {
  tab = open_tab("/")
  expect tab.attribute(css(".bar:not(.thin) .dish-1"), "style") == "flex-grow: 352;"
  expect tab.attribute(css(".thin:has(.dish-2) .gap:first-child"), "style") == "flex-grow: 352;"
  expect tab.attribute(css(".thin .dish-2"), "style") == "flex-grow: 216;"
}

test "a big kitchen's tables leave out no rows" {
  set_time_limit(120s)
  var big = example.party()
  for number in 1..=120 {
    edits.add_dish(edit big, 5, "Side {number}")
    edits.add_line(edit big, 11 + number, "Spice {number}", 1, "kg")
  }

  tab = open_tab("/")
  tab.store(:local, "party-pots", json.encode(big))
  enter(tab, "Guests in Elders", "5000")
  expect tab.count(css(".dish-total")) == 131
  tab.visit("/?screen=market")
  expect tab.count(css(".lots")) == 138
}

test "a file with the largest id there is can still be added to" {
  var saved = example.party()
  saved.courses[0].dishes[0].id = Int.max_value()
  tab = open_plan("/", saved)
  add_named(tab, "Add a dish to Soup", "Ewedu")
  expect tab.count(css(".dish-total")) == 12
}

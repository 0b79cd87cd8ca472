import json
import test_tabs { css, open_tab, role }
import ../rules/random_edits { example_after }
import ./steps { add_line, enter, room_flag, to_buy }

with test_tabs

test "the yield follows the room, the loss and the serving" {
  tab = open_tab("/?screen=recipes")
  enter(tab, "Room in the pot", "20")
  enter(tab, "Lost in cooking", "20")
  enter(tab, "One serving", "500")
  expect tab.texts(css(".yield"))
    == ["As written, it makes 32 servings. The party needs 352, which is the recipe × 11."]
}

// Pounded yam is 4.4 times its recipe, and a fifth of a yam is peel.
test "a changed line reaches the market list" {
  tab = open_tab("/?screen=recipes")
  tab.click("Pounded yam")
  enter(tab, "Amount of Yam", "2")
  enter(tab, "Amount of Yam", "plenty")
  expect tab.value("Amount of Yam") == "2"
  tab.type("Measure of Yam", "tuber")
  tab.visit("/?screen=market")
  expect to_buy(tab, "Yam") == ["11 tubers"]
}

test "an ingredient that's spelled a little differently joins the same total" {
  tab = open_tab("/?screen=recipes&dish=4")
  tab.click("Remove Yam")
  add_line(tab, " onion", "1", "Kilos")
  tab.visit("/?screen=market")
  expect to_buy(tab, "Yam") == [] and tab.is_visible("29.2 kg for 8 dishes")
}

test "a measure with no conversion is flagged as soon as it's written" {
  tab = open_tab("/?screen=recipes")
  add_line(tab, "Thyme", "1/2", "sachet")
  expect tab.has_text(css(".flag"), "Thyme has no conversion for “sachet”")
}

test "a half-filled line isn't added, and doesn't follow her to another dish" {
  tab = open_tab("/?screen=recipes")
  enter(tab, "New ingredient", "Curry")
  expect tab.has_text(css("article"), "Enter an amount") and not tab.is_visible("Edit Curry")
  tab.click("Amala")
  expect tab.value("New ingredient") == ""
}

test "what's typed is kept for the right dish when she moves on" {
  tab = open_tab("/?screen=recipes")
  tab.type("One serving", "400")
  tab.click("Fried rice")
  expect tab.value("One serving") == "350"
  tab.back()
  expect tab.value("One serving") == "400"
}

test "a dish that's moved competes in its new course" {
  tab = open_tab("/?screen=recipes&dish=2")
  tab.type("Course", "Sides")
  tab.visit("/")
  totals = tab.texts(css(".dish-total"))
  expect totals[0] == "568" and totals[8..].filter_map(it => it.to_int()).sum() == 440
}

test "the first recipe stays open when it's moved to a later course" {
  tab = open_tab("/?screen=recipes")
  tab.type("Course", "Sides")
  expect tab.texts(css("h2")) == ["Party jollof"]
}

test "a recipe stays open when another tab reorders the menu" {
  tab = open_tab(each("/?screen=recipes", "/?screen=recipes&dish=2", "/?screen=recipes&dish=99"))
  opened = tab.texts(css("h2"))
  moved = example_after([:move_dish(each(1, 2, 4), each(1, 2, 5))])
  tab.store(:local, "party-pots", json.encode(moved))
  expect tab.texts(css("h2")) == opened
}

test "a recipe that can't fit the room that it claims is flagged on the cards" {
  tab = open_tab("/?screen=recipes&dish=4")
  enter(tab, "Amount of Yam", "15")
  expect tab.count(css(".flag")) == 0
  enter(tab, "Amount of Yam", "16")
  tab.visit("/?screen=cards")
  expect tab.texts(css(".flag")) == [room_flag("Pounded yam", "10.7 litres")]
}

// The card would have 66 litres of water go in a pot of 60.
test "a recipe with more liquid than room is flagged on the cards" {
  tab = open_tab("/?screen=recipes&dish=4")
  tab.click("Remove Yam")
  add_line(tab, "Water", "15", "litre")
  tab.visit("/?screen=cards")
  expect tab.texts(css(".flag")) == [room_flag("Pounded yam", "15 litres")]
}

test "a dish with too little room keeps its servings, and the flag's figure brings back its card" {
  tab = open_tab("/?screen=recipes&dish=7")
  enter(tab, "Room in the pot", "4.7")
  expect tab.texts(css(".flag"))[0] == room_flag("Efo riro", "4.8 litres")
  tab.visit("/")
  expect tab.texts(css(".course-total"))[2] == "204" and tab.texts(css(".dish-total"))[6] == "97"
  tab.visit("/?screen=cards")
  expect not tab.texts(css("h3")).has("Efo riro")
  expect tab.texts(css(".flag")) == [room_flag("Efo riro", "4.8 litres")]

  tab.visit("/?screen=recipes&dish=7")
  enter(tab, "Room in the pot", "4.8")
  expect not tab.has_text(css("main"), "has no cards")
  tab.visit("/?screen=cards")
  expect tab.texts(css("h3")).has("Efo riro") and tab.count(css(".flag")) == 0
}

test "a dish that isn't being cooked is flagged only on its recipe" {
  tab = open_tab("/?screen=recipes&dish=3")
  enter(tab, "Room in the pot", "1")
  expect tab.texts(css(".flag")) == [room_flag("Ofada rice", "5.1 litres")]
  tab.visit(each("/?screen=cards", "/?screen=market"))
  expect not tab.has_text(css("main"), "has no cards")
}

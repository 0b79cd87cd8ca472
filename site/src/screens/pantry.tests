import test_tabs { css, open_tab }
import ../example
import ../rules/plan { Measure }
import ./steps { add_named, enter, open_plan, to_buy }

with test_tabs

// The party needs 59.83 kg of rice.
test "her own measure is used once it has a size, and is costed once it has a price" {
  tab = open_tab("/?screen=market")
  tab.click("Edit Long-grain rice")
  tab.click("For sale by the bag")
  add_named(tab, "Add a measure", "half bag")
  expect to_buy(tab, "Long-grain rice") == ["15 paint buckets"]
  enter(tab, "Size of half bag", "24 1/2")
  expect to_buy(tab, "Long-grain rice") == ["2 half bags", "2 paint buckets", "4 dericas"]
  expect tab.texts(css(".cost"))[0] == "₦20,000 +"
  enter(tab, "Price of half bag", "40,000")
  tab.click("Done")
  expect tab.texts(css(".cost"))[0] == "₦100,000"
}

test "trimming adds to the list, and the store takes from it" {
  tab = open_tab("/?screen=market")
  tab.click("Edit Yam")
  enter(tab, "Lost in trimming", "50")
  (stock, expected) = each(("", "22 tubers"), ("6", "20 tubers"), ("66", "Enough in the store"))
  tab.type("Already in the store", stock)
  tab.click("Done")
  expect to_buy(tab, "Yam") == [expected]
}

test "the store takes a fraction, and refuses more than 100000" {
  tab = open_tab("/?screen=market")
  expect to_buy(tab, "Yam") == ["14 tubers"]
  tab.click("Edit Yam")
  enter(tab, "Already in the store", "2 1/4")
  expect tab.value("Already in the store") == "2.25" and to_buy(tab, "Yam") == ["13 tubers"]
  enter(tab, "Already in the store", "100001")
  expect tab.texts(css(".toast")) == ["Enter an amount from 0 to 100000. ×"]
  expect tab.value("Already in the store") == "2.25"
}

test "recipes follow a renamed measure, unless it was a standard one" {
  tab = open_tab("/?screen=kitchen")
  tab.click("Edit Long-grain rice")
  enter(tab, "Name of derica", "tin")
  tab.click("Done")
  tab.click("Edit Beef")
  enter(tab, "Name of kg", "lap")
  enter(tab, "Size of lap", "12")
  tab.visit("/?screen=cards")
  tab.click("Clear the serving hour")
  expect tab.texts(css(".lines li"))[0] == "Long-grain rice 18.4 kg 23 tins"
  tab.visit("/?screen=market")
  expect to_buy(tab, "Beef") == ["3 laps"]
}

test "kilos never turn into litres" {
  tab = open_tab("/?screen=kitchen")
  tab.type("Search", "flour")
  expect tab.texts(css(".badge")).last() == "paint bucket 2.5 kg"
  tab.click("Edit Yam flour")
  tab.type("Added up in", "litres")
  tab.visit("/?screen=market")
  expect to_buy(tab, "Yam flour") == ["3.07 paint buckets, no conversion"]
}

test "only an ingredient that no recipe uses can be removed" {
  tab = open_tab("/?screen=kitchen")
  tab.click("Edit Ofada rice")
  expect not tab.is_visible("Remove this ingredient")
  tab.click("Done")
  add_named(tab, "Add an ingredient", "Ponmo")
  tab.click("Remove this ingredient")
  expect not tab.is_visible("Edit Ponmo")
  tab.click("Undo")
  expect tab.is_visible("Edit Ponmo") and not tab.is_visible("Done")
}

test "a renamed ingredient keeps its recipes" {
  tab = open_tab("/?screen=market")
  tab.click("Edit Yam")
  enter(tab, "Name of the ingredient", "Puna yam")
  expect to_buy(tab, "Puna yam") == ["14 tubers"]
}

test "two half bags don't read as two and a half bags" {
  tab = open_tab("/?screen=market")
  tab.click("Edit Long-grain rice")
  enter(tab, "Name of bag", "1/2 bag")
  enter(tab, "Size of 1/2 bag", "25")
  expect to_buy(tab, "Long-grain rice")[0] == "2 × 1/2 bag"
}

test "the question about one half bag doesn't read as one and a half bags" {
  tab = open_tab("/?screen=market")
  tab.click("Edit Yam")
  add_named(tab, "Add a measure", "1/2 bag")
  tab.click("Done")
  expect tab.texts(css(".conversion"))[0].starts_with("1 × 1/2 bag =")
}

// These were once told apart, so a saved plan can have both. The party needs 41.25 kg of yam.
test "two measures that are spelled alike each keep their own size and price" {
  var saved = example.party()
  saved.ingredients[4].measures = [
    Measure { id: 1, name: "SHEAF", size: 20 },
    Measure { id: 2, name: "sheaf", size: 5, is_sold: true },
  ]

  tab = open_plan("/?screen=market", saved)
  expect to_buy(tab, "Yam") == ["9 sheaves"]
  tab.click("Edit Yam")
  enter(tab, "Price of sheaf", "1000")
  expect tab.texts(css(".cost"))[3] == "₦9,000"
}

test "a price that she has typed is kept when Escape closes the dialog" {
  tab = open_tab("/?screen=market")
  tab.click("Edit Yam")
  tab.type("Price of tuber", "5000")
  tab.press("escape")
  expect not tab.is_visible("Done") and tab.texts(css(".cost"))[3] == "₦70,000"
}

test "leaving the dialog in any way saves any field, just as Enter does" {
  set_time_limit(120s)
  field = each(
    "Name of the ingredient",
    "Lost in trimming",
    "Already in the store",
    "Name of tuber",
    "Size of tuber",
    "Price of tuber",
  )
  tab = open_tab("/?screen=market")
  tab.click("Edit Yam")
  tab.type(field, "7")
  if each(true, false) { tab.press("escape") } else { tab.click("Done") }
  saved = tab.stored(:local, "party-pots")

  tab.click("Undo")
  tab.click("Edit Yam")
  enter(tab, field, "7")
  expect saved == tab.stored(:local, "party-pots")
}

test "two of her measure are halves, jerries or trays" {
  (name, expected) = each(("half", "2 halves"), ("jerry", "2 jerries"), ("tray", "2 trays"))
  var saved = example.party()
  saved.ingredients[4].measures = [Measure { id: 1, name, size: 25, is_sold: true }]
  expect to_buy(open_plan("/?screen=market", saved), "Yam") == [expected]
  saved.ingredients[4].measures[0].size = 50
  expect to_buy(open_plan("/?screen=market", saved), "Yam") == ["1 {name}"]
}

test "a tick that was saved as 2 halfs holds for 2 halves, and for no other number" {
  (name, count) = (each("half", "JERRY"), each(2, 3))
  var saved = example.party()
  saved.ingredients[4].measures = [Measure { id: 1, name, size: 25, is_sold: true }]
  saved.ingredients[4].ticked_as = "{count} {name}s"
  expect open_plan("/?screen=market", saved).is_checked("Bought Yam") == (count == 2)
}

// A tab that was frozen doesn't hear what another tab saves.
import json
import test_tabs { css, open_tab }
import ./rules/random_edits { example_after }
import ./screens/steps { add_named, enter }

with test_tabs

test "a change is made to what another tab saved, even if this one never heard" {
  tab = open_tab("/")
  tab.store(:local, "party-pots", json.encode(example_after([:add_group(7)])), is_heard: false)
  enter(tab, "Guests in Elders", "20")
  expect tab.has_text(css(".summary"), "507 guests")
}

test "a name that another tab has just taken isn't given twice" {
  tab = open_tab("/?screen=kitchen")
  tab.click("Edit Yam")
  theirs =
    json.encode(example_after([:in_pantry(:yam, :add_measure(:bag)), :add_line(1, :thyme, 1, :kg)]))
  tab.store(:local, "party-pots", theirs, is_heard: false)
  match each(0..3) {
    0 => add_named(tab, "Add a measure", "bag")
    1 => enter(tab, "Name of tuber", "bags")
    else => enter(tab, "Name of the ingredient", "thyme")
  }

  expect tab.stored(:local, "party-pots") == theirs
}

test "a new party keeps the recipes that another tab saved" {
  tab = open_tab("/")
  theirs = example_after([:add_line(1, :thyme, 1, :kg)])
  tab.store(:local, "party-pots", json.encode(theirs), is_heard: false)
  tab.click("File")
  tab.click("New party, same kitchen")
  tab.click("Recipes")
  expect tab.is_visible("Edit Thyme")
}

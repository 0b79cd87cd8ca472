// Steps that the page tests share.
import json
import test_tabs { BrowserTab, css, open_tab }
import ../example
import ../rules/plan { Plan }

pub fn enter(tab: BrowserTab, field: Str, text: Str) {
  tab.type(field, text)
  tab.press("enter")
}

pub fn add_named(tab: BrowserTab, button: Str, name: Str) {
  tab.click(button)
  enter(tab, "Name", name)
}

pub fn choose(tab: BrowserTab, item: Str) {
  tab.click("File")
  tab.click(item)
}

pub fn to_buy(tab: BrowserTab, ingredient: Str) -> List<Text> {
  tab.texts(css("[aria-label='{ingredient} to buy'] li"))
}

pub fn add_line(tab: BrowserTab, ingredient: Str, amount: Str, measure: Str) {
  tab.type("New ingredient", ingredient)
  tab.type("New amount", amount)
  enter(tab, "New measure", measure)
}

pub fn open_plan(address: Str, saved: Plan) -> BrowserTab {
  tab = open_tab(address)
  tab.store(:local, "party-pots", json.encode(saved))
  tab
}

pub fn example_in_rounds() -> Plan { Plan { ..example.party(), serving_hour: none } }

pub fn room_flag(dish: Str, least: Str) -> Text {
  "{dish} has no cards, since its ingredients can't fit its recipe's room in the pot. That has to be at least {least}."
}

pub fn wait_flag(dish: Str, waits: Str, keeps: Str) -> Text {
  "{dish} waits {waits} and keeps {keeps}, so it may not last until it's served."
}

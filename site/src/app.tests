import test_tabs { css, open_tab }
import ./screens/steps { add_line, add_named, choose, enter, to_buy }

with test_tabs

test "every screen fits a phone" {
  set_time_limit(120s)
  tab = open_tab("/")
  tab.resize(360, 800)
  for screen in Screen.all {
    tab.visit("/?screen={screen.name}")
    expect not tab.overflows_horizontally(css("html"))
  }
}

test "clicking and typing at random breaks nothing" {
  set_time_limit(240s)
  tab = open_tab(each("/", "/?screen=recipes", "/?screen=kitchen", "/?screen=market"))
  tab.run_random_steps(40)
  tab.visit("/")
  expect not tab.has_text(css("main"), "couldn't be read")
}

test "another screen opens at its top" {
  tab = open_tab("/?screen=market")
  tab.click("Bought Stock cubes")
  expect tab.bounding_box(css("h1")).y < 0.0
  tab.click("Pot cards")
  expect tab.bounding_box(css("h1")).y > 0.0
}

test "the README's worked example runs as shown" {
  set_time_limit(120s)
  tab = open_tab("/")
  choose(tab, "New party, empty kitchen")
  tab.click("Replace")

  add_named(tab, "Add guests", "Everyone")
  enter(tab, "Guests in Everyone", "300")
  add_named(tab, "Add a course", "Main")
  for dish in ["Jollof", "Fried rice"] { add_named(tab, "Add a dish to Main", dish) }
  enter(tab, "Appetite of Everyone for Jollof", "6")
  enter(tab, "Appetite of Everyone for Fried rice", "4")
  expect tab.texts(css(".dish-total")) == ["180", "120"]
  enter(tab, "Serving hour", "2 pm")

  tab.click("Recipes")
  expect tab.texts(css(".yield b"))[0] == "30 servings"
  add_line(tab, "Rice", "4.5", "derica")
  enter(tab, "One derica of Rice", "0.8")
  tab.click("Fried rice")
  add_line(tab, "Rice", "4", "derica")

  tab.click("Kitchen")
  add_named(tab, "Add a pot", "Iron pot")
  tab.click("Edit Rice")
  add_named(tab, "Add a measure", "paint bucket")
  enter(tab, "Size of paint bucket", "4")
  enter(tab, "Price of paint bucket", "7000")
  tab.click("Done")

  tab.click("Pot cards")
  expect tab.texts(css("h3, .servings"))
    == ["Fried rice", "120 servings", "Jollof", "90 servings", "Jollof", "90 servings"]
  expect tab.texts(css("[aria-label='Jollof 1'] :is(.badge, li)")) == [
    "1 of 2", "Fire 1", "On 11:45 am", "Off 12:45 pm", "90 servings", "Iron pot", "30 of 50 litres",
    "Serve 300 ml each", "Rice 11.2 kg 14 dericas",
  ]

  tab.click("Market")
  expect tab.is_visible("34.4 kg for 2 dishes") and to_buy(tab, "Rice") == ["9 paint buckets"]
  expect tab.texts(css(".cost")) == ["₦63,000"] and tab.count(css(".flag")) == 0
}

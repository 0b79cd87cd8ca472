import test_tabs { css, open_tab }

with test_tabs

test "every screen fits a phone" {
  set_time_limit(120s)
  tab = open_tab("/")
  tab.resize(360, 800)
  for screen in Screen.all {
    tab.visit("/?screen={screen.name}")
    expect not tab.overflows_horizontally(css("html"))
  }
}

test "clicking and typing at random breaks nothing" {
  set_time_limit(240s)
  tab = open_tab(each("/", "/?screen=recipes", "/?screen=kitchen", "/?screen=market"))
  tab.run_random_steps(40)
  tab.visit("/")
  expect not tab.has_text(css("main"), "couldn't be read")
}

test "another screen opens at its top" {
  tab = open_tab("/?screen=market")
  tab.click("Bought Stock cubes")
  expect tab.bounding_box(css("h1")).y < 0.0
  tab.click("Pot cards")
  expect tab.bounding_box(css("h1")).y > 0.0
}

import test_tabs { css, open_tab }

with test_tabs

test "every screen fits a phone" {
  set_time_limit(120s)
  tab = open_tab("/")
  tab.resize(360, 800)
  for screen in ["/", "/recipes", "/kitchen", "/cards", "/market"] {
    tab.visit(screen)
    expect not tab.overflows_horizontally(css("html"))
  }
}

test "clicking and typing at random breaks nothing" {
  set_time_limit(240s)
  tab = open_tab(each("/", "/recipes", "/kitchen", "/market"))
  tab.run_random_steps(40)
  tab.visit("/")
  expect not tab.has_text(css("main"), "couldn't be read")
}

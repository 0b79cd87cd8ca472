import test_tabs { css, open_tab }

with test_tabs

// The rice is 84 + 220 + 216 + 48 servings. Jollof has 6/9, 8/13, 9/15 and 9/14 of those.
test "the grid shows each group's servings and each dish's total" {
  tab = open_tab("/")
  expect tab.texts(css(".planned"))[..4] == ["84", "220", "216", "48"]
  expect tab.texts(css(".share"))[..8] == ["56", "135", "130", "31", "28", "85", "86", "17"]
  expect tab.texts(css(".dish-total"))[..3] == ["352", "216", "–"]
  expect tab.texts(css(".course-total")) == ["568", "204", "204", "725", "440"]
}

test "a third rice doesn't make anyone eat more rice" {
  tab = open_tab("/")
  tab.click("Serve Ofada rice")
  expect tab.texts(css(".dish-total"))[..3] == ["267", "165", "136"]
  expect tab.texts(css(".course-total"))[0] == "568"
}

test "appetites and helpings change the shares, and are kept" {
  tab = open_tab("/")
  tab.type("Appetite of Elders for Party jollof", "0")
  tab.type("Rice per guest for Elders", "1.5")
  tab.press("enter")
  tab.reload()
  expect tab.texts(css(".dish-total"))[..2] == ["296", "368"]
}

test "an appetite that isn't from 0 to 10 changes nothing" {
  tab = open_tab("/")
  tab.type("Appetite of Elders for Party jollof", each("11", "-1", "", "2.5"))
  tab.press("tab")
  expect tab.texts(css(".dish-total"))[0] == "352"
  expect tab.value("Appetite of Elders for Party jollof") == "6"
}

import json
import test_tabs { css, open_tab }
import ../example
import ../rules/plan { Plan }
import ./steps { choose, enter }

with test_tabs

test "the serving hour is saved to the minute, and can be cleared" {
  tab = open_tab("/")
  enter(tab, "Serving hour", "16:07")
  expect open_tab("/").value("Serving hour") == "4:07 pm"
  if each(true, false) {
    tab.click("Clear the serving hour")
  } else {
    enter(tab, "Serving hour", "")
  }

  expect open_tab("/").value("Serving hour") == ""
  tab.click("Undo")
  expect tab.value("Serving hour") == "4:07 pm"
}

test "what isn't a time is refused, and nothing changes" {
  tab = open_tab("/")
  enter(tab, "Serving hour", each("25:00", "3:00"))
  expect tab.has_text(css(".toast"), "from 12:00 am to 11:59 pm") and tab.is_disabled("Undo")
}

test "a new party has no serving hour" {
  tab = open_tab("/")
  enter(tab, "Serving hour", "4 pm")
  choose(tab, "New party, same kitchen")
  expect tab.value("Serving hour") == ""
}

test "a sleeping tab doesn't replace an hour that she hasn't seen" {
  tab = open_tab("/")
  theirs = json.encode(Plan { ..example.party(), serving_hour: 900 })
  tab.store(:local, "party-pots", theirs, is_heard: false)
  enter(tab, "Serving hour", "4 pm")
  expect tab.stored(:local, "party-pots") == theirs and tab.value("Serving hour") == "3:00 pm"
}

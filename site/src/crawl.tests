// Watches a creature cross the graveyard.
import test_tabs { css, wait }
import ./page_helpers { cut, gauges, watching }
import ./skeleton { Skeleton }
import ./specimens { homecomer }

with test_tabs

test "the night can be hurried to four times its speed, and slowed again" {
  tab = watching(Skeleton())
  tab.click("Hurry the night")
  wait(5s)
  expect gauges(tab)[1] == "25 s"
  tab.click("Hurry the night")
  wait(5s)
  expect gauges(tab)[1] == "20 s"
}

test "a linked skeleton gets home, and the map follows it" {
  tab = watching(homecomer())
  expect tab.bounding_box(css(".traveler")).x < 50.0
  wait(24s)
  expect tab.is_visible("Home before dawn!") and gauges(tab) == ["0 m", "22 s"]
  expect tab.bounding_box(css(".traveler")) == tab.bounding_box(css(".house"))
}

test "a second viewing starts unhurried, and has its verdict too" {
  set_time_limit(120s)
  tab = watching(homecomer())
  tab.click("Hurry the night")
  wait(10s)
  cut(tab, "Watch again")
  expect gauges(tab)[1] == "45 s"
  tab.click("Hurry the night")
  wait(7s)
  expect tab.is_visible("Home before dawn!")
}

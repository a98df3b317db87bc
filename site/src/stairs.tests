// Catches bones on the stairs.
import test_tabs { css, wait }
import ./page_helpers { gauges, on_the_stairs }

with test_tabs

test "Space, a tap and the button each catch the offered bone on the glowing joint" {
  tab = on_the_stairs()
  wait(300ms)
  offer = tab.texts(css(".offer em"))
  expect offer[1] == "crown"
  match each("key", "tap", "button") {
    "key" => tab.press("space")
    "tap" => tab.tap(css("#stage"))
    else => tab.click("Catch")
  }

  kind = offer[0].replace("left ", "").replace("right ", "")
  expect tab.texts(css(".song")) == ["The {kind}’s connected to the crown"]
  expect gauges(tab)[0] == "1 of 16"
}

test "on the stairs, a finger catches a bone as it lands" {
  tab = on_the_stairs()
  tab.finger_down(css("#stage"), 200.0, 300.0)
  expect gauges(tab)[0] == "1 of 16"
}

test "a press with no bone in reach catches nothing" {
  tab = on_the_stairs()
  for _ in 0..5 { tab.press("space") }
  expect gauges(tab) == ["1 of 16", "126"] and tab.is_visible("no bone in reach")
}

test "holding Space catches one bone, even while a button has the focus" {
  tab = on_the_stairs()
  wait(6s)
  tab.focus(each("Catch", "That’ll do"))
  tab.key_down("space")
  wait(3s)
  tab.key_repeat("space")
  tab.key_up("space")
  expect gauges(tab)[0] == "1 of 16"
}

test "the stairs wait while the tab is hidden" {
  tab = on_the_stairs()
  wait(2600ms)
  expect gauges(tab)[1] == "118"
  tab.hide()
  wait(2m)
  tab.show()
  wait(100ms)
  expect gauges(tab)[1] == "118"
}

test "the stairs say when every bone is caught, and not before" {
  set_time_limit(120s)
  tab = on_the_stairs()
  var was_empty_handed = false
  while gauges(tab)[0] != "16 of 16" {
    offer = tab.texts(css(".offer"))[0]
    expect offer == "no bone in reach" or offer.contains(" onto the ")
    if offer == "no bone in reach" {
      was_empty_handed = gauges(tab)[0] == "15 of 16"
      wait(500ms)
    } else {
      tab.press("space")
    }
  }

  expect was_empty_handed and tab.texts(css(".offer")) == ["that’s every bone"]
  before = tab.screen()
  tab.press("space")
  expect tab.screen() == before
}

test "someone who never presses is left as a skull at the crypt's door" {
  set_time_limit(120s)
  tab = on_the_stairs()
  wait(40800ms)
  expect gauges(tab)[1] == "45 s"
  wait(10s)
  expect gauges(tab) == ["30 m", "35 s"]
  wait(35s)
  expect tab.is_visible("Caught by the dawn.") and gauges(tab) == ["30 m", "0 s"]
}

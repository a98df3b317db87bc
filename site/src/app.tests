// What holds across the whole page.
import test_tabs { wait }
import ./page_helpers { gauges, on_the_stairs, open }

with test_tabs

test "muting lasts, and Space doesn't undo it on the stairs" {
  tab = on_the_stairs()
  tab.click("Mute")
  tab.press("space")
  expect gauges(tab)[0] == "1 of 16"
  tab.reload()
  expect tab.attribute("Mute", "aria-pressed") == "true"
  tab.press("m")
  expect tab.attribute("Mute", "aria-pressed") == "false"
}

test "the second half of a double click neither catches a bone nor skips the night" {
  tab = open("/")
  tab.click("Fall down the stairs")
  tab.click("Catch")
  expect gauges(tab)[0] == "0 of 16"
  wait(1s)
  tab.click("That’ll do")
  expect tab.is_disabled("Skip to the plate") and tab.is_disabled("Hurry the night")
}

test "nothing that's pressed at random breaks the page" {
  set_time_limit(120s)
  open("/").run_random_steps(40)
}

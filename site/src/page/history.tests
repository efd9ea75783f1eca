import test_tabs { css, wait }
import ../looking { open_town, rush_to, summary }
import ../timetable
import ../world { World }

with test_tabs

test "each morning is charted and summed up, and a ferry of new faces has nobody who remembers" {
  set_time_limit(12m)
  var world = World.new(1)
  for _ in 0..timetable.last_bell { world.step() }
  first = world.history[0]

  tab = open_town()
  expect tab.count(css(".history rect.regulars")) == 0
  tab.type("New faces each morning", "100")
  tab.click("10×")
  wait(8s)
  expect tab.count(css(".history rect.regulars")) == 1
  expect summary(tab)
    == "Morning 1 ended with {first.regulars} regulars and {first.gone_home} gone home. Detours were {first.detour_percent}% of the walking."
  expect tab.has_text(css(".ledger hgroup"), "Morning 2")
  steering = tab.texts(css(".steering dd"))
  expect steering[0] == "0" and steering[1] != "0"
}

test "the chart keeps to the latest 20 mornings" {
  set_time_limit(12m)
  tab = open_town()
  rush_to(tab, 22, "Night")
  expect tab.count(css(".history rect.regulars")) == 20
  expect summary(tab).starts_with("Morning 22 ended with 1,879 regulars and 101 gone home.")
}

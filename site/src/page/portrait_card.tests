import shading { vec2 }
import test_tabs { becomes_true, css, wait }
import ../looking { click_on_map, color_on_map, draw, has_hue_of, open_town }
import ../scene/palette
import ../town/geography

with test_tabs

test "a passenger who is met on the pier knows nothing, and later shows what they've learned" {
  set_time_limit(12m)
  tab = open_town()
  tab.click("Meet people")

  // Some strangers give up, but nobody fails to find the bakery.
  for step in 0..30 {
    click_on_map(tab, geography.berth + vec2(20 + F32(step), F32(step % 5) * 6 - 12))
    wait(100ms)
    if tab.is_visible("Bound for the Bakery") { break }
  }

  expect tab.texts(css(".portrait p")) == [
    "A stranger here",
    "Bound for the Bakery",
    "Has nobody to follow, and is guessing.",
    "Has reached 0 junctions, and remembers 0.",
  ]

  tab.click("10×")
  expect becomes_true(6s, () => tab.is_visible("Safely at work."))
  tab.click("Pause")
  draw(tab)
  expect tab.has_text(css(".portrait"), "Has reached 6 junctions, and remembers 4.")
  expect has_hue_of(color_on_map(tab, geography.berth + vec2(25, 0)), palette.of_workplace(:bakery))

  tab.click("Stop watching")
  wait(100ms)
  expect tab.count(css(".portrait")) == 0
}

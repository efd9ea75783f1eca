import test_tabs { BrowserTab, wait }
import ../looking { brightness, color_on_map, colors_along, draw, has_hue_of, numbers, open_town }
import ../page/session { Session }

with test_tabs

test "each person is drawn where they are in their own color, with a thread to their guide" {
  set_time_limit(12m)
  tab = open_town()
  wait(5s)
  tab.click("Pause")
  draw(tab)

  // The same visit is played without a page, until as many people are ashore.
  var twin = Session.new(1, vec2(1360, 848))
  ashore = numbers(tab, ".roll dd")[0]
  while twin.world.crowd.roll.ashore < ashore { twin.advance(0.1, 1) }
  everyone = visible(twin.figures, twin.world, :workplace)

  var alone = 0, matched = 0
  for id, figure in twin.figures {
    if alone == 20
        or not twin.world.crowd.roll.is_walking(id)
        or neighbors(everyone, figure.at) > 1 {
      continue
    }

    alone += 1
    color = palette.of_workplace(twin.world.crowd.walkers[id].nature.workplace)
    if has_hue_of(color_on_map(tab, figure.at), color) { matched += 1 }
  }

  // A sign or a gull may be over one or two of them.
  expect alone == 20 and matched >= 17

  slack = threads(twin.figures, twin.world).filter(thread => {
    middle = thread.follower.mix(thread.guide, 0.5)
    (thread.guide - thread.follower).length() < 45 and neighbors(everyone, middle) == 0
  })

  expect slack.size > 0
  expect slack.count(thread => stands_out(tab, thread)) * 2 > slack.size
}

fn neighbors(everyone: [Person], at: Vec2) -> Int {
  everyone.count(person => (person.at - at).length() < 7)
}

// Whether the middle of a thread is brighter than the ground on both sides of it.
fn stands_out(tab: BrowserTab, thread: Thread) -> Bool {
  middle = thread.follower.mix(thread.guide, 0.5)
  aside = (thread.guide - thread.follower).normalize_or_zero().perpendicular() * 3
  across = colors_along(tab, middle - aside, middle + aside * 1.4, 6).map(brightness)
  max(across[2], across[3]) > max(across[0], across[5]) + 25
}

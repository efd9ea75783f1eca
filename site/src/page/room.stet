// What the map has to make room for while a card is open. The last part of style.css lays the
// panels out, and this is all that the camera knows of that.
import page
import shading { Vec2, vec2 }
import ../town/town { Workplace }
import ./card { Card }
import ./clearing { Cover }

// ## A lane's card, or Changes

// In an upright window that's no wider than this, the card lies across the lower part. A media
// query can't be handed a figure, so style.css has its own, and room.tests sees that the two agree.
const widest_stacked: F32 = 768

// There the card is at most this percentage of the window's height. The page hands it to style.css.
pub const tallest_card = 38

// The share of the window's height, at the bottom, that the town slides up from. It isn't measured,
// so that the town stays still as the card grows and shrinks.
pub fn covered_share(card: Card, window: Vec2) -> F32 {
  is_stacked = card is :reading(_, _) and window.x <= min(window.y, widest_stacked)
  if is_stacked { F32(tallest_card + 2) / 100 } else { 0 }
}

// ## A passenger's card

// The camera keeps a followed passenger clear of the `panels`. It can't dodge the `nameplates`,
// which move with the map, so any that's in the way is hidden.
pub data Covers { panels: List<Cover> = [], nameplates: Map<Workplace, Cover> = Map() }

// The footer counts as a whole, so that the map doesn't shift as the hint in it changes.
const panel_selectors: List<Text> = [".ledger", ".portrait", ".hint", "main > footer"]

// Where things are, as the last frame left them. Only a passenger's card needs this.
pub fn measure(card: Card) -> Covers {
  if card is not :passenger(_, _) { return Covers {} }
  var covers = Covers { panels: panel_selectors.filter_map(selector => cover_of(selector)) }
  for workplace in Workplace.all {
    covers.nameplates[workplace] = cover_of("[data-workplace={workplace.name}]") else continue
  }

  covers
}

fn cover_of(selector: Str) -> Cover? {
  box = try page.rect(selector)
  low = vec2(F32(box.x), F32(box.y))
  Cover { low, high: low + vec2(F32(box.width), F32(box.height)) }
}

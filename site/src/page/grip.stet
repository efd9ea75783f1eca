// A sign or a workplace that the viewer has taken hold of. `Town.landing` decides where it lands.
import shading { Vec2 }
import ../scene/landmarks { Landmark }
import ../scene/markers { Arrow }
import ../scene/overlay { Overlay }
import ../scene/palette { highlight }
import ../town/layout
import ../town/town { Drop, Fixture }
import ../world { World }

pub const sign_radius: F32 = 17

// `from` is the point of the map where it was picked up.
pub data Grip { fixture: Fixture, from: Vec2 }

// Within `slack` of where it was picked up counts as the same point.
pub fn Grip.drop_at(self, at: Vec2, slack: F32) -> Drop {
  Drop { fixture: @fixture, at, is_in_place: (at - @from).length() < slack }
}

// Shows the thing that's about to be dropped, and a ring where it would land.
pub fn show(drop: Drop, world: World, edit overlay: Overlay) {
  town = world.town
  landing = town.landing(drop) else return
  junction = town.streets.junctions[landing]
  match drop.fixture {
    :sign(index) => {
      arrow = Arrow.of(town.sign_placed_at(index, landing), town.streets)
      overlay.add_ring(junction.at, sign_radius, highlight)
      overlay.arrows.push(Arrow { ..arrow, at: drop.at })
    }
    :workplace(place) => {
      plot = junction.plot else panic("a door is always beside a plot")
      door = drop.at + junction.at - plot
      overlay.add_ring(plot, layout.plot_radius, highlight)
      overlay.landmarks.push(Landmark { ..Landmark.of(place, world), at: drop.at, door })
    }
  }
}

// What the viewer can point at in the town, and what a click or a drag does to it.
import shading { Vec2 }
import ../scene/figures { Figure }
import ../scene/landmarks { Landmark }
import ../scene/markers { Arrow }
import ../scene/overlay { Overlay }
import ../scene/palette { highlight }
import ../town/layout
import ../town/streets { LaneId }
import ../town/town { Town, Workplace }
import ../world { World }

pub type Target = sign(Size) | workplace(Workplace) | lane(LaneId) | person(Size)

// Something that the viewer has taken hold of, and the point of the map where they did.
pub data Grip { target: Target, from: Vec2 }

// What a click at some point would go to, and what a drag from there would carry.
pub data Reach { to_click: Target? = none, to_carry: Grip? = none }

// What a click is for. Signs and workplaces can be moved with any tool.
pub table Tool | label: Str    | hint: Str {
  barrier      | "Close lanes" | "Click a lane to close it. Drag a sign or a workplace. Scroll to come closer."
  spyglass     | "Meet people" | "Click anyone in the crowd, to see what they know and whom they follow."
  reader       | "Read lanes"  | "Click a lane, to see who crossed it and where its detours came from."
}

const sign_radius: F32 = 17

// What's at a point of the map, or within `slack` of it. Only with Close lanes does a sign or a
// workplace take the click.
pub fn Reach.at(at: Vec2, slack: F32, tool: Tool, town: Town, crowd: [Figure]) -> Reach {
  fixture = fixture_at(at, slack, town)
  to_click = match tool {
    :barrier if fixture is not none => fixture
    :barrier | :reader => lane_at(at, slack, tool, town)
    :spyglass => person_at(at, slack * 3, crowd)
  }

  Reach { to_click, to_carry: fixture.map(target => Grip { target, from: at }) }
}

fn fixture_at(at: Vec2, slack: F32, town: Town) -> Target? {
  arrows = town.signs.map(sign => Arrow.of(sign, town.streets))
  if arrows.find_where(arrow => (arrow.at - at).length() < max(sign_radius, slack * 2))
      is some(index) {
    return :sign(index)
  }

  if Workplace.all.first_where(place => town.is_in_yard(at, place)) is some(place) {
    return :workplace(place)
  }

  none
}

fn person_at(at: Vec2, reach: F32, crowd: [Figure]) -> Target? {
  var nearest: Target? = none, distance = reach
  for id, figure in crowd {
    if figure.presence < 1 or (figure.at - at).length() >= distance { continue }
    (nearest, distance) = (:person(id), (figure.at - at).length())
  }

  nearest
}

// The pier can be read, but not closed.
fn lane_at(at: Vec2, slack: F32, tool: Tool, town: Town) -> Target? {
  lanes = town.streets.lanes
  nearest = try List.filled_by(lanes.size, id => id).min_by(id => lanes[id].distance_to(at))
  if (tool == :reader or lanes[nearest].kind != :pier) and lanes[nearest].distance_to(at) < slack {
    :lane(nearest)
  } else {
    none
  }
}

pub fn Target.can_be_carried(self) -> Bool { self is :sign(_) | :workplace(_) }

pub fn Target.click(self, edit town: Town) {
  match self {
    :sign(index) => town.turn_sign(index)
    :lane(id) => town.toggle_lane(id)
    :workplace(_) | :person(_) => {}
  }
}

// The point that a drop counts for. From far off a sign can be picked up over another junction, so
// whatever is let go within `slack` of where it was picked up goes back to where it stands.
fn Grip.landing(self, at: Vec2, slack: F32, town: Town) -> Vec2 {
  if (at - @from).length() >= slack { return at }
  match @target {
    :sign(index) => town.streets.junctions[town.signs[index].way.from].at
    :workplace(place) => town.plot_of(place)
    :lane(_) | :person(_) => at
  }
}

pub fn Grip.drop_at(self, at: Vec2, slack: F32, edit town: Town) {
  near = @landing(at, slack, town)
  match @target {
    :sign(index) => town.move_sign(index, near)
    :workplace(place) => town.relocate(place, near)
    :lane(_) | :person(_) => {}
  }
}

// What the viewer could do here.
pub fn Reach.hint(self, tool: Tool, town: Town) -> Text {
  click: Text = match @to_click {
    some(:lane(id)) if tool == :reader => "Click to read this {town.streets.lanes[id].kind.name}"
    some(:lane(id)) => "Click to {if town.closed[id] { "open" } else { "close" }} this {town.streets.lanes[id].kind.name}"
    some(:person(_)) => "Click to watch this passenger"
    else => return @fixture_hint(town) else tool.hint
  }

  match @to_carry?.target {
    some(:sign(index)) => "{click}, or drag to move the {town.signs[index].workplace.title}'s sign."
    some(:workplace(place)) => "{click}, or drag to move the {place.title}."
    else => "{click}."
  }
}

fn Reach.fixture_hint(self, town: Town) -> Text? {
  or_turn = if @to_click is some(:sign(_)) { ", or click to turn it" } else { "" }
  match try @to_carry?.target {
    :sign(index) =>
      "A sign to the {town.signs[index].workplace.title}. Drag it to another junction{or_turn}."
    :workplace(place) =>
      "Drag the {place.title} to move it. Its regulars will still go to the old door."
    :lane(_) | :person(_) => none
  }
}

// Highlights whatever the hint speaks of.
pub fn Reach.show(self, town: Town, crowd: [Figure], edit overlay: Overlay) {
  if @to_click is some(target) { target.show_pointed_at(town, crowd, edit overlay) }
  if @to_carry is some(grip) and @to_click != grip.target {
    grip.target.show_pointed_at(town, crowd, edit overlay)
  }
}

pub fn Target.show_pointed_at(self, town: Town, crowd: [Figure], edit overlay: Overlay) {
  match self {
    :sign(index) =>
      overlay.add_ring(Arrow.of(town.signs[index], town.streets).at, sign_radius + 5, highlight)
    :workplace(place) => overlay.add_ring(town.plot_of(place), layout.plot_radius + 6, highlight)
    :lane(id) => overlay.trace_lane(town.streets.lanes[id], 1.5, highlight)
    :person(id) => overlay.add_ring(crowd[id].at, 5, highlight)
  }
}

// Shows the thing in the viewer's hand, and a ring where it would land.
pub fn Grip.show_carried(self, at: Vec2, slack: F32, world: World, edit overlay: Overlay) {
  town = world.town
  near = @landing(at, slack, town)
  match @target {
    :sign(index) => {
      landed = town.sign_near(near, town.signs[index].workplace, index) else return
      overlay.add_ring(town.streets.junctions[landed.way.from].at, sign_radius, highlight)
      overlay.arrows.push(Arrow { ..Arrow.of(landed, town.streets), at })
    }
    :workplace(place) => {
      door = town.streets.junctions[town.door_for_drop(near, place) else return]
      plot = door.plot else return
      overlay.add_ring(plot, layout.plot_radius, highlight)
      overlay.landmarks.push(Landmark {
        ..Landmark.of(place, world),
        at,
        door: at + door.at - plot,
      })
    }
    :lane(_) | :person(_) => {}
  }
}

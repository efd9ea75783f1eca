// What the viewer can point at in the town, and how the cursor, the hint and the highlight tell of
// it.
import shading { Vec2 }
import ../scene/figures { Figure }
import ../scene/markers { Arrow }
import ../scene/overlay { Overlay }
import ../scene/palette { highlight }
import ../town/layout
import ../town/streets { LaneId }
import ../town/town { Fixture, Town, Workplace }
import ./grip { Grip, sign_radius }

pub type Target = fixture(Fixture) | lane(LaneId) | person(Size)

// What a click at some point would go to, and what a drag from there would carry.
pub data Reach { to_click: Target? = none, to_carry: Grip? = none }

// What a click is for. Signs and workplaces can be moved with any tool.
pub table Tool | label: Str    | hint: Str {
  barrier      | "Close lanes" | "Click a lane to close it. Drag a sign or a workplace. Scroll to come closer."
  spyglass     | "Meet people" | "Click anyone in the crowd, to see what they know and whom they follow."
  reader       | "Read lanes"  | "Click a lane, to see who crossed it and where its detours came from."
}

pub type Cursor = plain | clicking | grabbing

// What's at a point of the map, or within `slack` of it. Only with Close lanes does a sign or a
// workplace take the click.
pub fn Reach.at(at: Vec2, slack: F32, tool: Tool, town: Town, crowd: [Figure]) -> Reach {
  to_carry = fixture_at(at, slack, town).map(fixture => Grip { fixture, from: at })
  to_click: Target? = match tool {
    :barrier if to_carry is some(grip) => :fixture(grip.fixture)
    :barrier | :reader => lane_at(at, slack, tool, town)
    :spyglass => person_at(at, slack * 3, crowd)
  }

  Reach { to_click, to_carry }
}

fn fixture_at(at: Vec2, slack: F32, town: Town) -> Fixture? {
  arrows = town.signs.map(sign => Arrow.of(sign, town.streets))
  if arrows.find_where(arrow => (arrow.at - at).length() < max(sign_radius, slack * 2))
      is some(index) {
    return :sign(index)
  }

  if Workplace.all.first_where(place => town.is_in_yard(at, place)) is some(place) {
    return :workplace(place)
  }

  none
}

fn person_at(at: Vec2, reach: F32, crowd: [Figure]) -> Target? {
  var nearest: Target? = none, distance = reach
  for id, figure in crowd {
    if figure.presence < 1 or (figure.at - at).length() >= distance { continue }
    (nearest, distance) = (:person(id), (figure.at - at).length())
  }

  nearest
}

// The pier can be read, but not closed.
fn lane_at(at: Vec2, slack: F32, tool: Tool, town: Town) -> Target? {
  lanes = town.streets.lanes
  nearest = try List.filled_by(lanes.size, id => id).min_by(id => lanes[id].distance_to(at))
  if (tool == :reader or lanes[nearest].kind != :pier) and lanes[nearest].distance_to(at) < slack {
    :lane(nearest)
  } else {
    none
  }
}

pub fn Reach.cursor(self) -> Cursor {
  if @to_click is some(:lane(_) | :person(_)) { return :clicking }
  if @to_carry is none { :plain } else { :grabbing }
}

// What the viewer could do here.
pub fn Reach.hint(self, tool: Tool, town: Town) -> Text {
  click: Text = match @to_click {
    some(:lane(id)) if tool == :reader => "Click to read this {town.streets.lanes[id].kind.name}"
    some(:lane(id)) => "Click to {if town.closed[id] { "open" } else { "close" }} this {town.streets.lanes[id].kind.name}"
    some(:person(_)) => "Click to watch this passenger"
    else => return @fixture_hint(town) else tool.hint
  }

  match @to_carry?.fixture {
    some(:sign(index)) => "{click}, or drag to move the {town.signs[index].workplace.title}'s sign."
    some(:workplace(place)) => "{click}, or drag to move the {place.title}."
    none => "{click}."
  }
}

fn Reach.fixture_hint(self, town: Town) -> Text? {
  or_turn = if @to_click is some(:fixture(_)) { ", or click to turn it" } else { "" }
  match try @to_carry?.fixture {
    :sign(index) =>
      "A sign to the {town.signs[index].workplace.title}. Drag it to another junction{or_turn}."
    :workplace(place) =>
      "Drag the {place.title} to move it. Its regulars will still go to the old door."
  }
}

// Highlights whatever the hint speaks of.
pub fn Reach.show(self, town: Town, crowd: [Figure], edit overlay: Overlay) {
  if @to_click is some(target) { target.show_pointed_at(town, crowd, edit overlay) }
  if @to_carry is some(grip) and @to_click != :fixture(grip.fixture) {
    Target.fixture(grip.fixture).show_pointed_at(town, crowd, edit overlay)
  }
}

pub fn Target.show_pointed_at(self, town: Town, crowd: [Figure], edit overlay: Overlay) {
  match self {
    :fixture(:sign(index)) =>
      overlay.add_ring(Arrow.of(town.signs[index], town.streets).at, sign_radius + 5, highlight)
    :fixture(:workplace(place)) =>
      overlay.add_ring(town.plot_of(place), layout.plot_radius + 6, highlight)
    :lane(id) => overlay.trace_lane(town.streets.lanes[id], 1.5, highlight)
    :person(id) => overlay.add_ring(crowd[id].at, 5, highlight)
  }
}

// What the viewer is told and shown of the one passenger whom they've chosen to watch.
import shading { direction, srgb, white }
import ../people/crowd
import ../people/roll { Status }
import ../people/walker { Nature, Walker }
import ../people/wayfinding { Reason }
import ../scene/figures { Figure }
import ../scene/overlay { Overlay }
import ../scene/palette { Steering }
import ../town/town { Workplace }
import ../world { World }

const first_names: List<Text> = [
  "Ada", "Bram", "Cleo", "Dov", "Edda", "Finn", "Greta", "Hugo", "Ines", "Jory", "Kit", "Lena",
  "Milo", "Nuala", "Otto", "Pia", "Quill", "Rosa", "Soren", "Tova", "Una", "Vik", "Wren",
]

const surnames: List<Text> = [
  "Ashby", "Brill", "Costa", "Dunn", "Eske", "Fairley", "Gault", "Haddad", "Imrie", "Juhl", "Kerr",
  "Lund", "Marsh", "Novak", "Okoro", "Pike", "Rusk", "Sato", "Tern",
]

// The ring that marks them is this large on the map.
pub const ring_radius: F32 = 7

pub data Portrait {
  name: Text,
  workplace: Workplace,
  standing: Text,
  doing: Text,
  reached: Size,
  remembered: Size,
}

pub fn Portrait.of(id: Size, world: World) -> Portrait {
  // Only someone whose time for searching had run out is said to have given up. Anyone else who has
  // gone home was sent by the bell.
  spec has_gone = world.crowd.roll.statuses[id] == :gone_home
  spec had_time = world.crowd.walkers[id].ticks_left > 0
  claim (result.doing == "Gave up, and has gone home.") == (has_gone and not had_time)
  claim (result.doing == "Sent home by the bell.") == (has_gone and had_time)

  walker = world.crowd.walkers[id]
  Portrait {
    name: name_of(id, walker.nature),
    workplace: walker.nature.workplace,
    standing: standing_of(id, world),
    doing: doing(
      world.crowd.roll.statuses[id],
      walker.reason,
      world.is_night(),
      walker.has_given_up(),
    ),
    reached: walker.memory.reached.size,
    remembered: walker.memory.turns.size,
  }
}

// Someone's nature never changes, so neither does a name that's made from it.
pub fn name_of(id: Size, nature: Nature) -> Text {
  number = id + nature.patience * 61 + nature.gait
  "{first_names[number % first_names.size]} {surnames[number % surnames.size]}"
}

fn standing_of(id: Size, world: World) -> Text {
  walker = world.crowd.walkers[id]
  if world.crowd.is_first_morning_of(id) and walker.memory.turns.is_empty() {
    return if world.crowd.lineages[id].first_morning == 1 {
      "A stranger here"
    } else {
      "A stranger, in a seat that was given up"
    }
  }

  rank = if walker.memory.knows_the_way { "A regular" } else { "Still learning" }
  "{rank}, {walker.mornings.with_noun("morning", "mornings")} in town"
}

table doing(status: Status, reason: Reason, is_night: Bool, has_given_up: Bool) -> Str {
  :aboard    | _           | true | _    => "Went home without landing."
  :aboard    | _           | _    | _    => "Waiting on the ferry."
  :arrived   | _           | _    | _    => "Safely at work."
  :gone_home | _           | _    | true => "Gave up, and has gone home."
  :gone_home | _           | _    | _    => "Sent home by the bell."
  :walking   | :habit      | _    | _    => "Knows this turning, and strides on."
  :walking   | :experiment | _    | _    => "Wonders whether this lane is quicker."
  :walking   | :sign       | _    | _    => "Going the way that a sign pointed."
  :walking   | :guide(_)   | _    | _    => "Following someone who looks sure."
  :walking   | :guess      | _    | _    => "Has nobody to follow, and is guessing."
  :walking   | :homeward   | _    | _    => "Has had enough, and is running for the ferry."
  :walking   | :waiting    | _    | _    => "Waiting for a barrier to be lifted."
}

// Draws this morning's walk in white, and each remembered turning in their workplace's color.
pub fn show(id: Size, world: World, everyone: [Figure], edit overlay: Overlay) {
  (walker, plan) = (world.crowd.walkers[id], world.town.streets)
  color = srgb(palette.of_workplace(walker.nature.workplace)).opaque()
  if world.crowd.roll.statuses[id] != :aboard {
    for way in walker.memory.trail {
      overlay.trace_lane(plan.lanes[way.lane], 0.7, white.opaque())
    }
  }

  for junction, way in walker.memory.turns {
    at = plan.junctions[junction].at
    overlay.add_line(at, plan.point_on(way, 0.3), 2.2, color)
    overlay.add_line(at, at, 6, color)
  }

  if world.crowd.roll.is_walking(id) {
    show_thoughts(walker, everyone[id], world, everyone, edit overlay)
  }

  if everyone[id].presence > 0 {
    overlay.add_ring(everyone[id].at, ring_radius, palette.highlight)
  }
}

// A needle for where they think work lies, and a ring round their guide.
fn show_thoughts(
  walker: Walker,
  figure: Figure,
  world: World,
  everyone: [Figure],
  edit overlay: Overlay,
) {
  if walker.reason is :habit | :homeward | :waiting { return }
  needle = direction(F32(crowd.bearing_of(walker, walker.way.from, world.town)).to_radians())
  overlay.add_line(figure.at + needle * 7, figure.at + needle * 38, 1, white.opaque())

  guide = everyone[walker.guide() else return]
  if guide.presence > 0 {
    overlay.add_ring(guide.at, 5, srgb(Steering.guide.color).opaque())
  }
}

// Draws the world, from the ground up.
import browser
import gpu
import graphics { Frame, RenderPass, Texture }
import shading { Camera2d, Quad, Rgb, Vec2, black, mix, rgba, smoothstep, transparent, vec2 }
import ../town/geography
import ../town/town { Town, Workplace }
import ../world { World }
import ./blocks { Blocks }
import ./ferry { Ferry }
import ./figures { Figure }
import ./ground
import ./houses { House }
import ./landmarks { Landmark }
import ./lanes { Piece }
import ./layers
import ./light { Light }
import ./overlay { Overlay }
import ./palette { Lens }
import ./trees { Tree }

const lamp_reach: F32 = 34

// How much of the wear still shows under a trace. At night it glows, so less is needed.
fn dimmed_wear(light: Light) -> F32 { mix(0.55, 0.16, light.night) }

// The parts of a town that stay on the GPU from frame to frame. `doors` is where the workplaces
// stood when room was last made for them among the `blocks`.
pub type Scene {
  blocks: Blocks,
  doors: List<Vec2> = [],
  pieces: gpu.Buffer<Piece>,
  houses: gpu.Buffer<House>,
  trees: gpu.Buffer<Tree>,
  lamps: gpu.Buffer<Vec2>,
}

// What to show in one frame, apart from the world itself. `clock` is the time of day in ticks.
pub data Shot { view: Camera2d, clock: F32, seconds: F32, lens: Lens, overlay: Overlay }

pub fn Scene.new(town: Town) -> Scene {
  built = blocks.fill(town.streets)
  crossroads = town.streets.junctions.filter(junction => junction.exits.size > 2)
  Scene {
    blocks: built,
    pieces: gpu.Buffer.of(lanes.pieces_of(town.streets)),
    houses: gpu.Buffer.of(built.houses),
    trees: gpu.Buffer.of(built.trees),
    lamps: gpu.Buffer.of(crossroads.map(junction => junction.at)),
  }
}

// Clears away the houses and trees where a workplace now stands, and puts them back where it stood.
fn Scene.make_room(edit self, sites: [Landmark]) {
  doors = sites.map(site => site.door)
  if doors == @doors { return }
  @doors = doors
  @houses =
    gpu.Buffer.of(@blocks.houses.filter(house => sites.all(site => site.distance_to(house.at) > 7)))
  @trees = gpu.Buffer.of(
    @blocks.trees.filter(tree => sites.all(site => site.distance_to(tree.at) > tree.radius * 0.7))
  )
}

pub fn Scene.draw(edit self, canvas: HTMLCanvasElement, world: World, crowd: [Figure], shot: Shot) {
  sites = Workplace.all.map(workplace => Landmark.of(workplace, world))
  @make_room(sites)
  workplaces = gpu.Buffer.of(sites)

  var frame = Frame.new(canvas)
  is_dim = shot.overlay.dims_the_town
  full_light = Light.at(shot.clock, shot.seconds, shot.view.size.y / F32(frame.height))
  light = if is_dim { full_light.dimmed() } else { full_light }
  record = @draw_record(edit frame, world, if is_dim { dimmed_wear(light) } else { 1 })
  shade = @draw_shade(edit frame, shot.view, light)
  picture = frame.render_to_texture(frame.width, frame.height, transparent, (edit pass) => {
    pass.camera = shot.view
    @draw_streets(edit pass, workplaces, light, record)
    light_the_ground(edit pass, light, shade, record)
    @draw_blocks(edit pass, workplaces, light)
    layers.draw_boats(edit pass, Ferry.at_time(shot.clock), light)
    layers.draw_people(edit pass, world, crowd, shot.lens, light)
    layers.draw_gulls(edit pass, light)
    layers.draw_strokes(edit pass, shot.overlay, light)
    layers.draw_markers(edit pass, world.town, shot.overlay, light)
  })

  frame.render_to_screen(black, (edit pass) => {
    pass.fill(pixel => develop(pixel.sample(picture, pixel.uv).rgb(), pixel.uv))
  })
}

// A map of the wear on every lane, which the cobbles and the night's glow are both colored from.
fn Scene.draw_record(self, edit frame: Frame, world: World, strength: F32) -> Texture {
  wear = gpu.Buffer.of(world.pavement.lanes)
  frame.render_to_texture(1530, 900, transparent, (edit pass) => {
    pass.camera = Camera2d { top_left: Vec2.zero(), size: geography.extent }
    pass.draw_quads(
      @pieces,
      :max,
      piece => piece.quad(lanes.glow_reach),
      (pixel, piece) => piece.wear_at(pixel.position_2d(), wear.items()[piece.lane]) * strength,
    )
  })
}

fn Scene.draw_streets(
  self,
  edit pass: RenderPass,
  workplaces: gpu.Buffer<Landmark>,
  light: Light,
  record: Texture,
) {
  pass.fill(pixel => ground.color_at(pixel.position_2d(), light))
  pass.draw_quads(
    workplaces,
    :alpha,
    site => site.quad(),
    (pixel, site) => site.yard_at(pixel, light),
  )
  pass.draw_quads(
    @pieces,
    :alpha,
    piece => piece.quad(5),
    (pixel, piece) => piece.curb_at(pixel, light),
  )
  pass.draw_quads(
    @pieces,
    :alpha,
    piece => piece.quad(2),
    (pixel, piece) => piece.paving_at(pixel, light, record),
  )
}

// The shadows in red, and the pools of lamplight in green.
fn Scene.draw_shade(self, edit frame: Frame, view: Camera2d, light: Light) -> Texture {
  frame.render_to_texture(
    max(frame.width / 2, 1),
    max(frame.height / 2, 1),
    transparent,
    (edit pass) => {
      pass.camera = view
      pass.draw_quads(
        @pieces,
        :max,
        piece => piece.quad(14),
        (pixel, piece) => rgba(piece.shadow_at(pixel.position_2d(), light), 0, 0, 1),
      )
      pass.draw_quads(
        @houses,
        :max,
        house => house.shadow_quad(light),
        (pixel, house) => rgba(house.shadow_at(pixel.position_2d(), light), 0, 0, 1),
      )
      pass.draw_quads(
        @trees,
        :max,
        tree => tree.shadow_quad(light),
        (pixel, tree) => rgba(tree.shadow_at(pixel.position_2d(), light), 0, 0, 1),
      )
      pass.draw_quads(
        @lamps,
        :max,
        lamp => Quad.square(lamp, lamp_reach),
        (pixel, lamp) => rgba(
          0,
          smoothstep(lamp_reach, 0, (pixel.position_2d() - lamp).length()).powi(2),
          0,
          1,
        ),
      )
    },
  )
}

// All that's been drawn so far lies on the ground, and is lit at once.
fn light_the_ground(edit pass: RenderPass, light: Light, shade: Texture, record: Texture) {
  pass.fill_with_alpha(:multiply, pixel => {
    here = pixel.sample(shade, pixel.uv)
    (light.on_ground(1 - here.r) + light.lamp() * (here.g * light.night * 0.6)).opaque()
  })

  pass.fill_with_alpha(
    :add,
    pixel => lanes.glow_at(pixel.position_2d(), record).with_alpha(light.night),
  )
}

fn Scene.draw_blocks(self, edit pass: RenderPass, workplaces: gpu.Buffer<Landmark>, light: Light) {
  pass.draw_quads(
    @houses,
    :alpha,
    house => house.quad(),
    (pixel, house) => house.color_at(pixel, light),
  )
  pass.draw_quads(@trees, :alpha, tree => tree.quad(), (pixel, tree) => tree.color_at(pixel, light))
  layers.draw_landmarks(edit pass, workplaces, light)
}

// Darkens the corners a little, and lets bright lights fade gently to white.
fn develop(color: Rgb, uv: Vec2) -> Rgb {
  exposed = color * (1.12 - (uv - vec2(0.5, 0.5)).length_squared() * 0.6)
  exposed.map(amount => amount / (1 + amount.powi(3)).pow(0.333))
}

// Draws the world, from the ground up.
import browser
import gpu
import graphics { Frame, RenderPass, Texture }
import shading { Camera2d, Rgb, Vec2, black, transparent, vec2 }
import ../town/geography
import ../town/town { Town }
import ../world { World }
import ./figures { Figure }
import ./ground
import ./lanes { Piece }
import ./light { Light }
import ./palette { Lens }
import ./people

// The parts of a town that stay on the GPU from frame to frame.
pub type Scene { pieces: gpu.Buffer<Piece> }

// What to show in one frame, apart from the world itself. `clock` is the time of day in ticks.
pub data Shot { view: Camera2d, clock: F32, seconds: F32, lens: Lens }

pub fn Scene.new(town: Town) -> Scene {
  Scene { pieces: gpu.Buffer.of(lanes.pieces_of(town.streets)) }
}

pub fn Scene.draw(self, canvas: HTMLCanvasElement, world: World, crowd: [Figure], shot: Shot) {
  var frame = Frame.new(canvas)
  light = Light.at(shot.clock, shot.seconds, shot.view.size.y / F32(frame.height))
  record = @draw_record(edit frame, world)
  picture = frame.render_to_texture(frame.width, frame.height, transparent, (edit pass) => {
    pass.camera = shot.view
    @draw_streets(edit pass, light, record)
    draw_people(edit pass, world, crowd, shot.lens, light)
  })

  frame.render_to_screen(black, (edit pass) => {
    pass.fill(pixel => develop(pixel.sample(picture, pixel.uv).rgb(), pixel.uv))
  })
}

// A map of the wear on every lane, which the cobbles and the night's glow are both colored from.
fn Scene.draw_record(self, edit frame: Frame, world: World) -> Texture {
  wear = gpu.Buffer.of(world.pavement.lanes)
  frame.render_to_texture(1530, 900, transparent, (edit pass) => {
    pass.camera = Camera2d { top_left: Vec2.zero(), size: geography.extent }
    pass.draw_quads(
      @pieces,
      :max,
      piece => piece.quad(lanes.glow_reach),
      (pixel, piece) => piece.wear_at(pixel.position_2d(), wear.items()[piece.lane]),
    )
  })
}

fn Scene.draw_streets(self, edit pass: RenderPass, light: Light, record: Texture) {
  pass.fill(pixel => ground.color_at(pixel.position_2d(), light))
  pass.draw_quads(
    @pieces,
    :alpha,
    piece => piece.quad(5),
    (pixel, piece) => piece.curb_at(pixel, light),
  )
  pass.draw_quads(
    @pieces,
    :alpha,
    piece => piece.quad(2),
    (pixel, piece) => piece.paving_at(pixel, light, record),
  )
  pass.fill_with_alpha(:multiply, _ => light.on_ground().opaque())
  pass.fill_with_alpha(
    :add,
    pixel => lanes.glow_at(pixel.position_2d(), record).with_alpha(light.night),
  )
}

fn draw_people(edit pass: RenderPass, world: World, crowd: [Figure], lens: Lens, light: Light) {
  pass.draw_quads(
    gpu.Buffer.of(people.threads(crowd, world)),
    :alpha,
    thread => thread.quad(light),
    (pixel, thread) => thread.color_at(pixel, light),
  )
  pass.draw_quads(
    gpu.Buffer.of(people.visible(crowd, world, lens)),
    :alpha,
    person => person.quad(light),
    (pixel, person) => person.color_at(pixel, light),
  )
}

// Darkens the corners a little, and lets bright lights fade gently to white.
fn develop(color: Rgb, uv: Vec2) -> Rgb {
  exposed = color * (1.12 - (uv - vec2(0.5, 0.5)).length_squared() * 0.6)
  exposed.map(amount => amount / (1 + amount.powi(3)).pow(0.333))
}

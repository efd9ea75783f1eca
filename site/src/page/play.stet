// The page's state, and the loop that runs the world and draws it.
import browser
import gpu
import graphics
import shading { Vec2, vec2 }
import ../people/crowd { Percent }
import ../scene/palette { Lens }
import ../scene/scene { Scene }
import ../town/town { town_count }
import ../world
import ./readout { Readout }
import ./room
import ./session { Input, Session }

// A hidden tab gets no frames, so the time between two is limited to this.
const longest_frame_ms = 100.0

pub table Speed | times: Int {
  stroll        | 1
  hurry         | 3
  rush          | 10
}

pub var speed = Speed.stroll
pub var is_paused = false
pub var lens = Lens.workplace
pub var turnover: Percent = world.usual_turnover
pub var readout: Readout? = none
pub live has_cross = @readout?.cross is not none

// Everyone lands in the same town first.
var seed = 1
var screen: HTMLCanvasElement? = none
pub var has_gpu: Bool? = none

// What the viewer has done since the last frame.
var inputs: List<Input> = []

pub fn send(input: Input) { @inputs.push(input) }

pub fn set_speed(chosen: Speed) { (@speed, @is_paused) = (chosen, false) }
pub fn toggle_pause() { @is_paused = not @is_paused }
pub fn look_through(chosen: Lens) { @lens = chosen }
pub fn set_turnover(share: Percent) { @turnover = share }

pub fn sail_on() {
  @seed = (@seed + Random.below(town_count - 1)) % town_count + 1
}

pub fn draw_on(canvas: HTMLCanvasElement) { @screen = canvas }

// A browser may take its GPU away, as after a long sleep, and then have none for a while.
task find_gpu {
  loop {
    @has_gpu = await gpu.start()
    if @has_gpu == true {
      await gpu.lost()
      @has_gpu = none
    }

    await sleep(2s)
  }
}

// The town lives on the CPU, so it waits for a lost GPU and goes on. Only the scene is made again.
task play {
  run while @screen is some(canvas)
  restart on @seed

  var session = Session.new(@seed, window_size())
  var scene: Scene? = none
  var last_frame = await Window.next_frame()
  loop {
    now = await Window.next_frame()
    seconds = min(now - last_frame, longest_frame_ms) / 1000.0
    last_frame = now
    received = replace(edit @inputs, [])
    if @has_gpu != true {
      session.receive(:leave)  // The end of a drag may be among the inputs that are passed over.
      scene = none
      continue
    }

    session.resize(window_size())
    session.set_turnover(@turnover)
    for input in received { session.receive(input) }
    covers = room.measure(session.card)
    session.advance(
      F32(seconds),
      if @is_paused { 0 } else { F32(@speed.times) },
      panels: covers.panels,
    )
    @readout = Readout.of(session, covers: covers)
    if scene is none { scene = Scene.new(session.world.town) }
    graphics.resize_to_display(canvas)
    if edit scene is some(ready) {
      ready.draw(canvas, session.world, session.figures, session.shot(@lens))
    }
  }
}

fn window_size() -> Vec2 {
  (width, height) = Window.size()
  vec2(F32(max(width, 1)), F32(max(height, 1)))
}

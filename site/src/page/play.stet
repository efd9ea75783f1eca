// The page's state, and the loop that runs the world and draws it.
import browser
import gpu
import graphics
import shading { Vec2, vec2 }
import ../scene/scene { Scene }
import ./session { Input, Session }

// A hidden tab gets no frames, so the time between two is limited to this.
const longest_frame_ms = 100.0

var screen: HTMLCanvasElement? = none
pub var has_gpu: Bool? = none

// What the viewer has done since the last frame.
var inputs: List<Input> = []

pub fn send(input: Input) { @inputs.push(input) }

pub fn draw_on(canvas: HTMLCanvasElement) { @screen = canvas }

// A browser may take its GPU away, as after a long sleep, and then have none for a while.
task find_gpu {
  loop {
    @has_gpu = await gpu.start()
    if @has_gpu == true {
      await gpu.lost()
      @has_gpu = none
    }

    await sleep(2s)
  }
}

// The town lives on the CPU, so it waits for a lost GPU and goes on. Only the scene is made again.
task play {
  run while @screen is some(canvas)

  var session = Session.new(1, window_size())
  var scene: Scene? = none
  var last_frame = await Window.next_frame()
  loop {
    now = await Window.next_frame()
    seconds = min(now - last_frame, longest_frame_ms) / 1000.0
    last_frame = now
    received = replace(edit @inputs, [])
    if @has_gpu != true {
      scene = none
      continue
    }

    session.resize(window_size())
    for input in received { session.receive(input) }
    session.advance(F32(seconds), 1)
    if scene is none { scene = Scene.new(session.world.town) }
    graphics.resize_to_display(canvas)
    if edit scene is some(ready) {
      ready.draw(canvas, session.world, session.figures, session.shot(:workplace))
    }
  }
}

fn window_size() -> Vec2 {
  (width, height) = Window.size()
  vec2(F32(max(width, 1)), F32(max(height, 1)))
}

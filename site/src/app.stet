// The page: a canvas that fills the window.
import browser
import ./page/play

view Page() {
  <main>
    <canvas
      role="img"
      aria-label="A harbor town from above, where a crowd from the ferry finds its way through crooked lanes."
      on.mount={play.draw_on(element)}
    ></canvas>
    if play.has_gpu == false { <p class="no-gpu" role="alert">"This page needs WebGPU."</p> }
  </main>
}

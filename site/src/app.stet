// The page: a canvas that fills the window.
import ./page/map_view { MapView }
import ./page/play

view Page() {
  <main>
    <MapView/>
    if play.has_gpu == false { <p class="no-gpu" role="alert">"This page needs WebGPU."</p> }
  </main>
}

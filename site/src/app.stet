// The page: a map that fills the window, with a few cards lying on it.
import ./map_view { MapView }

view Page() {
  <main>
    <MapView/>
    if map_view.has_gpu == false { <p>"This page needs WebGPU."</p> }
  </main>
}

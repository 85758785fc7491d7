// The page: a map that fills the window, with a few cards lying on it.
import widgets/toasts
import widgets/tooltips
import ./cards/card { Card }
import ./cards/tally { Tally }
import ./map_view { MapView }
import ./saving  // Its tasks start with the page.
import ./toolbar { Toolbar }

view Page() {
  <main class="light" on.keydown={toolbar.press_key(event)}>
    <MapView/>
    <Tally/>
    <Card/>
    <Toolbar/>
    <toasts.ToastList/>
    <tooltips.Tooltips/>
    if map_view.has_gpu == false { <p class="no-gpu sheet">"This page needs WebGPU."</p> }
  </main>
}

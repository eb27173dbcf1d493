import widgets/dialog
import widgets/toasts
import ./state/hand
import ./state/tinkering
import ./views/bench { Bench }
import ./views/gallery { Gallery }
import ./views/jams { Jams }
import ./views/rack { Rack }
import ./views/scene { Scene }
import ./views/toolbar { Toolbar }
import ./views/tuner { Tuner }

view Page() {
  <main on.keydown.escape={hand.cancel()}>
    <header>
      <hgroup>
        <h1>"Wheels on the Well Wheel"</h1>
        <p>"Doodle on the wall, and a donkey will paint it back with nothing but circles."</p>
      </hgroup>
      <Toolbar/>
    </header>
    <Scene/>
    <Rack/>
    <div class="panel">
      if tinkering.is_open { <Bench/> }
      <Gallery/>
      <Tuner/>
      <Jams/>
    </div>
    <dialog.ConfirmDialog/>
    <toasts.ToastList/>
  </main>
}

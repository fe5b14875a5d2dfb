import icons { Icon }
import site
import widgets/tooltips
import ./views/eyepiece { Eyepiece }
import ./views/painter { Painter }
import ./views/patterns_bar { PatternsBar }

// The transform and the pictures run several times faster as Wasm.
const config = site.Config { base: "./", wasm: ["site/src/rules/darkroom"] }

view Page() {
  <div class="app dark">
    <header class="masthead">
      <hgroup>
        <h1><Icon name={icons.sparkle}/>"Telescope Star Spikes"</h1>
        <p>"Try a mask before you cut it."</p>
      </hgroup>
    </header>
    <main>
      <PatternsBar/>
      <div class="bench">
        <section class="panel">
          <header><h2>"Paint the opening"</h2></header>
          <Painter/>
        </section>
        <section class="panel">
          <header><h2>"Place the companion"</h2></header>
          <Eyepiece/>
        </section>
      </div>
    </main>
    <tooltips.Tooltips/>
  </div>
}

import icons { Icon }
import widgets/tooltips
import ./views/painter { Painter }
import ./views/patterns_bar { PatternsBar }

view Page() {
  <div class="app dark">
    <header class="masthead">
      <hgroup>
        <h1><Icon name={icons.sparkle}/>"Telescope Star Spikes"</h1>
        <p>"Try a mask before you cut it."</p>
      </hgroup>
    </header>
    <main>
      <PatternsBar/>
      <div class="bench">
        <section class="panel">
          <header><h2>"Paint the opening"</h2></header>
          <Painter/>
        </section>
      </div>
    </main>
    <tooltips.Tooltips/>
  </div>
}

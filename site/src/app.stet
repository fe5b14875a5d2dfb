import icons { Icon }
import site
import widgets/toasts
import widgets/tooltips
import ./state/bench
import ./state/dialogs
import ./views/advice { Findings }
import ./views/commands
import ./views/comparison { Comparison }
import ./views/eyepiece { Eyepiece }
import ./views/loose_warning { LooseWarning }
import ./views/observation { Exposure, FieldChoices, Legend, Observation }
import ./views/painter { Painter }
import ./views/patterns_bar { PatternsBar }
import ./views/template_dialog { TemplateDialog }
import ./views/toolbox { Toolbox }

// The transform and the pictures run several times faster as Wasm.
const config = site.Config { base: "./", wasm: ["site/src/rules/darkroom"] }

view Page() {
  <div class="app dark" on.keydown={commands.press(event)}>
    <header class="masthead">
      <hgroup>
        <h1><Icon name={icons.sparkle}/>"Telescope Star Spikes"</h1>
        <p>"Try a mask before you cut it."</p>
      </hgroup>
      <button on.click={dialogs.open(:template)}>
        <Icon name={icons.printer}/>"Print template"
      </button>
    </header>
    <main>
      <PatternsBar/>
      <div id="bench" class="bench">
        <section class="panel">
          <header>
            <h2>"Paint the opening"</h2>
            <button
              class="ghost icon"
              aria-label="Undo"
              data-tip="Undo"
              disabled={not bench.can_undo}
              on.click={bench.undo_step()}
            >
              <Icon name={icons.undo_2}/>
            </button>
            <button
              class="ghost icon"
              aria-label="Redo"
              data-tip="Redo"
              disabled={not bench.can_redo}
              on.click={bench.redo_step()}
            >
              <Icon name={icons.redo_2}/>
            </button>
          </header>
          <Painter/>
          <Toolbox/>
          <LooseWarning/>
        </section>
        <section class="panel">
          <header><h2>"Place the companion"</h2><FieldChoices/></header>
          <Eyepiece/>
          <Legend depth={bench.setup.depth}/>
          <Exposure/>
          <Observation/>
        </section>
        <section class="panel">
          <header><h2>"Turn the mask"</h2></header>
          <Findings/>
        </section>
      </div>
      <Comparison/>
    </main>
    if dialogs.shown == :template { <TemplateDialog on.close={dialogs.close()}/> }
    <toasts.ToastList/>
    <tooltips.Tooltips/>
  </div>
}

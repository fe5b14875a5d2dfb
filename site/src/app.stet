import icons { Icon }
import site
import widgets/toasts
import widgets/tooltips
import ./state/bench
import ./state/dialogs
import ./views/advice { Findings }
import ./views/commands
import ./views/companion_inputs { CompanionInputs }
import ./views/comparison { Comparison }
import ./views/eyepiece { Eyepiece, Peek }
import ./views/help { HelpDialog }
import ./views/legend { Legend }
import ./views/loose_warning { LooseWarning }
import ./views/painter { Painter }
import ./views/patterns_bar { PatternsBar }
import ./views/picture_controls { Exposure, FieldOfViewChoices }
import ./views/telescope_inputs { TelescopeInputs }
import ./views/template_dialog { TemplateDialog }
import ./views/toolbox { Toolbox }

// The transform and the pictures run several times faster as Wasm.
const config = site.Config { base: "./", wasm: ["site/src/rules/darkroom"] }

view Page() {
  // Whether a mouse or a finger has been used since the last key.
  var is_pointing = false

  fn press_key(event: KeyEvent) {
    @is_pointing = false
    commands.press(event)
  }

  <div
    class="app dark"
    class.pointing={@is_pointing}
    on.pointerdown={@is_pointing = true}
    on.keydown={press_key(event)}
  >
    <Masthead/>
    <main>
      <TelescopeInputs/>
      <PatternsBar/>
      <div id="bench" class="bench">
        <PaintPanel/>
        <CompanionPanel/>
        <TurnPanel/>
      </div>
      <Comparison/>
      <p class="muted caveat">
        "These figures are for perfect optics and still air. The telescope's own secondary and struts, in purple, stay put. Everything that's painted turns with the card, including the two strut patterns."
      </p>
    </main>
    if dialogs.shown == :template { <TemplateDialog on.close={dialogs.close()}/> }
    if dialogs.shown == :help { <HelpDialog on.close={dialogs.close()}/> }
    <toasts.ToastList/>
    <tooltips.Tooltips/>
  </div>
}

view Masthead() {
  <header class="masthead">
    <hgroup>
      <h1><Icon name={icons.sparkle}/>"Telescope Star Spikes"</h1>
      <p>"Try a cardboard mask before you cut it, and bring a faint companion out of the glare."</p>
    </hgroup>
    <button class="ghost" on.click={dialogs.open(:help)}>
      <Icon name={icons.info}/>"How it works"
    </button>
    <button on.click={dialogs.open(:template)}>
      <Icon name={icons.printer}/>"Print template"
    </button>
  </header>
}

view PaintPanel() {
  <section class="panel">
    <header>
      <h2>"Paint the opening"</h2>
      <button
        class="ghost icon"
        aria-label="Undo"
        data-tip="Undo"
        disabled={not bench.can_undo}
        on.click={bench.undo_step()}
      >
        <Icon name={icons.undo_2}/>
      </button>
      <button
        class="ghost icon"
        aria-label="Redo"
        data-tip="Redo"
        disabled={not bench.can_redo}
        on.click={bench.redo_step()}
      >
        <Icon name={icons.redo_2}/>
      </button>
    </header>
    <Painter/>
    <Peek/>
    <Toolbox/>
    <p class="muted hint">{bench.pen.tool.hint}</p>
    <LooseWarning/>
  </section>
}

view CompanionPanel() {
  <section class="panel">
    <header><h2>"Place the companion"</h2><FieldOfViewChoices/></header>
    <Eyepiece/>
    <Legend depth={bench.setup.depth}/>
    <Exposure/>
    <CompanionInputs/>
    <p class="muted hint">"The ring marks the companion. Drag it anywhere in the image."</p>
  </section>
}

view TurnPanel() {
  <section class="panel">
    <header><h2>"Turn the mask"</h2></header>
    <Findings/>
    <Peek/>
  </section>
}

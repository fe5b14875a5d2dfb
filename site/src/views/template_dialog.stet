// A preview of the template, from which it's printed or downloaded.
import browser
import icons { Icon }
import widgets/dialog
import ../rules/sheets { sheets }
import ../rules/template { Template }
import ../state/bench
import ../state/results
import ./instruction { instruction }
import ./loose_warning { LooseWarning }
import ./template_sheets { Card, InkKey, PrintedSheets }
import ./words { millimeters, percent }

pub view TemplateDialog(on.close) {
  var is_print_wanted = false

  live diameter = bench.setup.diameter
  live template = Template.of(bench.mask, @diameter)
  live sheet_count = sheets(@diameter).size

  // A view's task stops with it, so closing the dialog calls the print off.
  task print_when_known {
    run while @is_print_wanted and not results.is_rotation_pending

    // The sheets have to show the answer first.
    await next_draw()
    @is_print_wanted = false
    Window.print()
  }

  fn download() {
    Files.download(File([@template.svg()], "mask-{@diameter}mm.svg", type: "image/svg+xml"))
  }

  <dialog.Dialog class="template" aria-label="Full-size template" on.close={on.close()}>
    <div class="preview">
      <Preview template={@template} diameter={@diameter}/>
      <div class="stack">
        <h2>"Full-size template"</h2>
        <p class="facts">
          "The opening is {@diameter} mm across, and each cell is {millimeters(1, @diameter)}."
          if results.advised_light is some(light) {
            " The mask sacrifices {percent(1.0 - light)} of the light."
          }
        </p>
        <p class="muted">
          "It's the mirror image of what you painted, since you'll see its other side."
        </p>
        <LooseWarning/>
        <InkKey template={@template}/>
        <ol>
          <li>
            "Print {@sheet_count.with_noun("sheet", "sheets")} of A4 or Letter at 100%, and measure the 100 mm bar."
          </li>
          if @sheet_count > 1 {
            <li>"Trim the sheets at the dashed lines, and tape them edge to edge."</li>
          }
          <li>"Glue the template to card, and cut along the black lines."</li>
          <li>{instruction()}</li>
        </ol>
        <div class="row">
          <button
            class="primary"
            autofocus
            aria-busy={@is_print_wanted}
            on.click={@is_print_wanted = true}
          >
            <Icon name={icons.printer}/>"Print"
          </button>
          <button on.click={download()}><Icon name={icons.download}/>"Download SVG"</button>
          <button class="ghost" on.click={on.close()}>"Close"</button>
        </div>
      </div>
    </div>
    <PrintedSheets template={@template} diameter={@diameter} instruction={instruction()}/>
  </dialog.Dialog>
}

view Preview(template: Template, diameter: Int) {
  <svg
    id="card"
    viewBox="0 0 {template.size} {template.size}"
    role="img"
    aria-label="The template, and how it's divided among sheets"
  >
    <Card template={template}/>
    for index, sheet in sheets(diameter) key index {
      <rect
        class="seam"
        x={sheet.column.from}
        y={sheet.row.from}
        width={sheet.column.length()}
        height={sheet.row.length()}
      />
    }
  </svg>
}

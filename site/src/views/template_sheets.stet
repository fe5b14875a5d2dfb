// The template as it's printed.
import ../rules/dial { number_font, number_size }
import ../rules/mask { Shade }
import ../rules/sheets { Sheet, sheets }
import ../rules/template { Template, ink }

// The whole card, in millimeters. Crisp edges leave no seams between a fill's rows, but would have
// Chromium print the cuts as faint hairlines.
pub view Card(template: Template) {
  <rect class="card-stock" width={template.size} height={template.size} fill={ink(:blocked)}/>
  <g class="cells" transform={template.placement}>
    for (shade, path) in template.fills key shade {
      <path class="ink-{shade.name}" fill={ink(shade)} d={path} shape-rendering="crispEdges"/>
    }
    <path
      class="cuts"
      fill="none"
      stroke="black"
      stroke-width={template.cut_width}
      d={template.cuts}
    />
  </g>
  <g
    class="dial"
    transform="translate({template.middle} {template.middle})"
    fill="black"
    font-family={number_font}
    font-size={number_size}
    font-weight="bold"
    text-anchor="middle"
  >
    <path class="ticks" d={template.dial.ticks}/>
    <path class="arrow" d={template.dial.arrow}/>
    for number in template.dial.numbers {
      <text y={template.dial.number_y} transform="rotate({-number})">"{number}"</text>
    }
  </g>
}

pub view InkKey(template: Template) {
  <ul class="key">
    <Ink shade={:blocked}>"Card"</Ink>
    for (shade, path) in template.fills if not path.is_empty() key shade {
      <Ink shade={shade}>
        if shade == :clear { "Cut out" } else { "Film, {shade.label}" }
      </Ink>
    }
  </ul>
}

view Ink(shade: Shade, children: view()) {
  <li>
    <svg viewBox="0 0 10 10" aria-hidden="true">
      <rect width="10" height="10" fill={ink(shade)} stroke="black"/>
    </svg>
    children()
  </li>
}

// These show only on paper.
pub view PrintedSheets(template: Template, diameter: Int, instruction: Str) {
  live all = sheets(diameter)

  for index, sheet in @all key index {
    <article class="sheet">
      <header>
        <b>"Mask for a {diameter} mm telescope"</b>
        <span>
          "Sheet {index + 1} of {@all.size}: row {sheet.row.number}, column {sheet.column.number}"
        </span>
      </header>
      <p>{instruction}</p>
      <Tile template={template} sheet={sheet}/>
      <footer>
        <div class="measure">"This bar is 100 mm long at full size."</div>
        <InkKey template={template}/>
      </footer>
    </article>
  }
}

view Tile(template: Template, sheet: Sheet) {
  (width, height) = (sheet.column.length(), sheet.row.length())

  <svg
    class="tile"
    style.width="{width}mm"
    style.height="{height}mm"
    viewBox="{sheet.column.from} {sheet.row.from} {width} {height}"
    aria-hidden="true"
  >
    <Card template={template}/>
  </svg>
}

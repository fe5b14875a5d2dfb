// The template to cut a mask from. It's drawn in millimeters, from the card's top left corner.
//
// A mask is painted as it's seen from inside the telescope, and the print faces the sky, so the
// template shows it flipped. Otherwise a lopsided card would throw its spikes the wrong way.
import ./cuts { cut_path }
import ./dial { Dial, number_font, number_size }
import ./mask { Mask, Shade, side }
import ./runs { fill_path, runs }
import ./sheets { border, card_size }
import ./sky { Diameter }

// The inks differ in lightness as well as hue, so that they can be told apart in black and white.
pub table ink(shade: Shade) -> Literal {
  :blocked => "#919191"
  :dark    => "#a5b1de"
  :half    => "#bfe0b8"
  :pale    => "#fbf2b8"
  :clear   => "#ffffff"
}

// `fills` and `cuts` are paths in cells, and `placement` is the transform that sizes and centers
// them. The card behind them stands for the blocked cells. The dial is drawn about the card's
// `middle`, and its arrow marks the mask's top.
pub data Template {
  size: Int,
  placement: Text,
  fills: List<(Shade, Text)>,
  cuts: Text,
  cut_width: F64,
  middle: F64,
  dial: Dial,
}

pub fn Template.of(mask: Mask, diameter: Diameter) -> Template {
  claim result.size == diameter + 20 and result.cuts == cut_path(mask.flipped())
  claim result.dial.numbers == Dial.of(diameter).numbers

  // Each shade that lets light through is filled with its own cells, and no other shade is filled.
  claim result.fills.map(it => it.0) == [Shade.dark, Shade.half, Shade.pale, Shade.clear]
  claim every (shade, path) in result.fills { path == fill_path(runs(mask.flipped()), shade) }

  from_sky = mask.flipped()
  rectangles = runs(from_sky)
  size = card_size(diameter)

  // This is exact, since `side` is a power of two.
  cell = F64(diameter) / F64(side)
  Template {
    size,
    placement: "translate({border} {border}) scale({cell})",
    fills: Shade.all
      .filter(it => it != :blocked)
      .map(shade => (shade, fill_path(rectangles, shade))),
    cuts: cut_path(from_sky),
    cut_width: (0.15 / cell).round_to(3),
    middle: F64(size) / 2.0,
    dial: Dial.of(diameter),
  }
}

// The whole template as one SVG file, for a large printer or a cutting machine. Only the fills have
// crisp edges, which would have Chromium print the cuts as faint hairlines.
pub fn Template.svg(self) -> Text {
  fills =
    @fills.map(((shade, path)) => "<path id=\"{shade.name}\" fill=\"{ink(shade)}\" d=\"{path}\"/>")
  numbers =
    @dial.numbers.map(it => "<text y=\"{@dial.number_y}\" transform=\"rotate({-it})\">{it}</text>")
  """
    <svg xmlns="http://www.w3.org/2000/svg" width="{@size}mm" height="{@size}mm" viewBox="0 0 {@size} {@size}">
    <desc>A telescope mask. Cut out what's white. This side faces the sky.</desc>
    <rect id="blocked" width="{@size}" height="{@size}" fill="{ink(:blocked)}"/>
    <g transform="{@placement}">
    <g shape-rendering="crispEdges">
    {fills.join("\n")}
    </g>
    <path id="cuts" fill="none" stroke="#000000" stroke-width="{@cut_width}" d="{@cuts}"/>
    </g>
    <g id="dial" transform="translate({@middle} {@middle})" font-family="{number_font}" font-size="{number_size}" font-weight="bold" text-anchor="middle">
    <path id="ticks" d="{@dial.ticks}"/>
    <path id="arrow" d="{@dial.arrow}"/>
    {numbers.join("\n")}
    </g>
    </svg>
    """
}

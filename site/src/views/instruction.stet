// How to mount the mask, as the print dialog and every sheet say it.
import ../rules/obstruction { Obstruction }
import ../state/bench
import ../state/results
import ./words { arcsecond_mark }

// It only names a rotation that was worked out for this mask, telescope and companion.
pub fn instruction() -> Text {
  facing = "The printed side faces the sky."
  if results.is_rotation_pending { return "{facing} The rotation is still being worked out." }
  best = results.best else return facing
  companion = bench.setup.companion
  "{facing} Turn {best} on the dial to the north, for the least glare on a companion that's {companion.separation}{arcsecond_mark} away toward {companion.bearing}°. {condition(bench.setup.obstruction)}"
}

// The telescope that a printed rotation holds for.
fn condition(obstruction: Obstruction) -> Text {
  if obstruction.is_absent() {
    return "This holds if the telescope has no secondary and no struts, or if they're painted on this mask and the tube turns with it."
  }

  secondary = match obstruction.secondary {
    0 => "no secondary"
    8 | 11 | 18 => "an {obstruction.secondary}% secondary"
    else => "a {obstruction.secondary}% secondary"
  }

  struts = if obstruction.struts == 0 {
    "no struts"
  } else {
    "{obstruction.struts.with_noun("strut", "struts")}, {obstruction.thickness} mm thick, one toward {obstruction.direction}°"
  }

  "This holds with {secondary} and {struts}. Turn only the card."
}

expect condition(Obstruction { struts: 1, thickness: 0.5, direction: 200 })
  == "This holds with no secondary and 1 strut, 0.5 mm thick, one toward 200°. Turn only the card."

expect condition(Obstruction { secondary: 18 })
  == "This holds with an 18% secondary and no struts. Turn only the card."

test "a condition rules out a secondary or struts just when the rotation was found without them" (
  obstruction: Obstruction,
) {
  for it in [
    obstruction,
    Obstruction { ..obstruction, secondary: 0 },
    Obstruction { ..obstruction, struts: 0 },
    Obstruction { ..obstruction, secondary: 0, struts: 0 },
  ] {
    expect condition(it).contains("no secondary") == (it.secondary == 0)
    expect condition(it).contains("no struts") == (it.struts == 0)
  }
}

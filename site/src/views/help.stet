import widgets/dialog
import widgets/shortcuts
import ./commands { commands }

pub view HelpDialog(on.close) {
  <dialog.Dialog class="help" aria-label="How it works" on.close={on.close()}>
    <h2 tabindex="-1" autofocus>"How it works"</h2>
    <p>
      "Starlight bends at every edge of a telescope's opening. A round edge makes rings, and a straight one makes a spike at right angles to itself. A mask can't get rid of that light, but it can sweep it away from a faint companion."
    </p>
    <h3>"What's worked out"</h3>
    <ul>
      <li>
        "The opening is 128 cells across. Its Fourier transform gives the star's image, in white light from 445 to 655 nm."
      </li>
      <li>
        "Glare is the star's light on a spot as wide as the companion's own image, which is wider through a smaller opening. A companion that's 3× as bright as that counts as clear, and one that's fainter than it as lost."
      </li>
      <li>
        "Enter your telescope's own secondary and struts beside its diameter. They're drawn in purple, stay put while the card turns, and aren't on the template. Light passes only where neither they nor the card block it."
      </li>
      <li>
        "Everything that you paint turns with the card and is printed on it. That includes the Four struts and Three struts patterns, which aren't the telescope's own."
      </li>
      <li>"Light and brightness are counted against your telescope with no mask."</li>
      <li>
        "Every whole degree from 0 to 179 is tried, or to 359 with 1 or 3 struts, where a half turn makes a difference. One that lets no light through is never recommended, and an all-clear mask has nothing to turn."
      </li>
      <li>
        "The mask is drawn as you'd see it from inside the telescope, with north up and east to the left."
      </li>
      <li>
        "The template's printed side faces the sky, so it's the mirror image of that drawing. Turn the recommended number on its dial to the north. The arrow stands for 0."
      </li>
    </ul>
    <h3>"What's left out"</h3>
    <ul>
      <li>
        "The optics are perfect and the air is still. A real night adds glare, so use the figures to compare masks."
      </li>
      <li>"The secondary is round and centered, and the struts are straight and evenly spaced."</li>
    </ul>
    <h3>"Keys"</h3>
    <p>
      "The arrows move the pen on the opening, and the companion on the sky. Shift makes them faster. Space begins and ends a stroke."
    </p>
    <shortcuts.Sheet commands={commands}/>
    <button on.click={on.close()}>"Close"</button>
  </dialog.Dialog>
}

// The dialog that explains the bakery.
import icons { Icon }
import widgets/dialog
import widgets/shortcuts
import ../rules/cakes { bean_grams, cake_grams }
import ./toolbar

pub view Help(on.close) {
  <dialog.Dialog class="help" aria-label="How it works" on.close={on.close()}>
    <h2>"How it works"</h2>
    <p>
      "A cake weighs {cake_grams} g, and a bean adds {bean_grams} g, so one weighing counts the beans on a whole tray."
    </p>
    <ol>
      <li>
        <b>"Loaders"</b>
        " fill trays from the platter. The commoner beans have lately been, the smaller the tray."
      </li>
      <li><b>"Scales"</b> " pour a tray with no beans into the river, and send a heavy one on."</li>
      <li>
        <b>"Dividers"</b> " cut a heavy tray in two, and a return belt takes it back to a scale."
      </li>
      <li>
        "Only the first half is weighed. The second waits on the ledge, and is had by subtraction."
      </li>
    </ol>
    <p>
      "Suspects glow brighter with each trip, until the lucky cake is alone and flies up to the garland. Tap a tray or a lantern to see the weights behind it. Tap the platter to hide more beans, and scroll or pinch to look closer."
    </p>
    <p>
      "The first layout takes nearly six minutes over a batch. With the spare machines, can you do one in four? "
      <b><Icon name={icons.undo_2}/>"Undo"</b>
      " takes back your last change to the layout, and then the one before. "
      <b><Icon name={icons.house}/>"First layout"</b>
      " puts back the machines and belts that the bakery began with, and can be undone too. This browser keeps your layout and your best time."
    </p>
    <details>
      <summary>"Keys"</summary>
      <p>"The arrow keys move a crosshair. Enter taps there, and holding Shift drags."</p>
      <shortcuts.Sheet commands={toolbar.commands}/>
    </details>
    <footer>
      <button class="primary" autofocus on.click={on.close()}>"Back to the bakery"</button>
    </footer>
  </dialog.Dialog>
}

// The dialog that explains the bakery.
import icons { Icon }
import widgets/dialog
import widgets/shortcuts
import ../floor/layout { Kind, belt_price }
import ../input/requests
import ../rules/cakes { bean_grams, cake_grams }

pub view Help(on.close) {
  <dialog.Dialog class="help" aria-label="How it works" on.close={on.close()}>
    <h2>"How it works"</h2>
    <p>
      "A cake weighs {cake_grams} g, and a bean adds {bean_grams} g, so one weighing counts the beans on a whole tray."
    </p>
    <ol>
      <li>
        <b>"Loaders"</b>
        " fill trays from the platter. The commoner beans have lately been, the smaller the tray."
      </li>
      <li><b>"Scales"</b> " pour a tray with no beans into the river, and send a heavy one on."</li>
      <li>
        <b>"Dividers"</b> " cut a heavy tray in two, and a return belt takes it back to a scale."
      </li>
      <li>
        "Only the first half is weighed. The second waits on the ledge, and is had by subtraction."
      </li>
    </ol>
    <p>
      "Suspects glow brighter with each trip, until the lucky cake is alone and flies up to the garland. Tap a tray or a lantern to see the weights behind it. Tap the platter to hide more beans, and scroll or pinch to look closer."
    </p>
    <p>
      <b>"Hide a bean"</b>
      ", on the card of a tray that you're following, puts one bean from the jar into its first cake that hasn't got one. The card then follows that cake, so you can watch the machines find it. The tray has to be a new one, since a bean would make its weight untrue once it has been weighed."
    </p>
    <p>
      "In the festival, one batch follows another. Its first layout takes nearly six minutes over a batch. With the spare machines, can you do one in four? "
      <b><Icon name={icons.undo_2}/>"Undo"</b>
      " takes back your last change to the layout, and then the one before. "
      <b><Icon name={icons.house}/>"First layout"</b>
      " puts back the machines and belts that the bakery began with, and can be undone too. This browser keeps your layout and your best time."
    </p>
    <p>
      <b><Icon name={icons.medal}/>"Orders"</b>
      " opens a board of fixed batches, each with its own floor, a purse and three medals. The festival waits until you choose it there again. In an order a loader costs {Kind.loader.price} coins, a scale {Kind.scale.price}, a divider {Kind.divider.price} and a belt {belt_price}, and removing one refunds it. No beans can be tossed in or hidden."
    </p>
    <p>
      <b>"Start"</b>
      " runs the order, once it has each kind of machine and no tag asks for a belt. The layout can't be changed during a run, and the same layout always takes the same time. "
      <b>"Stop"</b>
      ", or choosing from the board, cuts a run short. You win a medal if the clock shows no more than its time, and each tag then shows how much of the run its machine spent working. This browser keeps each order's layout and best time too."
    </p>
    <details>
      <summary>"Keys"</summary>
      <p>
        "The arrow keys move a crosshair. Enter taps there, and holding Shift drags. Stop's key also goes back to planning from a result."
      </p>
      <shortcuts.Sheet commands={requests.commands}/>
    </details>
    <footer>
      <button class="primary" autofocus on.click={on.close()}>"Back to the bakery"</button>
    </footer>
  </dialog.Dialog>
}

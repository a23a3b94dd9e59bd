// The board on which the player chooses an order, or the festival.
import fields
import extra/data_table
import widgets/dialog
import ../commission { Commission }
import ../floor/factory { ticks_per_second }
import ../input/requests { obey }
import ../play
import ../rules/orders { Medal, Order }
import ../viewing
import ./dialogs
import ./figures { clock }
import ./medals { MedalIcon }

// A window that's narrower than this many pixels has a card for each order. style.css has this
// width too.
const table_width = 560.0

data Row {
  order: Order,
  cakes: Text,
  beans: Int,
  purse: Text,
  bronze: Text,
  silver: Text,
  gold: Text,
  best: Text,
  medal: Medal?,
}

Row is fields.Fields

fn row_for(job: Commission) -> Row {
  order = job.order
  Row {
    order,
    cakes: order.cakes.with_commas(),
    beans: order.beans,
    purse: "{order.purse} coins",
    bronze: clock(order.bronze * ticks_per_second),
    silver: clock(order.silver * ticks_per_second),
    gold: clock(order.gold * ticks_per_second),
    best: job.best_ticks.map(clock) else "–",
    medal: job.medal(),
  }
}

// The orders are listed from the easiest, and there are too few to need sorting.
fn figure(field: Str, label: Str) -> data_table.Column {
  data_table.column(field, label, sortable: false, numeric: true)
}

pub view Board() {
  live rows = play.bakery.commissions.map(row_for)
  live columns = [
    data_table.column("order", "Order", sortable: false),
    figure("cakes", "Cakes"),
    figure("beans", "Beans"),
    figure("purse", "Purse"),
    figure("bronze", "Bronze"),
    figure("silver", "Silver"),
    figure("gold", "Gold"),
    figure("best", "Best"),
    figure("medal", "Medal"),
  ]
  live table = data_table.table(@rows, row => row.order.name, @columns)

  <dialog.Dialog
    class="board"
    aria-label="The board of orders"
    on.close={dialogs.show_board(false)}
  >
    <h2>"Orders"</h2>
    <p>"Each is always the same batch. Build within its purse, and beat the clock for a medal."</p>
    <data_table.Table table={@table} label="Orders" cards={viewing.eye.width < table_width}>
      view cell(row, field) {
        match field {
          "order" => <Choice order={row.order}/>
          "medal" => <Award medal={row.medal}/>
          else => "{@table.cell_text(row, field)}"
        }
      }
    </data_table.Table>
    <footer>
      <Choice order={none}/>
      <button class="ghost" on.click={dialogs.show_board(false)}>"Close"</button>
    </footer>
  </dialog.Dialog>
}

view Award(medal: Medal?) {
  if medal is some(won) {
    <span class="award"><MedalIcon won={won}/>{won.title}</span>
  } else {
    "–"
  }
}

view Choice(order: Order?) {
  <button aria-current={play.bakery.open == order} on.click={obey(:open(order))}>
    {order?.title else "The festival"}
  </button>
}

// Each year's check, and who sat there.
import fields
import extra/data_table
import ../game
import ../rules/money
import ./words

data Line { dinner: Text, party: Text, total: Text }
Line is fields.Fields

const columns: List<data_table.Column> = [
  data_table.column("dinner", "Dinner", sortable: false),
  data_table.column("party", "Who sat there", sortable: false),
  data_table.column("total", "Check", sortable: false, numeric: true),
]

pub view History() {
  live lines = (game.evening.past.bills + [game.bill]).map(bill => Line {
    dinner: "The {bill.year.name}",
    party: words.names(bill.party[1..] + [:you]),
    total: money.exact(bill.total),
  })

  live table = data_table.table(@lines, line => line.dinner, columns)

  <div class="history bare-table">
    <data_table.Table table={@table} label="Each year’s dinner" cards={false}/>
  </div>
}

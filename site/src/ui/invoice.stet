// The bill's lines, in words.
import fields
import extra/data_table
import ../names { full_name }
import ../rules/bill { Bill, Line }
import ../rules/month { Month }
import ../words { capitalized, date, pounds }

data Row { item: Text, detail: Text, amount: Text }
Row is fields.Fields

pub view Invoice(month: Month, bill: Bill) {
  live columns = [
    data_table.column("item", "Item", sortable: false),
    data_table.column("detail", "Detail", sortable: false),
    data_table.column("amount", "Amount", sortable: false, width: 76, numeric: true),
  ]
  live rows = bill.lines().map(line => row_for(month, line))

  // A table with no pages only draws the rows in view, so this has one page that holds them all.
  live one_page = data_table.Query { page_size: max(@rows.size, 1) }
  live table = data_table.table(@rows, row => row.item, @columns, @one_page)

  <data_table.Table
    table={@table}
    class="invoice ledger"
    label="Itemized bill"
    empty="No work was done, at no charge."
    cards={false}
  />
  <p class="total"><span>"Total"</span><b>{pounds(bill.total())}</b></p>
}

fn row_for(month: Month, line: Line) -> Row {
  item: Text = match line.item {
    :rent(id) => full_name(month.last_scene(), id)
    :vans => "Trips by van"
    :gates => "One-way gates"
    :damage(crop) => "{capitalized(crop.plural)}, regrettably"
  }

  Row {
    item,
    detail: "{quantity(month, line)} at {pounds(line.rate)}",
    amount: pounds(line.amount()),
  }
}

fn quantity(month: Month, line: Line) -> Text {
  :rent(id) = line.item else return "{line.quantity}"
  (first, last) = month.stay(id)
  dates = if first == last { date(first) } else { "{date(first)}–{last}" }
  "{dates}, {line.quantity.with_noun("day", "days")}"
}

// The bill's lines, in words.
import fields
import extra/data_table
import ../names { full_names }
import ../narration
import ../rules/bill { Bill, Line }
import ../rules/month { Month }
import ../rules/plan { Day, Plan }
import ../words { capitalized, date, pounds }

data Row { item: Text, detail: Text, amount: Text }
Row is fields.Fields

pub view Invoice(month: Month, plan: Plan, bill: Bill) {
  live columns = [
    data_table.column("item", "Item", sortable: false),
    data_table.column("detail", "Detail", sortable: false),
    data_table.column("amount", "Amount", sortable: false, width: 60, numeric: true),
  ]
  live rows = bill.lines().map(line => row_for(month, plan, line))

  // A table with no pages only draws the rows in view, so this has one page that holds them all.
  live one_page = data_table.Query { page_size: max(@rows.size, 1) }
  live table = data_table.table(@rows, row => row.item, @columns, @one_page)

  <data_table.Table
    table={@table}
    class="invoice ledger"
    label="Itemized bill"
    empty="No work was done, at no charge."
    cards={false}
  />
  <p class="total"><span>"Total"</span><b>{pounds(bill.total())}</b></p>
}

fn row_for(month: Month, plan: Plan, line: Line) -> Row {
  item: Text = match line.item {
    :rent(ids) => full_names(month.last_scene(), ids)
    :visit(day) => "Gate fitter, {date(day)}"
    :vans => "Trips by van"
    :gates => "One-way gates"
    :damage(crop) => "{capitalized(crop.plural)}, regrettably"
  }

  detail = match line.item {
    :rent(ids) => terms_of_rent(month, ids, line)
    :visit(day) => work_done(month, plan, day) else panic("only a visit that was booked is billed")
    else => "{line.quantity} at {pounds(line.rate)}"
  }

  Row { item, detail, amount: pounds(line.amount()) }
}

fn work_done(month: Month, plan: Plan, day: Day) -> Text? {
  (visit, outcome) = (try plan.visit_on(day), try month.outcome_on(day))
  "At {words.gap(visit.at)}: {narration.upshot(outcome)}"
}

// The animals on a line all stayed for the same days.
fn terms_of_rent(month: Month, ids: [Size], line: Line) -> Text {
  (first, last) = month.stay(ids[0])
  dates = if first == last { date(first) } else { "{date(first)}–{last}" }
  rate = if ids.size == 1 { pounds(line.rate) } else { "{pounds(line.rate)} each" }
  "{dates}, {line.quantity.with_noun("day", "days")} at {rate}"
}

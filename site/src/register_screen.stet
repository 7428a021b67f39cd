// The whole punch list in one table, to search, filter, print or download.
import fields
import icons { Icon }
import time
import extra/data_table { DataTable, FilterOption, Query }
import ../../share/status { Status }
import ../../share/wait_lists
import ../../src/register { Line }
import ./layout { Shell }
import ./names { RepairName }
import ./repair_status { StatusBadge }
import ./today

// The search reads only a row's fields, so these include each cell's words as they're drawn.
data Row {
  number: Int,
  number_text: Text,
  title: Text,
  room: Text,
  contractor: Text,
  status: Status,
  due: time.Date?,
  due_text: Text,
  is_overdue: Bool,
  origin: Int?,
  origin_text: Text,
  waits_for: Text,
}

Row is fields.Fields

fn Row.new(line: Line) -> Row {
  Line { number, title, room, contractor, status, due, origin, .. } = line
  is_overdue = status is :open and due is some(day) and today.has_passed(day)
  date = due.map(it => today.in_words(it)) else ""
  Row {
    number,
    number_text: "#{number}",
    title,
    room,
    contractor,
    status,
    due,
    due_text: if is_overdue { "{date}, overdue" } else { date },
    is_overdue,
    origin,
    origin_text: origin.map(it => "#{it}") else "",
    waits_for: wait_lists.as_cell(line.waits_for),
  }
}

fn columns() -> List<data_table.Column> {
  statuses = Status.all.map(status => FilterOption { value: status.name, label: status.label })
  [
    data_table.column("title", "Repair", cell_class: "wrap", also_shows: ["number_text"]),
    data_table.column("room", "Room", filter: true),
    data_table.column("contractor", "Contractor", filter: true),
    data_table.column("status", "Status", options: statuses),
    data_table.column("due", "Due", also_shows: ["due_text"]),
    data_table.column("origin", "Goes back to", also_shows: ["origin_text"]),
    data_table.column("waits_for", "Waits for", cell_class: "wrap"),
  ]
}

// The search, the filters and the order are in the address, so Back and a shared link keep them.
view RegisterScreen(
  edit search: Text = "",
  edit filter: Text = "",
  edit sort: Text = "",
  edit page: Int = 1,
  edit page_size: Int = 50,
) at "/repairs" in Shell {
  live lines = await Server.register.lines()
  live rows = @lines.map(line => Row(line))
  live query = Query {
    search: @search,
    filter: @filter,
    sort: @sort,
    page: @page,
    page_size: @page_size,
  }

  live table = data_table.table(
    @rows,
    row => "{row.number}",
    columns(),
    @query,
    on.query: (@search, @filter, @sort, @page, @page_size) = value.parts(),
  )

  <title>"All repairs"</title>
  <header>
    <h1>"All repairs"</h1>
    <a class="button" href="/punch-list.csv" rel="external" download>
      <Icon name={icons.download}/>"Spreadsheet"
    </a>
  </header>
  <Narrowing table={@table}/>
  <DataTable table={@table} label="Repairs" empty="No defects have been listed yet.">
    view cell(row, field) {
      match field {
        "title" => <a class="row-link" href="/repairs/{row.number}">
          <RepairName number={row.number} title={row.title}/>
        </a>
        "status" => <StatusBadge status={row.status}/>
        "due" => if row.due is not none {
          <span class.overdue={row.is_overdue}>{row.due_text}</span>
        }
        "origin" => if row.origin is not none { {row.origin_text} }
        else => "{@table.cell_text(row, field)}"
      }
    }
  </DataTable>
}

// This is for paper, which doesn't show the table's controls.
view Narrowing(table: data_table.table<Row>) {
  live query = table.shown_query
  live filtered =
    table.all_columns.filter(column => not @query.filter_values(column.field).is_empty())
  live is_searched = not @query.search_words().is_empty()

  if @is_searched or not @filtered.is_empty() {
    <div class="narrowed">
      <strong>"Showing only the repairs that match:"</strong>
      <ul>
        for column in @filtered key column.field {
          <li>"{column.label}: {chosen_in(column, @query).join(" or ")}"</li>
        }
        if @is_searched { <li>"Search: “{@query.search.trim()}”"</li> }
      </ul>
    </div>
  }
}

// A column with no options of its own is filtered by the words in its cells.
fn chosen_in(column: data_table.Column, query: Query) -> List<Text> {
  query.filter_values(column.field)
    .map(value => column.options.first_where(it => it.value == value)?.label else value)
}

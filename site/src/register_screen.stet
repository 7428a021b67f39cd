// The whole punch list in one table, to search, filter, print or download.
import icons { Icon }
import locale
import extra/data_table { DataTable, FilterOption, Query }
import ../../share/status { Status }
import ../../src/register { Line }
import ./layout { Shell }
import ./repair_row { StatusBadge }
import ./today

fn columns() -> List<data_table.Column> {
  statuses = Status.all.map(status => FilterOption { value: status.name, label: status.label })
  [
    data_table.column("title", "Repair", cell_class: "wrap", also_shows: ["number"]),
    data_table.column("room", "Room", filter: true),
    data_table.column("contractor", "Contractor", filter: true),
    data_table.column("status", "Status", options: statuses),
    data_table.column("due", "Due"),
    data_table.column("origin", "Goes back to"),
  ]
}

// The search, the filters and the order are in the address, so Back and a shared link keep them.
view RegisterScreen(
  edit search: Text = "",
  edit filter: Text = "",
  edit sort: Text = "",
  edit page: Int = 1,
  edit page_size: Int = 50,
) at "/repairs" in Shell {
  live lines = await Server.register.lines()
  live query = Query {
    search: @search,
    filter: @filter,
    sort: @sort,
    page: @page,
    page_size: @page_size,
  }

  live table = data_table.table(
    @lines,
    line => "{line.number}",
    columns(),
    @query,
    on.query: (@search, @filter, @sort, @page, @page_size) = value.parts(),
  )

  <title>"All repairs"</title>
  <header>
    <h1>"All repairs"</h1>
    <a class="button" href="/punch-list.csv" rel="external" download>
      <Icon name={icons.download}/>"Spreadsheet"
    </a>
  </header>
  <DataTable table={@table} label="Repairs" empty="No defects have been listed yet.">
    view cell(line, field) {
      match field {
        "title" => <a class="row-link" href="/repairs/{line.number}">
          <span class="repair-number">"#{line.number}"</span>" {line.title}"
        </a>
        "status" => <StatusBadge status={line.status}/>
        "due" => <DueCell line={line}/>
        "origin" => if line.origin is some(origin) { "#{origin}" }
        else => "{@table.cell_text(line, field)}"
      }
    }
  </DataTable>
}

view DueCell(line: Line) {
  day = line.due else return

  if line.status is :open and today.has_passed(day) {
    <span class="overdue">"{locale.date(day, :month_and_day)}, overdue"</span>
  } else {
    {locale.date(day, :month_and_day)}
  }
}

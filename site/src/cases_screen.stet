// Every case, open or closed.
import locale
import extra/data_table { DataTable, FilterOption, Query }
import ../../src/cases { Status }
import ./badges { StatusBadge }
import ./layout { Shell }
import ./words

view CasesScreen(
  edit search: Text = "",
  edit filter: Text = "",
  edit sort: Text = "",
  edit page: Int = 1,
  edit page_size: Int = 25,
) at "/cases" in Shell {
  live query = Query {
    search: @search,
    filter: @filter,
    sort: @sort,
    page: @page,
    page_size: @page_size,
  }

  live found = await Server.cases.list(Query {
    search: @search,
    filter: @filter,
    sort: @sort,
    page: @page,
    page_size: @page_size,
  })

  live statuses = Status.all.map(it => FilterOption { value: it.name, label: words.status(it) })
  live columns = [
    data_table.column("farmer", "Farmer", cell_class: "short-wrap"),
    data_table.column("problem", "Problem", cell_class: "wrap"),
    data_table.column("status", "Status", options: @statuses),
    data_table.column("opened_on", "Opened"),
  ]
  live table = data_table.table(
    @found.rows,
    case => case.id,
    @columns,
    @query,
    default_sort: "-opened_on",
    server_total: @found.total,
    is_loading: @found.query != @query,
    on.query: (@search, @filter, @sort, @page, @page_size) = value.parts(),
  )

  <title>"Cases"</title>
  <h1>"Cases"</h1>
  <DataTable table={@table} label="Cases found" empty="No case has been opened yet.">
    view cell(case, field) {
      match field {
        "farmer" => {
          <a class="row-link" href="/cases/{case.id}">{case.farmer}</a>
          <small class="under">{case.village}</small>
        }
        "problem" => <span>{case.problem}<small class="under">{case.advice}</small></span>
        "status" => <StatusBadge status={case.status}/>
        else => "{locale.date(case.opened_on)}"
      }
    }
  </DataTable>
}

// Where a call begins: find the farmer who's ringing, or add them.
import icons { Icon }
import extra/data_table { Query }
import ../../src/farmers
import ./farmer_forms { NewFarmerDialog }
import ./layout { Shell }

view FarmersScreen(
  edit search: Text = "",
  edit filter: Text = "",
  edit sort: Text = "",
  edit page: Int = 1,
  edit page_size: Int = 25,
) at "/farmers" in Shell {
  live query = Query {
    search: @search,
    filter: @filter,
    sort: @sort,
    page: @page,
    page_size: @page_size,
  }

  live found = await Server.farmers.list(Query {
    search: @search,
    filter: @filter,
    sort: @sort,
    page: @page,
    page_size: @page_size,
  })

  live columns = [
    data_table.column("name", "Farmer", cell_class: "short-wrap"),
    data_table.column("village", "Village", cell_class: "short-wrap"),
    data_table.column("case_count", "Cases"),
  ]
  live table = data_table.table(
    @found.rows,
    farmer => farmer.id,
    @columns,
    @query,
    default_sort: "name",
    server_total: @found.total,
    is_loading: @found.query != @query,
    on.query: (@search, @filter, @sort, @page, @page_size) = value.parts(),
  )
  var is_adding = false

  <title>"Farmers"</title>
  <header>
    <hgroup>
      <h1>"Who's calling?"</h1>
      <p>"Look for them first, so that you can see what they've already tried."</p>
    </hgroup>
    <button class="primary" on.click={@is_adding = true}>
      <Icon name={icons.plus}/>"New farmer"
    </button>
  </header>
  <data_table.Search
    table={@table}
    label="Name, village or whole phone number"
    class="full-width"
    autofocus
  />
  <data_table.Table table={@table} label="Farmers found" empty="No farmer has rung yet.">
    view cell(farmer, field) {
      match field {
        "name" => <a class="row-link" href="/farmers/{farmer.id}">{farmer.name}</a>
        else => "{@table.cell_text(farmer, field)}"
      }
    }
  </data_table.Table>
  <data_table.Footer table={@table}/>
  if @is_adding {
    <NewFarmerDialog searched={@search} on.close={@is_adding = false}/>
  }
}

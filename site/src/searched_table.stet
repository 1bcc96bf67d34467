// A data table whose search box goes by share/searches.stet.
import fields
import extra/data_table { Column, DataTable, Query }
import ../../share/searches

// A table can't be given its own way to search. So one that's never drawn sorts and pages the rows
// that are found, and the one that's drawn takes its page from that, as it would from a server.
pub view SearchedTable<T: fields.Fields + Owned + Copy>(
  rows: List<T>,
  id_of: fn(T) -> Text,
  texts_of: fn(T) -> List<Text>,
  columns: [Column],
  label: Str,
  empty: Str,
  cell: view(T, Text),
  ...DataTable,
) {
  var query = Query {}
  live found = searches.matching(rows, @query.search, texts_of)
  live paged = data_table.table(@found, id_of, columns, Query { ..@query, search: "" })
  live drawn = data_table.table(
    @paged.rows_at(@paged.positions),
    id_of,
    columns,
    @query,
    server_total: @found.size,
    server_sorts: columns.size,
    on.query: @query = value,
  )

  <DataTable table={@drawn} label={label} empty={empty} cell={cell} .../>
}

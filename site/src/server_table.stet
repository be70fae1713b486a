// A table whose pages come from the server, and whose search, filter, order and page are in its
// screen's address.
import fields
import extra/data_table { Column, DataTable, Query, ServerPage }

// `found` answers the Query that the screen built from these same parameters. An awaited query runs
// before its screen is drawn, so it can't be given `asked`, which is ahead of it while it loads.
pub view ServerTable<T: fields.Fields + Owned + Copy>(
  found: ServerPage<T>,
  id_of: fn(T) -> Text,
  columns: [Column],
  label: Str,
  empty: Str,
  edit search: Text,
  edit page: Int,
  edit page_size: Int,
  edit filter: Text = "",
  edit sort: Text = "",
  default_sort: Str = "",
  cell: view(T, Text),
  filters: view() = view() {},
  buttons: view() = view() {},
) {
  live asked = Query {
    search: @search,
    filter: @filter,
    sort: @sort,
    page: @page,
    page_size: @page_size,
  }

  live table = data_table.table(
    found.rows,
    id_of,
    columns,
    @asked,
    default_sort: default_sort,
    server_total: found.total,
    is_loading: found.query != @asked,
    on.query: (@search, @filter, @sort, @page, @page_size) = value.parts(),
  )

  <DataTable
    table={@table}
    label={label}
    empty={empty}
    cell={cell}
    filters={filters}
    buttons={buttons}
  />
}

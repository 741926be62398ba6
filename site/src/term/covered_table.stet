import locale
import extra/data_table { DataTable, Query }
import ../rules/ledger { Covered }
import ./table_search { with_plain_search }

pub view CoveredTable(lessons: List<Covered>) {
  var query = Query {}
  live columns = [
    data_table.column("date", "Date"),
    data_table.column("period", "Period"),
    data_table.column("lesson", "Lesson"),
    data_table.column("room", "Room"),
    data_table.column("cover", "Covered by"),
  ]
  live rows = data_table.table(
    lessons,
    row => "{row.date} {row.period} {row.cover}",
    @columns,
    query: @query,
    default_sort: "-date",
    on.query: @query = with_plain_search(value),
  )

  <DataTable
    table={@rows}
    label="Covered lessons"
    empty="No lessons have been covered."
    class="covered-lessons"
  >
    view cell(row, field) {
      if field == "date" { {locale.date(row.date)} } else { {@rows.cell_text(row, field)} }
    }
  </DataTable>
}

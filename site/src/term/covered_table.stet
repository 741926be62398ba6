import locale
import extra/data_table { DataTable }
import ../rules/ledger { Covered }

pub view CoveredTable(lessons: List<Covered>) {
  live columns = [
    data_table.column("date", "Date"),
    data_table.column("period", "Period"),
    data_table.column("lesson", "Lesson"),
    data_table.column("room", "Room"),
    data_table.column("cover", "Covered by"),
  ]
  live rows = data_table.table(
    lessons,
    row => "{row.date} {row.period} {row.cover}",
    @columns,
    default_sort: "-date",
  )

  <DataTable
    table={@rows}
    label="Covered lessons"
    empty="No lessons have been covered."
    class="covered-lessons"
  >
    view cell(row, field) {
      if field == "date" { {locale.date(row.date)} } else { {@rows.cell_text(row, field)} }
    }
  </DataTable>
}

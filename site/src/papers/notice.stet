// The staff room notice.
import fields
import locale
import extra/data_table
import ../office
import ../rules/lines { Line, period_title }
import ../rules/printouts { Notice, not_covered }

data NoticeRow { when: Text, lesson: Text, room: Text, absent: Text, cover: Text? }
NoticeRow is fields.Fields

live columns = [
  column("when", "When"), column("lesson", "Lesson"), column("room", "Room"),
  column("absent", "For"), column("cover", "Cover"),
]

fn column(field: Str, label: Str) -> data_table.Column {
  data_table.column(field, label, sortable: false, cell_class: "wrap")
}

fn notice_row(line: Line) -> NoticeRow {
  NoticeRow {
    when: period_title(office.timetable, line.session.period),
    lesson: line.session.lesson.title(),
    room: line.session.lesson.room,
    absent: line.absent,
    cover: line.cover,
  }
}

pub view NoticePaper(notice: Notice) {
  live rows = data_table.table(
    notice.lessons.map(line => notice_row(line)),
    row => "{row.when} {row.absent}",
    @columns,
    is_paged: false,
  )

  <article class="paper notice" aria-label="Staff room notice">
    <header>
      <p class="eyebrow">"{office.timetable.name} · Staff room notice"</p>
      <h2>"Cover for {locale.date(office.date, :full)}"</h2>
    </header>
    <dl>
      <dt>"Staff absent"</dt><dd>{notice.absent}</dd>
      <dt>"Classes away"</dt><dd>{notice.away}</dd>
    </dl>
    <data_table.Table
      table={@rows}
      label="The day's cover"
      cards={false}
      empty="No lessons need cover."
    >
      view cell(row, field) {
        if field == "cover" {
          <b class.danger={row.cover is none}>{row.cover else not_covered}</b>
        } else {
          {@rows.cell_text(row, field)}
        }
      }
    </data_table.Table>
  </article>
}

// The slip that goes in a covering teacher's pigeonhole.
import locale
import ../autosave { autosave }
import ../day_edits
import ../office
import ../rules/day { Session }
import ../rules/lines { line_for, period_title }
import ../rules/printouts { Slip }

pub view SlipPaper(slip: Slip) {
  name = office.timetable.name_of(slip.id)

  <article class="paper slip" aria-label="Slip for {name}">
    <header>
      <p class="eyebrow">"Cover · {locale.date(office.date, :full)}"</p>
      <h2>{name}</h2>
    </header>
    for session in slip.sessions key session { <SlipLesson key={office.date} session={session}/> }
  </article>
}

view SlipLesson(session: Session) {
  live work = autosave(
    office.sheet.work_set.get(session) else "",
    on.save: day_edits.apply(:set_work(session, value.trim())),
  )

  line = line_for(office.timetable, office.sheet, session)

  <section>
    <h3>{period_title(office.timetable, session.period)}</h3>
    <p><b>"{session.lesson.title()} in {session.lesson.room}"</b> ", for {line.absent}"</p>
    <textarea
      class="no-print"
      rows="1"
      aria-label="Work set for {session.lesson.title()} in period {session.period}"
      placeholder="Add the work set…"
      value={@work.text}
      on.input={@work.type(value)}
      on.change={@work.finish()}
      on.blur={@work.finish()}
    ></textarea>
    if not @work.text.is_empty() { <div class="printed-work">{@work.text}</div> }
  </section>
}

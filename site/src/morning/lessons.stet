// The day's lessons that have no adult of their own, period by period.
import icons { Icon }
import ../office
import ../rules/lines { Line, lines_for, period_title }
import ../rules/school { Period }
import ./picking

live day_lines = lines_for(office.timetable, office.sheet)

pub view Lessons() {
  <section class="panel lessons" aria-labelledby="lessons-title">
    <h2 id="lessons-title" tabindex="-1">"Lessons without their teacher"</h2>
    <div class="meter" aria-hidden="true">
      for line in @day_lines { <span class.covered={line.cover is not none}></span> }
    </div>
    <div class="scroller">
      if @day_lines.is_empty() {
        <div class="empty">
          <Icon name={icons.coffee}/>
          <p>
            if office.timetable.staff.is_empty() {
              "There are no staff yet. Add them on the Timetable screen."
            } else {
              "Every lesson has its teacher. Tick someone as absent, and their lessons appear here."
            }
          </p>
        </div>
      }
      for period in office.timetable.periods() { <PeriodGroup period={period}/> }
    </div>
  </section>
}

view PeriodGroup(period: Period) {
  live listed = @day_lines.filter(line => line.session.period == period)
  live freed = office.sheet.freed(office.timetable, period).map(id => office.timetable.name_of(id))

  if @listed.is_empty() and @freed.is_empty() { return }
  <section class="period">
    <header>
      <h3 class="eyebrow">{period_title(office.timetable, period)}</h3>
      if not @freed.is_empty() { <p class="freed">"Freed: {@freed.join(", ")}"</p> }
    </header>
    for line in @listed { <LessonRow line={line}/> }
  </section>
}

view LessonRow(line: Line) {
  lesson = line.session.lesson
  is_selected = picking.selected == line.session

  <button
    class="plain lesson"
    class.covered={line.cover is not none}
    id={if is_selected { "selected-lesson" }}
    aria-current={is_selected}
    tabindex={if is_selected { 0 } else { -1 }}
    on.click={
      picking.select(line.session)
      Window.focus("cover-search")
    }
  >
    <span class="what">
      <b>{lesson.title()}</b> " " <small>"{lesson.room} · {line.absent}"</small>
    </span>
    " "
    if line.cover is some(name) {
      <span class="cover"><Icon name={icons.check}/>{name}</span>
    } else if is_anyone_free(line) {
      <span class="cover">"Needs cover"</span>
    } else {
      <span class="cover stuck">"Nobody free"</span>
    }
  </button>
}

fn is_anyone_free(line: Line) -> Bool {
  office.timetable.staff.any((id, _) => office.sheet.can_cover(office.timetable, id, line.session))
}

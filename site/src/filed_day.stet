import ./day_heading { DayHeading }
import ./office
import ./rules/ledger { covered_on }
import ./term/covered_table { CoveredTable }

// A past day that the timetable no longer matches. Only the record of its cover can be trusted.
pub view FiledDay() {
  <div class="screen">
    <DayHeading></DayHeading>
    <section class="panel">
      <h2>"This day has been filed"</h2>
      <p class="muted">
        "The timetable has changed since, so its cover can't be edited. It still counts in the tallies."
      </p>
      <CoveredTable lessons={covered_on(office.timetable, office.sheet)}/>
    </section>
  </div>
}

// The screen that shows how a term's cover has been shared out.
import icons { Icon }
import locale
import time { Date }
import extra/data_table { DataTable, Query }
import ../office
import ../rules/ledger { Share, covered_in, shares_in }
import ../rules/tallies { Term, term_of }
import ./covered_table { CoveredTable }
import ./table_search { with_plain_search }
import ./term_dates { TermDates }

fn term_title(term: Term) -> Text {
  match (term.start, term.next_start?.plus_days(-1)) {
    (some(first), some(last)) => "Term of {locale.date(first)} to {locale.date(last)}"
    (some(first), none) => "Term from {locale.date(first)}"
    (none, some(last)) => "Term up to {locale.date(last)}"
    (none, none) => "This term"
  }
}

pub view TermTallies() {
  var browsed: Date? = none
  var is_editing_dates = false
  live term = term_of(@browsed else office.date, office.kept.term_starts)
  live shares = shares_in(office.kept, @term)
  live lessons = covered_in(office.kept, @term)
  live helpers = @shares.count(share => share.count > 0)

  <div class="screen">
    <header class="screen-head">
      <div>
        <h1>{term_title(@term)}</h1>
        <p>
          "{@lessons.size.with_noun("lesson", "lessons")} covered, by {@helpers.with_noun("person", "people")}."
        </p>
      </div>
      <div class="row no-print">
        <button
          class="ghost icon"
          aria-label="Previous term"
          disabled={@term.start is none}
          on.click={@browsed = @term.start?.plus_days(-1)}
        >
          <Icon name={icons.chevron_left}/>
        </button>
        <button
          class="ghost icon"
          aria-label="Next term"
          disabled={@term.next_start is none}
          on.click={@browsed = @term.next_start}
        >
          <Icon name={icons.chevron_right}/>
        </button>
        <button on.click={@is_editing_dates = true}>
          <Icon name={icons.calendar_days}/>"Set term dates"
        </button>
      </div>
    </header>
    <div class="panels">
      <section class="panel"><h2>"Who has covered"</h2><ShareTable shares={@shares}/></section>
      <section class="panel">
        <h2>"Every covered lesson"</h2><CoveredTable lessons={@lessons}/>
      </section>
    </div>
    if @is_editing_dates { <TermDates on.close={@is_editing_dates = false}/> }
  </div>
}

view ShareTable(shares: List<Share>) {
  var query = Query {}
  live columns = [
    data_table.column("name", "Name"),
    data_table.column("role", "Role", filter: true),
    data_table.column("count", "Lessons covered"),
  ]
  live rows = data_table.table(
    shares,
    share => share.name,
    @columns,
    query: @query,
    default_sort: "-count",
    on.query: @query = with_plain_search(value),
  )
  live most = shares.map(share => share.count).max() else 0

  <DataTable table={@rows} label="Tallies" empty="There are no staff yet." class="shares">
    view cell(share, field) {
      if field == "count" {
        <span class="tally">
          <span class="track">
            if share.count > 0 {
              <span class="share" style.width="{100 * share.count / @most}%"></span>
            }
          </span>
          "{share.count}"
        </span>
      } else {
        {@rows.cell_text(share, field)}
      }
    }
  </DataTable>
}

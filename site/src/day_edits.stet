// Saves a change to one day's sheet or to several, and tells the secretary what it did.
import widgets/toasts
import ./news
import ./office
import ./rules/change_words { keep_on_news, reopened_news, span_news, stood_down_news }
import ./rules/changes { Change }
import ./rules/day { Session }
import ./rules/keep_on { keep_on }
import ./rules/school_days { day_title }
import ./rules/ticks { Entry }
import ./rules/until_and_back { Span, enter_span }
import ./saving

pub fn apply(change: Change) -> ignorable Bool {
  open_date = office.date
  (before, was_allowed) =
    saving.edit_book(it => (it.day(open_date), it.apply(open_date, change))) else return false

  // Another tab has just made that day a holiday, so there's no news about the sheet that's
  // showing.
  if office.date != open_date { return was_allowed }

  news.show(stood_down_news([before], office.kept))
  for sentence in reopened_news([before], office.kept) { toasts.show(sentence) }
  was_allowed
}

pub fn apply_span(entry: Entry, span: Span) {
  (before, reach) = saving.edit_book(it => (copy it, enter_span(edit it, entry, span))) else return
  if span is :back(first) and reach.changed.is_empty() and reach.skipped.is_empty() {
    return toasts.show(
      "{entry.title(office.timetable)} isn't out on {day_title(first)}.",
      kind: :warning,
    )
  }

  news.show(span_news(before, office.kept, reach))
}

pub fn keep_cover_on(session: Session) {
  open_date = office.date
  outcome = saving.edit_book(it => keep_on(edit it, open_date, session)) else return
  done = outcome else return toasts.show("This lesson has nobody to keep on.", kind: :warning)
  news.show(keep_on_news(office.kept, done))
}

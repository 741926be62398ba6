// The state that every screen shares: the saved book, and the day that it's open at. To change
// the book, see day_edits.stet, timetable_edits.stet and saving.stet.
import time { Date }
import ./calendar
import ./rules/school_days { first_school_day_from }
import ./rules/tallies { Tallies, term_of }
import ./saving

pub live kept = saving.kept
pub live timetable = @kept.timetable
pub live holidays = @kept.holidays

// It's a school day however the holidays change, as by Redo, a backup or another tab.
pub live date = first_school_day_from(calendar.wanted_day, @holidays)
pub live sheet = @kept.day(@date)
pub live gaps = @sheet.gaps(@timetable)
pub live open_gaps = @sheet.open_gaps(@timetable)
pub live term = term_of(@date, @kept.term_starts)
pub live term_tallies = Tallies(@kept, @term)

pub fn open_day(wanted: Date) { calendar.want(first_school_day_from(wanted, @holidays)) }

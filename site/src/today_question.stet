// The question that a timetable edit asks before it takes off any of today's cover.

# Reviews

## 8 January 2027, at 0858be2

I read the rules and the views, and drove the built page in Chromium with real keys and clicks. I
tried the ticket's cases 2 to 4, overlapping holidays, the 26-week edge, holidays over past days,
today and existing cover, and timetable edits during one. I also tried odd and cut-short CSV files,
damaged and older backups, full storage, two tabs, midnight, two time zones, double clicks, and keys
inside dialogs and date fields. A notice of 168 lessons printed in full. With 150 teachers and 80
weeks of records, no step took much over two seconds. The tallies always added up.

Each case below is on Monday 1 March 2027. "Victor is kept on" means the sample after **F**,
`Callum Fraser until 16 Mar`, and **K** on 11B Science, which leaves his tally at 43.

### Bugs

**1. An extra space inside a name makes a second person, who is offered while she teaches.** Import
this file, which has two spaces in its second `Ann  Lee`. A non-breaking space does the same. Then
tick Ben Cole, and press **F**.

    Teacher,Day,Period,Class,Subject,Room
    Ann Lee,Mon,1,7A,Maths,M1
    Ann  Lee,Mon,2,7B,Maths,M1
    Ben Cole,Mon,1,8A,Art,A1

- *Right:* there's one Ann Lee, or the file is refused. She teaches 7A in period 1, so nobody is
  free for 8A. SPEC.md says that nobody is offered during a lesson they still teach, and the page
  already overlooks capitals, and spaces around a name.
- *Seen:* the preview says "That makes 3 people", with no warning. The page lists two Ann Lees who
  look exactly alike. One is offered as "Free period", and the notice and a slip send Ann Lee to 8A
  in period 1, with "Ready to print". Entering `Ann Lee` as absent then leaves her covering 8A, and
  her 7B lesson isn't listed.
- Classes split too: with `Year 3` and `Year  3`, a trip for `Year 3` leaves one of its lessons
  needing cover. Add a person accepts `Victor  Lund` beside Victor Lund.

**2. Undoing a holiday can leave the page on the wrong day.** In the sample, add a holiday from 1 to
5 March, which opens 8 March. Tick Tom Whitlock, and press Undo twice.

- *Right:* the page is back on 1 March. README.md says that undoing a holiday goes back to the day
  it moved the page off, unless another day has been opened since, and she opened none.
- *Seen:* the holiday is gone, but the page stays on 8 March and says "No lessons need cover", while
  today has 8 open. The heading does give the date, and "in 1 week".

**3. Overlapping holidays promise cover back that doesn't come back.** Victor is kept on. Add 8 to
12 March, and 8 to 15 March. Remove the first.

- *Right:* the first row doesn't promise anything, since the other holiday has all of its days.
- *Seen:* it says "The cover for 12 lessons is set aside… Removing the holiday brings it back."
  Removing it brings back none, and the term stays at 99. The two rows give 12 and 16 lessons, where
  16 are set aside in all. The tallies themselves are right.

### For the owner to decide

README.md names each of these gaps, and I saw each happen.

- **Should removing a holiday bring back cover that has since been called off?** Victor is kept on.
  Add 8 to 12 March, enter `Callum back Tue`, and remove the holiday. Callum is out again that week,
  and Victor goes from 17 to 29. With `Victor until 16 Mar` in place of Back, Victor gets those 12
  lessons in the middle of his own absence, and 8 March says "Ready to print".
- **Should a holiday take cover that was already given out of the tallies, without asking?** After
  **F**, adding 15 to 19 February takes the term from 89 to 62. Only the holiday's row says so.
- **Should a timetable edit ask about today's cover when today is a holiday?** After **F**, make
  1 March a holiday and remove Victor. The question says that with *Today is over* "all its cover
  counts", but none of it does. An edit also takes set-aside cover off for good, so a holiday with
  the wrong dates doesn't always give back what it set aside.
- **Should the first import warn that it erases holidays and term dates?** Those entered while the
  sample is showing go with it. The preview names only "the sample school and its cover".
- **Should the palette tell Renee from Renée?** With both free, `Assign Renée` and Enter gives the
  lesson to Renee.
- **Should an exported timetable say who is a substitute?** Imported into a new school, Victor is a
  teacher, and a later file that leaves him out removes him.

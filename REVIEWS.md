# Reviews

The owner has settled all ten questions below, and the behavior stands. Three of the bugs are still
open: the first review's bug 2, and the second's bugs 3 and 5. The other five are fixed.

## 8 January 2027, at 0858be2

I read the rules and the views, and drove the built page in Chromium with real keys and clicks. I
tried the ticket's cases 2 to 4, overlapping holidays, the 26-week edge, holidays over past days,
today and existing cover, and timetable edits during one. I also tried odd and cut-short CSV files,
damaged and older backups, full storage, two tabs, midnight, two time zones, double clicks, and keys
inside dialogs and date fields. A notice of 168 lessons printed in full. With 150 teachers and 80
weeks of records, no step took much over two seconds. The tallies always added up.

Each case below is on Monday 1 March 2027. "Victor is kept on" means the sample after **F**,
`Callum Fraser until 16 Mar`, and **K** on 11B Science, which leaves his tally at 43.

### Bugs

**1. An extra space inside a name makes a second person, who is offered while she teaches.** Import
this file, which has two spaces in its second `Ann  Lee`. A non-breaking space does the same. Then
tick Ben Cole, and press **F**.

    Teacher,Day,Period,Class,Subject,Room
    Ann Lee,Mon,1,7A,Maths,M1
    Ann  Lee,Mon,2,7B,Maths,M1
    Ben Cole,Mon,1,8A,Art,A1

- *Right:* there's one Ann Lee, or the file is refused. She teaches 7A in period 1, so nobody is
  free for 8A. SPEC.md says that nobody is offered during a lesson they still teach, and the page
  already overlooks capitals, and spaces around a name.
- *Seen:* the preview says "That makes 3 people", with no warning. The page lists two Ann Lees who
  look exactly alike. One is offered as "Free period", and the notice and a slip send Ann Lee to 8A
  in period 1, with "Ready to print". Entering `Ann Lee` as absent then leaves her covering 8A, and
  her 7B lesson isn't listed.
- Classes split too: with `Year 3` and `Year  3`, a trip for `Year 3` leaves one of its lessons
  needing cover. Add a person accepts `Victor  Lund` beside Victor Lund.

**2. Undoing a holiday can leave the page on the wrong day.** In the sample, add a holiday from 1 to
5 March, which opens 8 March. Tick Tom Whitlock, and press Undo twice.

- *Right:* the page is back on 1 March. README.md says that undoing a holiday goes back to the day
  it moved the page off, unless another day has been opened since, and she opened none.
- *Seen:* the holiday is gone, but the page stays on 8 March and says "No lessons need cover", while
  today has 8 open. The heading does give the date, and "in 1 week".

**3. Overlapping holidays promise cover back that doesn't come back.** Victor is kept on. Add 8 to
12 March, and 8 to 15 March. Remove the first.

- *Right:* the first row doesn't promise anything, since the other holiday has all of its days.
- *Seen:* it says "The cover for 12 lessons is set aside… Removing the holiday brings it back."
  Removing it brings back none, and the term stays at 99. The two rows give 12 and 16 lessons, where
  16 are set aside in all. The tallies themselves are right.

### For the owner to decide

README.md names each of these gaps, and I saw each happen.

- **Should removing a holiday bring back cover that has since been called off?** Victor is kept on.
  Add 8 to 12 March, enter `Callum back Tue`, and remove the holiday. Callum is out again that week,
  and Victor goes from 17 to 29. With `Victor until 16 Mar` in place of Back, Victor gets those 12
  lessons in the middle of his own absence, and 8 March says "Ready to print".
- **Should a holiday take cover that was already given out of the tallies, without asking?** After
  **F**, adding 15 to 19 February takes the term from 89 to 62. Only the holiday's row says so.
- **Should a timetable edit ask about today's cover when today is a holiday?** After **F**, make
  1 March a holiday and remove Victor. The question says that with *Today is over* "all its cover
  counts", but none of it does. An edit also takes set-aside cover off for good, so a holiday with
  the wrong dates doesn't always give back what it set aside.
- **Should the first import warn that it erases holidays and term dates?** Those entered while the
  sample is showing go with it. The preview names only "the sample school and its cover".
- **Should the palette tell Renee from Renée?** With both free, `Assign Renée` and Enter gives the
  lesson to Renee.
- **Should an exported timetable say who is a substitute?** Imported into a new school, Victor is a
  teacher, and a later file that leaves him out removes him.

## 8 January 2027, a second look, at 2bf236d

The code is the same as above, so those findings stand. I drove the built page in Chromium, and
looked where that review didn't: slips printed to A4 PDFs, the School and Timetable screens, export
and import again, dialogs left open in a second tab, and the first key after the computer wakes.

I found nothing wrong with printing in dark mode or with a message showing, slips that fit a page, a
notice of 120 lessons on a phone, odd characters in names and work, CSV rows with extra cells, odd
entries in "Who is out?", Caps Lock and the number pad, focus after the palette, the browser's Back
button, or restoring a backup and undoing it.

Each case starts from the sample on Monday 1 March 2027.

### Bugs

**1. A slip that runs past one page prints its lessons on top of each other.** Press **F**, and
**G** then **N**. Put 25 short lines of work under each of Victor's three lessons, and print on A4.

- *Right:* the slip goes on to the next page, and all of it can be read. It's what tells Victor
  where to be, and README.md expects that some slips won't fit on a page.
- *Seen:* on the slip's second page, "Period 6", "10B Science in S2" and that lesson's work are
  printed over most of period 5's work, and neither can be read there. The screen looks right.
- It takes only an ordinary full day: six lessons with 63 words of work each put period 6's heading,
  class and room over period 5's work.
- It can spoil someone else's slip. With 60 lines under Eileen's second lesson, the last of them
  are printed across Idris Bello's name and lesson.

**2. The first key after a night's sleep changes yesterday's sheet, which is then hidden.** Enter
`Callum until Thu`, press **Esc**, and leave the page open. Wake it on Tuesday, and press **F**
before its next check of the clock, which is up to 30 seconds away. I moved the page's clock on by a
day to do this, and the window kept its focus.

- *Right:* the page turns to Tuesday first, as it does for a click, or the key does nothing else.
  Monday is over, and its tallies shouldn't gain cover that nobody gave.
- *Seen:* the page shows Tuesday with "Filled 8 lessons", and "0 of 2 lessons covered". The eight
  are Monday's, and the term goes from 81 to 89. If Monday was filled, **R** takes off one lesson
  that was given, and the term goes to 88. **1** assigns one of Monday's lessons with no message.

**3. Someone who came back at lunch is absent again in a period that the day gains.** Enter `Tom`,
and click his 4, 5 and 6 to untick them. Enter `Fiona 1-3`, so that their rows match. On the School
screen, set 7 periods.

- *Right:* both are out in periods 1 to 3. README.md says that only a tick for the whole day takes
  in a new period, and his is no longer for the whole day.
- *Seen:* the notice has "Fiona Doyle (periods 1, 2, 3)" and "Tom Whitlock (periods 1, 2, 3, 7)".

**4. Remove can panic, or remove the wrong person, after another tab replaces the records.** On the
Timetable screen, click Remove for Amara Okafor, and leave the question open. Start afresh in a
second tab, and then confirm in the first.

- *Right:* nothing changes, and a message says why, as it does for an answer about today's cover.
- *Seen:* an uncaught error, and "Something went wrong."
- With Restore it's silent. In a school of just Cy Dean, I left "Remove Cy Dean" open, and restored
  a backup of Ann Lee and Ben Cole in the other tab. Confirming removed Ann Lee.

**5. The page can export a timetable that it refuses to import.** Change the subject of Amara's
lesson on Monday in period 2 to `PPA`. Export, and import that file.

- *Right:* the file is read back, or the lesson is refused when it's typed, for the reason that
  README.md gives for an import: it could be a lesson or protected time.
- *Seen:* the lesson is saved, and the whole file is refused with "Row 3: “PPA” isn't a lesson".
  A teacher with such a lesson is also offered as "Class away" when its class is on a trip.

### For the owner to decide

I saw each of these happen, and each looks deliberate.

- **Should Back erase a separate absence that an illness has run into?** Tick Callum for a course on
  Friday 5 March, and press **F** there. On Monday, enter `Callum until Thu`, and then
  `Callum back Wed`. Friday's tick and its three covers go too, so nothing lists those lessons. The
  suggestion and the message do name the days. It follows from the settled meaning of a spell.
- **Should undoing an Until open another day?** `Callum until Tue` changes only Tuesday, since he's
  already out on Monday, so Undo opens Tuesday. The next name that's entered is ticked there. No
  message says that the day has changed, and README.md doesn't say that an Undo can do this.
- **Should someone who works only mornings be offered in a period that the day gains?** With a
  lesson in period 1 and "Not in" for the rest, she's offered as "Free period" in the new last one.
  README.md carries "Not in" on only for those who are away all day.
- **Should naming the sample say that it erases real people too?** Add a person, and then name the
  school. The question speaks of "its made-up people", but the one who was added goes as well.

# Morning Cover Sheet

A page for a school office. Tick off absent teachers and classes on trips, and it lists the lessons
left without an adult, ranks who could take each one, and prints a staff room notice and a slip for
everyone who covers. It has no server, and everything is saved in the browser.

It's written in Stet, whose pages are experimental, and has only been tried in Chromium.

    stet run --watch    # serves it locally, and needs Node 22.15 or later
    stet release        # writes the site to site/dist

## Using it

It opens on a sample school. A morning goes like this, and the mouse works too.

1. Press **A**, type a name or a class, and press **Enter** to tick it for the whole day. For part
   of the day, add a period or a range, as in `11A 5` or `11A 5-6`, or click the numbers by any
   name. **Esc** goes back to the lessons.
2. Choose a lesson with **↑** and **↓**. Each offer shows its subject match, walk and term tally.
3. Press **1** to **9** to assign someone and move on, or **F** to fill every open lesson that can be.
   **R** reopens a lesson, **Ctrl+Z** undoes, and **?** lists the keys.
4. Press **G** and then **N** for the notice and slips. Add the work that's set, and print.

An absence or a trip that lasts several days is entered once.

- **Until.** `Callum until Thu` or `11A 5-6 until 12 Mar` enters the same thing on every school day
  from the open day through that one. Write the day as `Thu`, `Thursday`, `12 Mar`, `Mar 12`,
  `12 March` or `2027-03-12`.
- **Back.** `Callum back` unticks his spell from the open day, and `Callum back Thu` from Thursday.
  By mouse, the calendar button on a ticked row has both Until and Back.
- **Keep on.** On a covered lesson, **K** or the button gives its covering person all of that
  teacher's open lessons that they could be offered, to the end of the spell. As with R and F, press
  **Esc** first if the cursor is in a search.
- **Days ahead** (**G** and then **D**) lists each day from today on when anyone is out, and how much
  of it is covered. Click a day, or use **↑**, **↓** and **Enter**, to open its sheet.

**Holidays** and training days go in *Set term dates*, under Term tallies. Give the first and last
day, which may be the same. The page then passes over those days as it does a Saturday.

For your own school, import a CSV file like this one, or enter people on the Timetable screen.

    Teacher,Day,Period,Class,Subject,Room
    Amara Okafor,Mon,1,9A,Maths,M1
    Amara Okafor,Mon,2,,Planning,
    Kofi Asante,Mon,1,7A + 7B,PE,Gym
    Kofi Asante,Fri,6,,Not in,

Then add your substitutes there, and the term dates under Term tallies. The School screen has the
bells, the site plan that walks are estimated from, and backups.

## What's proved

These hold for every timetable. The claims are in `site/src/rules/`. Who is free, and what needs
cover, are defined for them in `facts.stet`, which reads the saved data and calls none of the code.

Three limits apply throughout.

- **The proofs take the stored timetable as right.** Reading it from a file, and telling that two
  spellings are the same person, class or subject, are only tested. Someone who is stored under two
  spellings counts as two people, and so can be offered while they teach.
- **A filed day is only a record.** It's a day that's over, and that no longer fits the timetable.
  Its cover still counts, but it has no offers, notice or slips, and can't be changed.
- **The rules about changes don't cover going back or starting again.** Undo, Redo, Restore, Start
  afresh and an import into the sample can change any cover or holiday, and are only tested.

**Who can cover**

- **A lesson is listed, just once, exactly when some of its children are in and none of its teachers
  is.** A teacher is freed exactly when they're in and all of that lesson's classes are away
  (`day.stet`, `lines.stet`).
- **Nobody is offered during a lesson they still teach, or a planning period.** Nor is anyone who is
  absent, not in, gone from the school or covering another lesson then. Everyone else is offered,
  once, in the order given under Decisions, and can be assigned (`offers.stet`, `book.stet`).
- **An offer has the right name, term tally, count for the day and subject match,** and rightly says
  whether they're freed, a substitute or free (`offers.stet`). Where a walk starts, and how long it
  is, are only tested.

**Changes**

- **No change leaves cover with someone who couldn't be offered it,** or that isn't needed, as when
  a trip is called off or the timetable is edited (`book.stet`). Filed days are the exception.
- **Marking someone absent, for any part of a day, takes off all their cover that day.** Everyone
  else keeps theirs (`changes.stet`, `book.stet`).
- **Every other change to a day keeps the cover that it has no reason to reopen.** Assigning and
  reopening touch just their own lesson. A trip or an untick takes off cover only in its own
  periods, and only if it's no longer needed or its person is no longer free. The work that's set
  stays, and no other day changes (`changes.stet`, `book.stet`).
- **A tick or an untick reaches just its own periods,** for just that person or class. Entering a
  name alone leaves them out for the whole day, whatever was marked. If an entry's periods are all
  marked already, the day doesn't change (`entries.stet`, `book.stet`). Turning what's typed or
  clicked into a name and periods is only tested.
- **Fill the rest replaces nobody, and leaves no lesson open that someone could take.** It changes
  nothing but that day's cover, and counts what it filled (`fill.stet`). Whom it picks is only
  tested.
- **A timetable edit takes off today's cover only if the secretary chooses Reopen.** An edit that
  would take some off waits for her answer, and no other edit does (`book.stet`). That the page asks
  her, with the right number, and passes on her answer is only tested.
- **A timetable edit keeps all the cover from today on that is still needed, and whose person is
  still free.** It never alters a tick, or the cover from before today. It files a past day exactly
  when that no longer fits, and a filed day refuses every change (`book.stet`). After "Today is
  over", today is a past day for that edit. A lesson whose room, subject or classes are edited
  counts as a new one, so it doesn't keep its cover.
- **Changing only a room never loses the work that's set.** From today on it follows each of the
  lesson's teachers, word for word unless two lessons join, and goes to no other lesson. A past or
  filed day keeps its work as it was (`work.stet`, `book.stet`). The count of lessons that lose
  their work in other edits is only tested.
- **Adding a person changes nobody's lessons,** even if it brings back someone who had left
  (`school.stet`).
- **A school that's started by naming the sample has no people and no cover,** and has the sample's
  periods and bell times (`sample.stet`). That the page asks first, and then starts that school,
  is only tested.
- **Erasing the days before a date keeps every day from then on** (`book.stet`).

**Several days**

- **Until and Back leave each day with the ticks, cover and work that doing it by hand would, and
  change no other day.** Until marks those periods on every school day through the last day, and
  leaves alone a day that has them all already. Back unticks the spell from the day that's given,
  and never an earlier day. Both skip filed days (`until_and_back.stet`). Reading the day that's
  typed is only tested.
- **A spell is an unbroken run of school days on which someone is out in the same periods.** The
  "until" on a row or the notice is its last day (`spells.stet`).
- **Keep on gives the covering person every open lesson of that teacher's spell that they could be
  offered.** It replaces nobody, skips filed days and changes nothing else (`keep_on.stet`). That it
  follows the first teacher of a shared lesson, and its counts, are only tested.
- **Days ahead has each school day from today on when anyone is out, once and in order.** Each day
  has the right number of lessons covered, and rightly says whether any are open
  (`coming_days.stet`). That it looks at every person and class, the names that it shows and the
  number open are only tested.

**Holidays**

- **Until never marks anyone out in a holiday, and misses no school day on either side of it that
  isn't filed.** A last day in a holiday or at a weekend takes in every school day before it, and
  none after (`until_and_back.stet`). Back and Keep on change no day in a holiday either. So what
  was entered before the holiday was added isn't kept up to date: if the holiday is removed, it can
  come back for someone who has since returned, or fallen ill.
- **A school day is a weekday that's in no holiday, and the next or previous one is the nearest,**
  if the calendar has one (`school_days.stet`). That the arrows, the open day, Back and the
  "Out on Friday" reminder go to those days is only tested.
- **A holiday is refused exactly when it ends before it begins, or over 26 weeks after**
  (`holidays.stet`).
- **Changing a day, editing the timetable or erasing earlier terms leaves the holidays as they are**
  (`book.stet`). That adding or removing a holiday erases nothing is only tested.
- **The number of lessons that a holiday promises back is just what the tallies would gain,** over
  all terms, if it were removed (`tallies.stet`). That its row shows that number is only tested.

**Tallies and papers**

- **Term tallies count each covered lesson exactly once.** They add up to the number of lessons
  covered in the term, which runs from one start up to the next. Cover that's set aside in a holiday
  isn't counted or listed. Reassigning a lesson moves one count from the old person to the new, and
  changes nobody else's (`tallies.stet`).
- **The two lists under Term tallies have a row for each lesson covered that term, and for each
  person with their tally,** and no others. Only a leaver with no cover is left out (`ledger.stet`).
  The two add up to the same because leavers stay in the records. That's proved of an import
  (`timetable_file.stet`), and only tested of Remove on the Timetable screen.
- **The notice has each lesson that needs cover just once, with the person whose slip it's on.** A
  lesson is shown as not covered exactly when it's on no slip (`printouts.stet`, `lines.stet`). Its
  lists of who is out, and the names of each lesson's own teachers, are only tested.
- **Everyone who covers gets one slip,** with each of their lessons once and no others. Nobody else
  gets one (`printouts.stet`).

The proofs end at the values that the rules return, and say nothing of a call that panics.

## What's checked as it runs

Saved data and backups are refused if a day that isn't filed has cover that isn't needed, or is with
someone who couldn't be offered it. So are those with a holiday that couldn't have been added.

## What's only tested

- All that the page draws and prints, including its wording and the order of lessons and rows. So
  are its keys, Undo, and which day and term it passes to the rules.
- That no word on the notice or a slip is cut off. It's measured in windows from 320 to 1920 wide,
  and with the print styles at three widths of paper.
- That every line of every slip is printed once, in order and with nothing over it, and that no slip
  is split if it fits on a page. `test/printed_slips.mjs` prints work of many lengths to PDF, on
  three sizes of paper, and reads it back. It also checks that slips begin a new page.
- That nothing in "Who is out?" lies over a name or its box, or cuts it off, and that a click on a
  name does what its box does. The lists are measured with 1 to 16 periods, in windows from 390 to
  1920 wide.
- Reading a name, its periods and its day, the suggestions, and the messages about who is no longer
  needed, what has reopened and what was skipped.
- Walks, and whom Fill the rest picks. A separate plain model checks these, and the cover, offers,
  papers and tallies too, over random weeks at schools that start with 2 to 12 people and 1 to 16
  periods. They mix every kind of change to a day with Until, Back, Keep on, timetable edits, new
  terms, holidays, erasing and saving (`weeks.tests`).
- That spacing makes no new name. Random runs of every kind of space go into the files and records
  of random schools, and a few are tried in each form and search (`spellings.tests`,
  `spaces_in_names.tests`).
- Reading and writing CSV, matching the spellings of names, backups, two tabs at once, and that
  what's typed is saved.
- That a key that turns the page to a new day saves nothing. It's tried in each kind of field,
  button and dialog that saves (`new_day.tests`).
- That no open question, form or search reaches somebody else after another tab has changed the
  staff (`other_tab.tests`).
- That the page stops, and saves nothing, while its records can't be read.

## Decisions

The owner has settled these.

- **Being marked absent for even one period reopens all of that person's cover that day,** however
  it's entered. The secretary can give back a lesson that they're still in for, which puts it back
  in their tally. Cover on other days stays.
- **If all that's typed is found in a name, it's read as a name.** So `Year 3` is the class Year 3
  for the whole day, and `Year 3 3` is that class for period 3.
- **A name alone means the whole day,** for a person or a class. It adds the rest of the day to
  whatever is marked, its suggestion says "all day", and one Undo takes it back.
- **An entry whose periods are all marked already says "already out",** and changes nothing, so it
  reopens nothing. Otherwise its periods are added to those that are marked.
- **A timetable edit or an import asks before it takes off any of today's cover,** and says for how
  many lessons. *Reopen* takes it off. *Today is over* files today, so all its cover counts and it
  can't be edited. *Cancel*, or Esc, changes nothing. Later days reopen with either answer, and one
  Undo takes either back. An import into the sample just erases it.
- **Naming the sample asks whether to erase it,** on Enter or on leaving the field. Yes leaves an
  empty school with that name, and the periods and bell times that were showing. Otherwise it stays
  the sample, under its old name.
- **An Undo that changes the cover of just one listed lesson selects it.**
- **When only the room of a teacher's lesson changes, its work follows it,** from today on, though
  its cover reopens. When any other edit loses work from today on, a message says for how many
  lessons.
- **The whole name of someone on the staff who isn't offered assigns nobody.** Enter in the cover
  search says that they aren't free in that period, and others who match can still be clicked.
- **If the saved records can't be read, the page stops.** It shows a warning, offers only to restore
  a backup or start afresh, and saves nothing until one is done.
- **Clicking the box or name of someone who is partly out unticks them.**
- **Periods that were marked by number don't take in a period that the day gains later,** even if
  they filled the day and the name alone then said "already out". A tick for the whole day does.
- **Suggestions and messages may float over the lists** while they're open.
- **A past day fits the timetable while the same lessons need cover, and those who gave it are still
  free.** One that no longer fits is *filed*: its cover still counts, but can't be edited.
- **An import into a school with no staff takes its number of periods from the file.**
- **A spell is a day on which a person or class is out, and the unbroken school days after it on
  which they're out in just the same periods,** however those were entered. If it outlasts the open
  day, their row and the notice say until when. Clicking a box or a period changes only the open day.
- **Until and Back leave each day as doing it by hand would, and change no other day.** Filed days
  are skipped, and a message says so. Until says "already out" only if no day would change. When
  either reopens cover, or someone is no longer needed, the message names the days.
- **A day without a year is the first such day on or after the open day,** and a weekend date ends
  on the Friday before. A day is refused if it can't be read, doesn't exist, is before the open day,
  or is over 26 weeks after it.
- **Keep on replaces nobody, and leaves open only what that person couldn't be offered.** For a
  shared lesson it follows the first teacher named. It's ordinary cover, which counts in its own
  day's term, and lessons that open later aren't given automatically.
- **Each Until, Back or Keep on is one Undo.**
- **A school day is a weekday that's in no holiday.** Holidays may overlap, and don't start a term.
  One is refused if it ends before it begins, or over 26 weeks after. Adding or removing one is one
  Undo. They're saved and go into backups, and older records and the sample have none.
- **A holiday is passed over as a weekend is.** The arrows skip it, and a date in it opens the next
  school day, as does adding one that has the open day. Until doesn't mark or count it, and a last
  day in it ends on the school day before, though the 26 weeks are still calendar weeks. A spell
  runs on across it, and Back on a day in it unticks from the next school day. Days ahead leaves it
  out. The "Out on Friday" reminder looks at the last school day, however long ago.
- **Any run of spaces inside a name, of whatever kind, counts as one space.** That goes for people,
  classes, subjects and rooms, whether they're imported, entered or searched for.
- **A slip that's too long for a page runs on to the next.** One that fits stays whole.
- **When the page is due to turn to a new day, any key turns it.** If that key would have changed
  the records, it does nothing else. Yesterday can still be opened and corrected.
- **A question or a form reaches only the person it names.** If another tab has replaced them,
  confirming changes nothing, and says why.
- **A file is refused if it has a column headed Week with more than one value in it,** since the
  timetable holds one week. Blank cells don't count, and other extra columns are ignored.
- **Cover that was arranged before its day became a holiday is *set aside*,** without a question.
  It's on no sheet and in no tally, even on a past or filed day. Removing the holiday brings back
  its days' ticks, cover and work, so check them then: they may be for someone who has since
  returned or fallen ill, and a timetable edit may have taken some of that cover off for good.
- **A holiday's row promises only as many lessons as removing it would bring back,** and nothing
  when that's none. So cover on a day that two holidays share is on neither row.
- **The behavior behind each of the ten questions in REVIEWS.md stands.** Besides what's said
  elsewhere here:
  - A timetable edit asks about today's cover even when today is a holiday.
  - The first import erases the sample's term dates and holidays, and naming the sample erases
    people who were added to it. Neither warns of that.
  - Back unticks a separate absence that a spell has run into, with its cover.
  - An Undo that changes just one day opens that day, even if it undoes an Until.
  - Someone who has a lesson, and is not in for the rest of that day, is free in a period that the
    day gains.

The brief leaves the rest open.

- Someone whom another tab has renamed counts as replaced. A form whose person is no longer showing
  may simply close.
- A key that turns the page counts until it's let go, so Ctrl and then Z are one key. Other keys
  still do their job, except that **[** and **]** stop at the new day, Space presses no button, and
  Enter picks nothing in the palette.
- Tabs, line breaks and zero-width spaces count as spaces in a name. No space at all is different,
  so `7A` and `7 A` are two classes.
- Back on a Saturday or a Sunday leaves Friday marked, and unticks from the Monday. The 26 weeks are
  counted to the day as it's written. Back takes no periods, since it unticks the whole spell.
- A holiday that's added twice is listed once. If one moved the page off the open day, undoing or
  removing it goes back there, unless another day has been opened since.
- Until, Back and Keep on leave what's set aside in a holiday as it is. A timetable edit treats it
  as it does any other cover, and counts it in its question and messages, since it may come back.
- Until by mouse repeats the periods that are ticked on that row. Like typing, it only ever adds, so
  use Back to shorten a spell.
- A filed day is part of a spell if its ticks match. Back and Keep on pass over it, and say so. Days
  ahead gives only the number of its lessons that were covered, as its sheet does.
- In a message, more than three school days in a row are named by the first and the last. A message
  after Until, Back or Keep on stays for 20 seconds, or until Undo, and scrolls if it's long.
- An Undo that changes several days leaves the open day as it is.
- A name that has "back" or "until" in it can still be given periods, so `Jo Back 3` is Jo Back in
  period 3. `Jo Back back` unticks her.
- An answer about today's cover is refused, with a message, if another tab has changed anything
  since the question, or the date has changed. An import's preview counts what Reopen takes off.
- Redo doesn't select a lesson, and doesn't ask again about today's cover.
- The school that's started by naming the sample has no site plan, term dates or holidays. An import
  into the sample erases its holidays too. Erasing earlier terms keeps every holiday.
- Someone who is not in, or planning, for all of a weekday stays so in any periods that the day
  gains. That doesn't apply to those in an imported file, which gives their whole week.
- A name that's typed in full is the first suggestion, so `Oak` ticks the class Oak, and not Sam
  Oakley. If a person and a class have the very same name, the person is first. Choosing cover or a
  subject by name works the same way. The palette lists someone as "not free" if their name is
  inside an offer's, so that it doesn't assign the other person.
- In "Who is out?", the periods are beside a name where there's room, and otherwise below it.
- When a tick or an untick takes off cover that's no longer needed, a message names each person and
  period. It stays for 20 seconds, or until Undo.
- Free periods are offered last. Otherwise a subject match comes first, then a freed teacher before
  a substitute, then the lower tally, and then the shorter walk.
- A teacher who goes on a trip is ticked as absent. A lesson for several classes frees its teacher
  only when they're all away.
- Teachers with the same classes, subject and room in a period are teaching together. That lesson
  needs cover once, and only if they're all absent.
- A walk starts from the person's lesson or cover in the period before, or else from the staff room.
  In period 1 a teacher starts from the room that they use most. The plan of the walk shrinks, or
  folds away, in a window that's too short for it and six offers.
- Weeks are compared as names are, so `A` and `a` are one week.
- An import refuses a row that has a class beside Planning, PPA, Not in or Off, since it could mean
  either a lesson or protected time.
- Adding the name of someone who has left brings them back with their tally, and an empty week.
- The work that's set, the school's name and a room's floor are saved after a two-second pause in
  the typing, or on leaving the field or the page. Each save is one step for Undo. The sample's name
  is the exception, since changing it asks first.
- If teachers who shared a lesson part, each keeps its work. If two lessons join in one room, both
  lots of work are kept, a line each. Work that was lost comes back if its lesson does.
- A tally includes cover that's been arranged for later in the term.
- Changing a lesson's classes, subject or room reopens its cover from today on.

## Limits

The timetable is one week, from Monday to Friday, with up to 16 periods a day. The site plan holds
128 rooms. A year at a school of 100 teachers took 0.7 MB of the browser's 5 MB, and earlier terms
can be erased. At such a school, Until, Back and Keep on each took under half a second for a four-
week spell, and about a second at most for 26 weeks of 16 periods. With 6 periods, 100 holidays made
them no slower. If two tabs save within a few milliseconds, one change may be lost.

An exported timetable doesn't say who is a substitute, so use a backup to move to another computer.
A backup that has been edited by hand to give two people one name is accepted. Their cover is kept
apart, but they look the same on the page.

Older records and backups may already hold one name under two spacings. They open with the same
cover and tallies, but the two aren't joined: they look alike, and count as two people, classes or
rooms, so one Ann Lee can still be offered while the other teaches. Importing the timetable again
puts all the lessons under one spelling, the single-spaced one if there is one. The other teacher is
then removed, and keeps her own tally. Saving one lesson respells it in the same way. Ticks on
the other class don't move, and a substitute who is there twice has to be removed by hand.

A spelling's capitals can't be corrected. Retyping `10A` as `10a` changes nothing, even by an
import. The palette ignores accents, so it can't tell Renee from Renée, though the cover search can.

## Stet's parts

It uses the look, data_table, undo, uploads, icons, and the dialog, toasts, tabs, menus, tooltips,
shortcuts and combobox widgets. These were left out:

- **data_table, for a person's week and the site plan.** They're grids of buttons, with no records to
  sort or search. The plan does use its rules for the arrow keys.
- **data_table's cards, for the notice on a phone.** They take five lines a lesson, and begin in
  windows where the table still fits. The notice restyles its rows instead.
- **The menus' popover, for Until and Back by mouse.** It would lie over other names, so the form
  opens inside the row.
- **The shortcuts' palette.** It finds no name that's typed with two spaces, so the palette here is
  a dialog with a combobox in it.
- **sortable and zoomable, for the site plan.** Rooms go on squares and not in an order, and the plan
  fits an office monitor whole.
- **panes, for the three columns,** which have to rearrange themselves on a tablet and a phone.

# Morning Cover Sheet

This is a page for a school office. The secretary ticks off absent teachers and classes on trips,
and it lists the lessons that are left without an adult. It ranks who could take each one, and
prints a staff room notice and a slip for everyone who covers. It has no server, and everything is
saved in the browser.

## A first morning

The page is written in Stet, whose pages are experimental, and has only been tried in Chromium. Run
the first of these commands, and open the address that it prints.

    stet run --watch    # serves it locally, and needs Node 22.15 or later
    stet release        # writes the site to site/dist

It opens on a sample school, whose lessons differ by weekday. This example replaces the sample with
a smaller school, so that it goes the same way on any day. Save it as `timetable.csv`.

    Teacher,Day,Period,Class,Subject,Room
    Ann Lee,Mon,1,7A,Maths,M1
    Ann Lee,Mon,2,7B,Maths,M1
    Ben Cole,Mon,1,8A,Art,A1
    Ben Cole,Mon,2,,Planning,
    Cy Dean,Mon,1,9A + 9B,PE,Gym
    Cy Dean,Fri,2,,Not in,

1. Click *Sample: use your own*, choose the file, and click *Use this timetable*.
2. Unless the heading shows a Monday, press **]** until it does.
3. Press **A**, type `Ann` and press **Enter**. Type `8A`, and press **Enter** and then **Esc**. Ann
   is now absent and 8A is on a trip, and the page lists 7A Maths and 7B Maths.
4. Only Ben is offered for 7A Maths, since his class is away and Cy is teaching. Press **1**.
5. Only Cy is offered for 7B Maths, since Ben has planning time then. Press **1** again. The page
   says "2 of 2 lessons covered. Ready to print."
6. Press **G** and then **N** for the notice and slips. Add the work that's set, and print.

Ben and Cy each get a slip, and have a term tally of 1. The notice has these two lessons.

| When     | Lesson   | Room | For     | Cover    |
|----------|----------|------|---------|----------|
| Period 1 | 7A Maths | M1   | Ann Lee | Ben Cole |
| Period 2 | 7B Maths | M1   | Ann Lee | Cy Dean  |

On a busier morning, **↑** and **↓** choose a lesson, **1** to **9** assign someone, **R** reopens a
lesson and **F** fills the rest. Press **Esc** first if the cursor is in a search. **Ctrl+Z**
undoes, **?** lists the keys, and the mouse works too.

For your own school, choose *Start afresh* on the School screen. Then import your timetable or enter
people on the Timetable screen, and add your substitutes there. Term dates are under Term tallies.
The School screen also has the bells, the site plan and backups.

## What's proved, and what's only tested

The claims are in `site/src/rules/`, and hold for every timetable. `facts.stet` defines for them who
is free and what needs cover, and calls none of the code that they judge. `stet prove --thorough`
proves them, and `stet test --thorough --scripts` runs the tests, which need Node and Chromium.

These rules must always hold, and are proved.

- **A lesson is listed, just once, exactly when some of its children are in and none of its teachers
  is.** A teacher is freed exactly when they're in and all of that lesson's classes are away.
- **Nobody is offered during a lesson they still teach, or a planning period.** Nor is anyone who is
  absent, not in, gone from the school or covering another lesson then. Everyone else is offered
  once, and can be assigned.
- **No change leaves cover that isn't needed, or with someone who couldn't be offered it.**
- **Marking someone absent, even for one period, reopens all of their cover that day,** and nobody
  else's.
- **Every other change to a day keeps the cover that it has no reason to reopen.** Assigning and
  reopening touch just their own lesson. A trip or an untick takes off cover only in its own
  periods, and only if it's no longer needed or its person is no longer free. The work that's set
  stays, and no other day changes.
- **Term tallies count each covered lesson exactly once,** however often it was reassigned.
- **The notice and the slips agree.** The notice has each listed lesson once, with the person whose
  slip it's on, or else as not covered. Just those who cover get a slip, with each of their lessons
  once.

The proofs have four limits.

- They take the stored timetable as right. Reading it from a file, and telling that two spellings
  are one name, are only tested.
- They don't say that the cover on a [filed day](#editing-the-timetable) still fits.
- They don't cover Undo, Redo, Restore, Start afresh or an import into the sample, which can change
  any cover or holiday.
- They end at the values that the rules return, and say nothing of a call that panics.

Of the rules further down, these parts are proved too.

- **Ticks.** A tick or an untick reaches just its own name and periods, and one that's entered again
  changes nothing. Turning what's typed or clicked into a name, periods and a day is only tested.
- **Offers.** Their order is proved, and so are each one's name, tally, count for the day, subject
  match and reason for being free. Fill the rest's rule and its count are proved. Walks, and whom
  Fill the rest picks, are only tested.
- **Several days.** It's proved where a spell ends, and what Until, Back and Keep on do to each day.
  Days ahead has the right days and numbers covered, and rightly says whether any lessons are open.
  That it looks at every person and class, its names and its numbers open are only tested. So are
  Keep on's counts, and which teacher of a shared lesson it follows.
- **Holidays.** It's proved which are refused, which days are school days, and how many lessons a
  holiday promises back. Until, Back and Keep on change no day in one, and no change to a day or the
  timetable alters one. That adding or removing a holiday erases nothing is only tested.
- **Terms.** The two lists under Term tallies have the right rows, and erasing earlier terms keeps
  every later day and every holiday. An import keeps leavers in the records, so that the lists add
  up to the same. That Remove keeps them is only tested.
- **The timetable.** It's proved when an edit waits for an answer, what cover it keeps, which days
  it files, and that work follows a change of room. Adding a person is proved to change nobody's
  lessons, and naming the sample to leave no people or cover. That the page asks first, and the
  numbers that it gives, are only tested.

Everything else is only tested. That includes all that the page draws, says and prints, its keys,
which day and term it passes to the rules, and saving, backups and a second tab. `weeks.tests`
compares random weeks with a separate plain model. Layouts are measured in windows from 320 to 1920
wide, or from 390 for "Who is out?". `test/printed_slips.mjs` prints the slips to PDF and reads them
back, and `first_morning.tests` runs the example above.

## The rules

### Names

- Capitals don't tell names apart, and any run of spaces counts as one, including tabs, line breaks
  and zero-width spaces. That goes for people, classes, subjects and rooms, wherever they're
  imported, entered or searched for. `7A` and `7 A` are still two classes.
- In a search for someone to tick, for cover or for a subject, a name that's typed in full comes
  first, so `Oak` ticks the class Oak and not Sam Oakley. A person comes before a class of the very
  same name.
- The whole name of someone who isn't offered assigns nobody. The cover search says that they aren't
  free, though other matches can still be clicked. The palette lists them as "not free" if their
  name is inside an offer's.

### Who is out

- A name alone means the whole day, whatever was marked, and its suggestion says "all day". `11A 5`
  or `11A 5-6` adds just those periods. An entry whose periods are all marked says "already out",
  and changes nothing.
- If all that's typed is found in a name, it's read as a name. So `Year 3` is that class for the
  whole day, and `Year 3 3` is for period 3. Likewise, `Jo Back 3` ticks Jo Back, and `Jo Back back`
  unticks her.
- Clicking a box, a name or a period changes only the open day. The box or name of someone who is
  partly out unticks them.
- A tick for the whole day takes in any period that the day gains later. Periods that were marked by
  number don't, even if they filled the day. [Limits](#limits) has a bug in this.
- A teacher who goes on a trip is ticked as absent. Teachers with the same classes, subject and room
  in a period share one lesson.
- Someone who ended the last school day absent has a reminder, such as "Out on Friday", however long
  ago that was.
- When a change reopens cover, a message counts the lessons. When cover is no longer needed, a
  message names each person and period. That one, and any after Until, Back or Keep on, stays for 20
  seconds or until Undo, and scrolls if it's long.
- Suggestions and messages may float over the lists, but nothing else lies over a name or cuts it
  off. The periods go below a name if there's no room beside it.

### Choosing cover

- Free periods are offered last. Otherwise a subject match comes first, then a freed teacher before
  a substitute, then the lower tally, and then the shorter walk.
- A walk starts from the person's lesson or cover in the period before, or else from the staff room.
  In period 1, a teacher starts from the room that they use most. The plan of the walk shrinks, or
  folds away, to leave room for six offers.
- Someone who is absent for part of the day can be given back a lesson that they're still in for.
- Fill the rest replaces nobody, changes nothing but that day's cover, and leaves no lesson open
  that someone could take.

### Several days

A *spell* is an unbroken run of school days on which a person or class is out in just the same
periods, however those were entered. If it outlasts the open day, their row and the notice say until
when.

- **Until.** `Callum until Thu` or `11A 5-6 until 12 Mar` marks each school day from the open day
  through that one. It only adds, leaves alone a day that has those periods already, and says
  "already out" only if no day would change.
- **Back.** `Callum back` unticks his spell from the open day, and `Callum back Thu` from Thursday.
  It takes no periods, and changes no earlier day. A separate absence that the spell has run into
  goes too, with its cover.
- The day can be written as `Thu`, `Thursday`, `12 Mar`, `Mar 12`, `12 March` or `2027-03-12`.
  Without a year, it's the first such day on or after the open day. It's refused if it can't be
  read, doesn't exist, is before the open day, or is over 26 calendar weeks after it. If it isn't a
  school day, the school day before is the last day out.
- Both leave each day that they reach as doing it by hand would, and change no other day. The
  calendar button on a ticked row has them too, and its Until repeats the periods ticked on that
  row.
- **Keep on.** On a covered lesson, **K** or the button gives its covering person each of that
  teacher's open lessons that they could be offered, to the end of the spell. For a shared lesson,
  it follows the first teacher named. It replaces nobody, changes nothing else, and doesn't give
  lessons that open later.
- All three skip a filed day and say so, though it's part of a spell if its ticks match. Their
  messages name the days, and a run of more than three by its ends.
- **Days ahead** lists, in order, each school day from today on when anyone is out, and how much of
  it is covered. A filed day has only the number covered. Choosing a day opens its sheet.

### Holidays

- A *school day* is a weekday that's in no holiday. The page passes over a holiday as it does a
  weekend, so the arrows skip it, and a date in it opens the next school day.
- Holidays and training days are added in *Set term dates*, by their first and last day. One is
  refused if it ends before it begins, or over 26 weeks after. They may overlap, one that's added
  twice is listed once, and they don't start a term.
- Adding one that has the open day opens the next school day. Undoing or removing it goes back,
  unless another day has been opened since, by hand or by an Undo (see [Limits](#limits)).
- Cover that was arranged before its day became a holiday is *set aside*, without a question. It's
  then on no sheet and in no tally, even if the day is past or filed. The holiday's row says how
  many lessons removing it would bring back, if any, so a day that two holidays share is on neither.
- Removing a holiday brings back its days' ticks, cover and work, so check them then. Until, Back
  and Keep on don't update them, so they may be for someone who has since returned or fallen ill.
- A timetable edit treats set-aside cover as it does any other. It counts it, asks about it if it's
  today's, and may take it off for good.

### Terms and papers

- A term runs from its first day up to the next term's. Cover counts in its own day's term, even if
  that day is still to come.
- Term tallies lists each lesson covered that term, and each person but a leaver with no cover.
- Erasing earlier terms keeps every day from the start of today's term, and every holiday.
- No word on the notice or a slip is cut off. The slips begin on a new page. One that fits on a page
  stays whole, and a longer one runs on to the next.

### Editing the timetable

- An edit or an import never alters a tick, or the cover or work from before today. From today on,
  it keeps the cover that's still needed and whose person is still free. A lesson whose classes,
  subject or room are changed counts as a new one, so its cover reopens.
- A past day is *filed* once it no longer fits, which is when different lessons would need cover, or
  someone who gave it wouldn't be free. Its cover still counts, but it has no offers, notice or
  slips, and can't be changed.
- An edit asks before it takes off any of today's cover, and says for how many lessons. *Reopen*
  takes it off, *Today is over* files today, and *Cancel* or **Esc** changes nothing. Later days
  reopen with either answer. The answer is refused, with a message, if the records or the date have
  changed since the question.
- When only a lesson's room changes, its work follows each of its teachers from today on, and goes
  to no other lesson. If two lessons join, both lots are kept, a line each. When any other edit
  loses work, a message says for how many lessons, and the work comes back if its lesson does.
- Adding a person changes nobody's lessons. The name of someone who has left brings them back with
  their tally, and an empty week.
- Someone who is not in, or planning, for all of a weekday stays so in any period that the day
  gains, unless an imported file gives their week. Anyone else is free in it, even if they have just
  one lesson and are not in for the rest of that day.

### Imports and the sample

- An import's preview counts the cover that *Reopen* would take off. A teacher who isn't in the file
  is removed, but a substitute stays. A school with no staff takes the file's number of periods.
- An import refuses a row that has a class beside Planning, PPA, Not in or Off, since it could mean
  a lesson or protected time. The lesson form doesn't refuse these (see [Limits](#limits)).
- The timetable holds one week, so a file is refused if it has a Week column with two values. `A`
  and `a` are one value, blank cells don't count, and other extra columns are ignored.
- An import into the sample erases all of it, without asking about today's cover.
- Naming the sample asks whether to erase it, on Enter or on leaving the field. Yes leaves an empty
  school with that name, and just the periods and bell times that were showing. Otherwise it stays
  the sample, under its old name.
- When the sample is erased in either way, so are any people, term dates and holidays that were
  added to it, with no warning.

### Saving and Undo

- Each change is saved at once. The work that's set, a real school's name and a room's floor are
  saved after a two-second pause in the typing, or on leaving the field or the page.
- Undo goes back 50 changes. A reload forgets them, and so does a change in another tab. Each save
  is one change, and so is each Until, Back, Keep on, holiday or timetable edit.
- An Undo that changes just one day's sheet opens that day, even if it undoes an Until. One that
  changes several days, or the timetable, doesn't. An Undo that changes the cover of just one listed
  lesson selects it. Redo selects no lesson, and doesn't ask again about today's cover.
- Saved records and backups are checked each time that they're read. They're refused if a day that
  isn't filed has cover that breaks the rules, or if a holiday couldn't have been added. Those from
  before there were holidays open with none.
- If the saved records can't be read, the page stops. It offers only to restore a backup or start
  afresh, and saves nothing until one is done.
- A question or a form reaches only the person it names. If another tab has replaced or renamed
  them, it changes nothing, and either says why or closes.

### A new day

- A page that's left open turns to the new day by itself, or at the first click or key. Yesterday
  can still be opened and corrected.
- A key that turns the page saves nothing until it's let go, so Ctrl and then Z are one key. Any
  other job that it has is still done, except that **[** and **]** stop at the new day, Space
  presses no button, and Enter picks nothing in the palette. A form that would have saved stays
  open. Enter on an answer about today's cover closes that question, with no message.

## Limits

These three bugs are known, and aren't fixed.

- Undoing a holiday leaves the later day open, if a change to that day was undone first.
- Someone who was ticked for the whole day, and then unticked for some periods, is absent in a
  period that the day gains.
- A lesson can be given the subject PPA by hand, and its exported timetable is then refused.

The timetable is one week, from Monday to Friday, with up to 16 periods a day. The site plan holds
128 rooms. A year at a school of 100 teachers took 0.7 MB of the browser's 5 MB. There, Until, Back
and Keep on each took under half a second for four weeks, and about a second at most for 26 weeks of
16 periods. If two tabs save within a few milliseconds, one change may be lost.

An exported timetable doesn't say who is a substitute, so they're teachers in a new school that
imports it. Use a backup to move to another computer. A backup that has been edited to give two
people one name is accepted, and their cover is kept apart, but they look alike.

Older records may hold one name under two spacings. The two look alike but aren't joined, so one Ann
Lee can be offered while the other teaches. Importing the timetable again puts all the lessons under
one spelling, the single-spaced one if there is one, and removes the other teacher, who keeps her
own tally. Saving one lesson respells it in the same way. Ticks on the other class don't move, and a
substitute who is there twice has to be removed by hand.

The capitals of a class, subject or room can't be corrected, so retyping `10A` as `10a` changes
nothing, even by an import. The palette ignores accents, so it can't tell Renee from Renée, though
the cover search can.

## The code

In `site/src`, `rules/` has the rules and their claims, and the screens have folders beside it.
`office.stet` has the state that the screens share, and `calendar.stet` turns the page to a new day.
Every change is saved through `saving.stet`, usually by `day_edits.stet` or `timetable_edits.stet`.
A form that saves is a `SavingForm`, from `asking.stet`. The page tests' helpers are in
`pages.tests`.

Of Stet's parts, it uses the look, data_table, undo, uploads, icons, and the dialog, toasts, tabs,
menus, tooltips, shortcuts and combobox widgets. It leaves these out.

- A person's week and the site plan don't use **data_table**, since they're grids of buttons with no
  records to sort or search. The plan does use its rules for the arrow keys.
- The notice on a phone doesn't use **data_table's cards**, which take five lines a lesson, and
  begin in windows where the table still fits.
- Until and Back by mouse don't use **the menus' popover**, which would lie over other names.
- **The shortcuts' palette** finds no name that's typed with two spaces, so the palette here is a
  dialog with a combobox in it.
- The site plan doesn't use **sortable** or **zoomable**, since rooms go on squares and not in an
  order, and the plan fits an office monitor whole.
- The three columns don't use **panes**, since they have to rearrange on a tablet and a phone.

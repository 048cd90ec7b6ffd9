# Booked but Empty

Members of a coworking space say that the meeting rooms are never free, yet many look empty. This
page lays bookings over what the rooms' sensors counted, and finds the abandoned repeat reservations
that turned other members away. It starts with six made-up weeks, and can open a file of your own
records. It has no server, and nothing is uploaded or stored.

It's written in Stet, whose pages are experimental, and it has been tried only in Chromium. To see
it, run `stet run --watch` and go to http://127.0.0.1:8080.

## Finding an abandoned series

A *series* is a repeat reservation. In this file, Bo's series Chess has the Attic on three Mondays,
and nobody ever comes. Cy and Di each look for a room while it stands empty. Save it as chess.csv.

```csv
kind,date,from,to,room,people,who,series
room,,,,Attic,4,,
booking,2027-03-01,10:00,11:00,Attic,2,Bo,Chess
count,2027-03-01,8:00,18:00,Attic,0,,
search,2027-03-01,10:00,10:30,,3,Cy,
booking,2027-03-08,10:00,11:00,Attic,2,Bo,Chess
count,2027-03-08,8:00,18:00,Attic,0,,
search,2027-03-08,10:20,10:50,,2,Di,
booking,2027-03-15,10:00,11:00,Attic,2,Bo,Chess
booking,2027-03-15,14:00,15:00,Attic,3,Ana,
count,2027-03-15,14:00,15:00,Attic,3,,
```

1. Press **Open records**, and choose the file. The headline says "Rooms stood empty for 75% of the
   time they were booked, while 2 searches for a room found nothing."
2. Follow the link under the headline to the table of series, where Chess says "Never came". Above
   it you'll read "1 abandoned series held rooms empty for 3.0 h and turned away 2 searches."
3. Look at the slider, which releases a room that nobody has come to after a *wait* of 15 minutes.
   Beside it the page says "1 of 2 failed searches rescued". That's Di, since Cy asked too soon.
4. Press Cy's search, at the foot of the timeline. It says "Empty at 10:00, but held for Chess".
5. Turn on **Cancel it** in Chess's row. The page now says "2 of 2 failed searches rescued".

## What else you can do

- **Drag across the heat map** to filter the other charts, or use its headings or the arrow keys,
  with Shift to extend. The map never moves during a drag, at any width or scroll position. Click a
  room, a group size or a series to filter by that too.
- **Move the slider** to weigh the searches that a wait rescues against the late groups that lose
  their booking. "By room" shows which rooms the rescues were given.
- **Pick a day** to see it minute by minute. Point at a room's day, or Tab to it and use the arrow
  keys, to read its times.
- **Press Save records** to write the records in use as a file.
- **Print it,** upright and with the browser's own settings, or use it in high contrast. The charts
  keep their colors in both. On paper the wait, its results and the filters go above the charts. A
  table with several pages prints only the one that's showing, and a very long name on the timeline
  is cut short.

## What can mislead

The page knows only what the sensors counted, so ask a series' host before you cancel it.

**A series in use can look abandoned** if:

- its room's sensor stopped partway through the day, or reported 0 while broken. Either looks like
  an empty room.
- the group comes early and leaves within 10 minutes of its start, which looks like an
  [overrun](#overruns-and-early-arrivals). One that's there from 9:58 to 10:10 can lose its 10:00
  booking.
- the group comes in its last 10 minutes and stays on, which looks like an early arrival.
- it meets before 8:00 and has left by then, though its booking runs on.
- it's daily, and the building was empty for three days, as over a holiday.
- a slip in its name, such as a second space or a comma without quotes, has split it in two.

**An abandoned series can say "In use"** if:

- anybody was counted for a minute of one of its last three meetings, other than in an overrun or an
  early arrival. A sensor can't tell who is there, so that includes a group that took the room over.
- a sensor reports only by the quarter of an hour, or leaves a minute's gap between its counts. That
  hides overruns and early arrivals.
- it's still used on another weekday, or another team's series has the same name.

**Searches can mislead too.**

- Serving them in order doesn't always give the most rescues. A shorter wait or a canceled series
  can even rescue fewer, when an earlier, long search takes the room from two short ones.
- A member who tried twice can be rescued twice.
- "Everyone who looked for a room found one" ignores searches that were left out of the file.
- A search of a few minutes is too narrow to read on the timeline.

## The file

It's a CSV file in UTF-8, as a spreadsheet saves it, with the header that the example has.

| Kind | It's | It needs |
|-|-|-|
| room | a meeting room | room, people (its seats) |
| booking | a reservation | date, from, to, room, people, who, and perhaps series |
| count | what a sensor saw | date, from, to, room, people |
| search | a failed search | date, from, to, people, who |

Rows come in any order, and may stop short. Blank rows, spaces around a value, cells that a kind
doesn't need and cells after the eighth are ignored. The header, kinds and names have to match
exactly, capitals included, and a name with a comma goes in quotes. Dates are like 2027-03-01. Times
run from 0:00 to 24:00, and may end in ":00" for the seconds. People run from 1 to 999, and a count
of 0 means empty.

**A file is refused** if it isn't UTF-8. It's refused with its first bad line, and why, for a wrong
header, an unknown kind, a missing or impossible value, an end that isn't after its start, a room
that's listed twice or never, a quote that isn't closed, or a line break in any cell, even an
ignored one. A line break is often a stray quote's doing and may hide a room's row, so a file that
has one is never refused for an unlisted room. A line's number counts blank lines. A refused file
changes nothing but the message.

**The rows are then tidied** by these steps, in order. Every row is either used or listed as left
out, never both, and a cut row counts among the used.

1. Weekend rows are left out, and so are those wholly outside 8:00–18:00, and a search that's partly
   outside. Such a booking or count is cut to those hours, and judged by what remains.
2. The rows of [unknown dates and rooms](#unknown-dates-and-rooms) are left out.
3. A booking is left out if it overlaps a kept one, higher in the file, in the same room.
4. Where counts overlap, the highest is believed.

The file is then refused if nothing remains, or over 12 rooms do, or the dates stretch over more
than 13 calendar weeks. There's no limit on its rows. A full quarter of 40,000 opens in under a
second, and a filter or the slider then takes under 0.1 s. With a count for every minute, which is
476,000 rows, it takes a few seconds to open.

**Opening a file** clears the filters, the canceled series and the chosen day and search, and leaves
the slider. "Make up other weeks" does the same when it leaves a file.

**Saving** writes the used rows as they were cut, and none that was left out. So opening them again
gives the same figures, with nothing cut or left out. It puts a ' before a name that a spreadsheet
would run as a formula, and opening takes that off. The made-up weeks are saved as starting on
2027-01-04.

## The rules

### Time

**Each open minute of each room is in exactly one class.**

| Class | The minute is |
|-|-|
| No-show | booked, and nobody has come yet, even if they come later |
| Proper use | booked, and between the first arrival and the last departure, counting any break |
| Early departure | booked, and after the last departure |
| Unbooked use | not booked, with someone in the room, or else part of an overrun or an early arrival |
| Vacant | not booked, with nobody in the room |

### Unknown dates and rooms

**A room that reported nothing on a day never makes a meeting missed, or rescues a search, on that
day.** Any count in the opening hours is a report, even one of 0.

- A date with no count in any room is unknown, and so is a room with none on any date. Either is
  left out with its rows, and has no open minutes.
- A room with no count on one date is unknown that day. Its bookings that day are left out, and it
  has no open minutes, so it's neither vacant nor free. The timeline and a search's explanation say
  "No count" for it, even if it's too small for that search.
- If a series booked both an unknown room and a known one on a day, its meeting goes by the known
  one.

### Overruns and early arrivals

**Overruns and early arrivals alone never make a meeting count as attended, and their minutes are
never given to a search.** Only a booking of 30 minutes or more, after any cutting, can have either.
It doesn't matter how many people there are, or whether they had booked.

- A booking starts with an **overrun** if the room is in use in the minute before it, stays in use
  for its first 1 to 10 minutes, and is then empty for at least a minute. One at 8:00 never does.
- A booking ends with an **early arrival** if, apart from any overrun, the room is in use for just
  its last 1 to 10 minutes, and is still in use in the minute after it. One that ends at 18:00 never
  does.
- The minutes of both are unbooked use, so the headline doesn't count them as booked. They belong to
  the size that was counted, and to no series.
- In every other way, the booking is judged as if the room had been empty for those minutes. It's a
  no-show until somebody comes, and a missed meeting if nobody does. Anyone else who is there claims
  it.
- Releasing or canceling it frees the same other minutes, so the same searches are rescued and
  blamed on its series, unless one wants a minute of the overrun or early arrival. That search can't
  have the room and isn't blamed on the series, and the room may then go to a later one.

### Releasing and rescuing

**A failed search is rescued only if one large enough room was free for its whole length, and no
freed minute is given out twice.**

- A booking is released when the wait is over and nobody has come. The wait always runs from the
  booking's start. A room that's left early isn't released.
- A group that comes after the wait is late, and loses its booking. The time that it really used is
  never handed out, so the replay has some hindsight.
- A search wants its room at once. Searches are served by start time, and then in the file's order.
  Each gets the smallest room that will do, since rooms go by seats, and then in the file's order.
- A search that a vacant room would have served didn't fail for want of a room. It's counted as
  failed, but is never rescued, takes no room and is blamed on nobody. The page says how many a file
  has, and the made-up weeks have none.

### Series

- Bookings with the same series name are one series, even if one was moved to another day or room.
  Its bookings on one day are one meeting.
- Its row gives the host, size, room and time of its latest booking. Of two that start together, the
  one lower in the file is the latest.
- A series is **abandoned** if nobody came to its last three meetings. "Missed the last N" counts
  the meetings since the last that anybody came to. A series of one or two meetings that nobody came
  to says "Not used yet". It isn't abandoned, and can't be canceled.
- Canceling a series frees the bookings that nobody came to, with or without a wait.
- A series **turned away** the searches that canceling it alone would have rescued. A search that
  several series blocked only together is blamed on none of them. So canceling several together can
  rescue more searches than they turned away one by one.

### Filters

- Filters pick which results are counted, and never change the replay.
- A search belongs to the hour that it starts in, to its own group size, to each series that turned
  it away, and to every room that's large enough, even one that's unknown that day.
- Time belongs to the size that was booked for, or else the size that was counted. A late group
  belongs to the hour that its booking starts in.
- A chosen room counts only the rescues that were given that room, and only its own late groups.
  Beside the slider, the page adds how many more of its searches were rescued in other rooms, if
  any. The timeline and the explanation still show each search's own outcome, in whichever room.
- Choosing a size lists the series that booked for that size, and those that turned it away.
  Choosing a room lists only the series that meet there, in any of their bookings.
- The link under the headline counts the searches that the abandoned series turned away. With a
  series chosen, abandoned or not, it names that series, and counts its searches under the other
  filters.
- Until a day is chosen, the timeline shows the one on which the most of the picked searches failed.
- Where the timeline scrolls sideways, it goes to the day's earliest failed search that the filters
  pick, or else to the earliest time that they pick, or else to 8:00. It does so when the page
  opens, and when the day or the filters change. The slider, canceling a series and choosing a
  search leave it where it was put.

## What's proved

These are proved for any rooms, records, wait and canceled series. "Nobody came" means that nobody
was counted, in a room that has a count that day. The claims are in the files that are named, in
site/src.

- **Tidying** uses each row or leaves it out, just as its first three steps say, and changes a row
  only by cutting it. Tidying again changes nothing (`file/tidying.stet`).
- **A day** has just the rooms that have a count among the rows that it's made from, booked and
  occupied for just those rows' minutes (`file/opening.stet`). No minute is booked twice, and the
  highest count is believed (`rules/diary.stet`).
- **Each minute** is given the one class whose definition it meets, and a room with someone in it is
  never called empty (`rules/usage.stet`). Under any filter, each class's total is the number of
  such minutes, and with none the five add up to every open minute (`report/totals.stet`).
- **A cell of the heat map** has just the empty time and the searches that brushing it selects
  (`report/heat.stet`). The timeline's suggested day has something that the filters pick, if any
  has. The time to scroll to is that day's earliest picked search, or else its earliest picked time
  (`report/ledger.stet`).
- **Overruns and early arrivals** are just the minutes that the rules give (`rules/spillover.stet`).
  They alone never make a meeting attended (`rules/attendance.stet`). Their minutes are unbooked use
  and never free, and all other minutes, releases and late groups are as if the room had been empty
  (`rules/spillover_proofs.stet`).
- **A minute is free** just when the room isn't in use and no booking still holds it, so nobody is
  walked in on. A group that's on time keeps its whole booking, unless it's taken for an overrun
  (`rules/release.stet`). The late groups are just those that the rule gives
  (`report/scenario.stet`).
- **A rescued search** has one large enough room that's free throughout, and no minute is given out
  twice. A search that had no vacant room gets the smallest room that's still to be had, if there is
  one, and no other search is rescued (`rules/rescue.stet`). Each is listed once
  (`report/searches.stet`), and the rooms' rescues add up to the total
  (`report/room_share_proofs.stet`).
- **The reason** that's found for each room in an explanation is true (`report/verdict.stet`).
- **A series is blamed** just when canceling it alone, with the slider at Never, would have rescued
  the search. It's never blamed unless it had booked a large enough room for some of that time, and
  nobody came to that booking (`rules/blame.stet`).
- **A series is abandoned** just when it missed its last three meetings (`rules/series.stet`). It
  says "In use" just when it isn't, and somebody came to a meeting (`views/series_table.stet`).
- **The table of series** gives each its own meetings, empty time and searches turned away. "All
  series" has every one that turned away a picked search, unless a room that it never booked is
  chosen. The total counts a shared search once (`report/standings.stet`).

The compiler also checks that the page makes no request and uses no storage. The page checks as it
runs that its days and rooms are in order, with no date twice and only the building's rooms, which
the proofs rely on.

## What's only tested

The proofs stop at the plain functions, and assume that looking up a room on a day gives that room's
records. For the rest, tests compare the page with answers worked out by hand, or by a separate,
minute-by-minute model (`model.tests`). They alone check:

- that the code always reaches an answer, without a panic.
- the made-up weeks, and reading, refusing and saving a file, with its limits, its list of cut rows
  and its reasons for leaving rows out.
- that each row goes to its own day and room, keeps its series, name and people, and stays a
  separate booking. For a file, all that's proved rests on that.
- the order of equal rooms and of searches, and a series' details.
- which searches and late groups a filter picks, where one group size ends and the next begins,
  which day is shown, and which of several true reasons an explanation gives.
- which other series the table lists, which of them "Abandoned" shows, and its words other than "In
  use".
- which filter, room and wait each chart is given, the rounding and wording, and all that's drawn.
  Where printed sheets break was only looked at.

## Working on it

    stet prove --thorough
    stet test --thorough --scripts    # needs python3 and Chromium
    stet release                      # writes the site to site/dist

| In site/src | What it holds |
|-|-|
| `rules/` | The records, the five classes, overruns, attendance, releasing, rescuing and blame |
| `report/` | Filters and sums over those, as plain functions |
| `file/` | Reading, tidying and saving a file of records |
| `sample/` | The made-up weeks, from a seed |
| `source.stet` | What differs between made-up weeks and a file |
| `state.stet`, `figures.stet` | What the person has chosen, and the figures that follow |
| `views/` | The charts, each beside its styles and its tests |

- Add a new chart or control to `figures.tests`, which moves several at once and reads back every
  chart.
- Words above the heat map have to reserve their height, as the headline does.
  `views/brushable.tests` drags across the map in several windows to see that it stays still.
- `report/ledger.tests` and the tests in `file/` generate untidy records, awkward names and stray
  quotes. `app.tests` opens a full quarter, and `readme.tests` follows the example above.
- `paper.tests` sees that nothing is covered or too wide on paper. test/colors.py sees that every
  mark keeps its color there and in high contrast, and that words can be read.

The page uses Stet's look, data table, tooltips, list keys, file button and icons. Stet has no part
for charts, so those are drawn here. Three parts that might have fitted were left out.
extra/gestures pans and zooms, where the brush selects cells. widgets/range_slider has two thumbs,
where the slider needs one. widgets/tabs switches between panels, where "Abandoned" and "All series"
filter one table. The brush has its own keys, since widgets/list_keys moves along just one axis.

# Booked but Empty

Members of a coworking space say that the meeting rooms are never free, yet many look empty. This
page lays bookings over what the rooms' sensors counted, and finds the abandoned repeat reservations
that turned other members away. It starts with six made-up weeks, and can open a file of your own
records. It has no server, and nothing is uploaded or stored.

It's written in Stet, whose pages are experimental. It has been tried only in Chromium.

    stet run --watch                  # serves it at http://127.0.0.1:8080
    stet prove --thorough
    stet test --thorough --scripts
    stet release                      # writes the site to site/dist

## Using it

- **Drag across the heat map** to filter the other charts, or use its headings or the arrow keys,
  with Shift to extend. Click a room, a group size or a series to filter by that too.
  The map never moves under the pointer during a drag, at any width or scroll position.
- **Move the slider** to release rooms that nobody has come to. It shows how many failed searches
  that would have rescued, and how many late groups would have lost their booking.
  "By room" shows which rooms the rescues were given.
- **Cancel an abandoned series** to see what that gives back, with or without the slider.
- **Pick a day** to see it minute by minute, and **a failed search** to see what stood in its way in
  each room. Point at a room's day, or Tab to it and use the arrow keys, to read its times.
- **Open records** reads a file of your own, and **Save records** writes the records in use as one.
- **Print it,** upright and with the browser's own settings, or use it in high contrast. The charts
  keep their colors in both. On paper the wait, its results and the filters go above the charts. A
  table that has several pages prints the one that's showing, and a name that's far too long for its
  booking on the timeline is still cut short.

## What can still mislead

The page knows only what the sensors counted, so ask a series' host before you cancel it.

**A series in use can look abandoned** if:

- its room's sensor stopped partway through the day, or reported 0 while broken.
- the group comes early and leaves within 10 minutes of its start, or comes in its last 10 minutes
  and stays on.
- it meets before 8:00 and has left by then, though its booking runs on.
- it's daily, and the building was empty for three days, as over a holiday.
- a slip in its name, such as a second space or a comma without quotes, has split it in two.

**An abandoned series can say "In use"** if:

- anybody was counted for a minute of one of its last three meetings, other than in an overrun or an
  early arrival. That includes a group that took the room over.
- a sensor reports only by the quarter of an hour, or leaves a minute's gap between its counts. That
  hides overruns and early arrivals.
- it's still used on another weekday, or another team's series has the same name.

**Searches can mislead too.**

- One that wants a minute of an overrun or an early arrival isn't blamed on that booking's series.
- A member who tried twice can be rescued twice.
- Canceling a series can rescue fewer, when a long search takes the room from two short ones.
- "Everyone who looked for a room found one" ignores searches that were left out of the file.
- A search of a few minutes is too narrow to read on the timeline.

## The file

It's a CSV file in UTF-8, as a spreadsheet saves it, with this header.

    kind,date,from,to,room,people,who,series
    room,,,,Attic,4,,
    booking,2027-03-01,10:00,11:00,Attic,3,Ana,Book club
    count,2027-03-01,10:05,10:40,Attic,3,,
    search,2027-03-01,10:20,10:50,,2,"Bo, Jr.",

| Kind | It's | It needs |
|-|-|-|
| room | a meeting room | room, people (its seats) |
| booking | a reservation | date, from, to, room, people, who, and perhaps series |
| count | what a sensor saw | date, from, to, room, people |
| search | a failed search | date, from, to, people, who |

Rows come in any order. Blank rows, spaces around a value and cells that a kind doesn't need are
ignored. Dates are like 2027-03-01, and times run from 0:00 to 24:00. People run from 1 to 999, and a
count of 0 means empty.

**A file is refused,** with its first bad line and why, for a wrong header, an unknown kind, a missing
or impossible value, an end that isn't after its start, a room that's listed twice or never, or a line
break in any cell, which is often a stray quote's doing. A refused file changes nothing but the message.

**Untidy records** go through these steps, in order. Every row is either used or listed as left out,
never both.

1. Weekend rows are left out, and so are those wholly outside 8:00–18:00, and a search that's partly
   outside. Such a booking or count is cut to those hours, and judged by what remains.
2. A date with no remaining count in any room, not even of 0, is unknown. So is a room with none on
   any date. It's left out with its rows, and has no open minutes. A room with none on one date is
   unknown that day, and its bookings that day are left out.
3. A booking is left out if it overlaps a kept one, higher in the file, in the same room.
4. Where counts overlap, the highest is believed.

The file is then refused if nothing remains, or over 12 rooms do, or the dates stretch over more than
13 calendar weeks.

**Once it's open:**

- Rooms go by seats, then file order, which also settles which of two equal rooms a search gets.
  Searches are served by start time, then file order.
- Bookings with the same series name are one series. Its row gives the host, size, room and time of
  its latest booking.
- The filters, the canceled series and the chosen day and search are cleared, and the slider stays.
  "Make up other weeks" does the same when it leaves a file.
- Saving and then opening gives the same figures, with no row cut or left out. The made-up weeks are
  saved as starting on 2027-01-04.

The ticket leaves these open, so they're the page's own choices.

- Kinds, the header and names have to match exactly, capitals included. A time may end in ":00" for
  its seconds, as some spreadsheets write it. A row may stop short, and cells after the eighth are
  ignored. A file is also refused if it isn't UTF-8, or a quote isn't closed.
- A line break is refused even in a cell that's otherwise ignored. Since it may hide a room's row, it's
  named ahead of a room that's never listed.
- A line's number counts blank lines. A cut row counts among the used.
- Of a series' bookings that start together, the one lower in the file is the latest.
- Saving writes the used rows as they were cut, and none that was left out. It puts a ' before a name
  that a spreadsheet would run as a formula, and opening takes that off.

A file has no limit on its rows. In Chromium, a full quarter of 39,532 rows opens in under a second,
and a brush or the slider takes under 0.1 s. With a different count for nearly every minute, which is
472,000 rows, it opens in about 6 s, and a brush takes up to 0.6 s.

## The rules

**Each open minute of each room is in exactly one class.**

| Class | The minute is |
|-|-|
| No-show | booked, and nobody has come yet |
| Proper use | booked, and between the first arrival and the last departure |
| Early departure | booked, and after the last departure |
| Unbooked use | not booked, with someone in the room, or else part of an overrun or an early arrival |
| Vacant | not booked, with nobody in the room |

**A failed search is rescued only if one large enough room was free for its whole length, and no
freed minute is given out twice.**

**A room that reported nothing on a day never makes a meeting missed, or rescues a search, on that
day.** It has no open minutes that day, and is neither vacant nor free for any search. The timeline
and a search's explanation say "No count" for it, even if it's too small for that search. A search
still belongs to every room that's large enough. The rule has a limit: a sensor that stops partway
through a day, or reports 0 while broken, still looks like an empty room.

**Overruns and early arrivals alone never make a meeting count as attended, and their minutes are
never given to a search.** Only a booking of 30 minutes or more can have either. It doesn't matter
how many people there are, or whether they had booked.

- A booking starts with an **overrun** if the room is in use in the minute before it, stays in use
  for its first 1 to 10 minutes, and is then empty for at least a minute. One at 8:00 never does. The
  rule has a limit: a group that came early, and left within 10 minutes of its start, looks the same.
- A booking ends with an **early arrival** if, apart from any overrun, the room is in use for just
  its last 1 to 10 minutes, and is still in use in the minute after it. One that ends at 18:00 never
  does. The rule has a limit: a group that comes that late, and stays on, looks the same.
- The minutes of both are unbooked use. They belong to the size that was counted, and to no series.
  So the headline doesn't count them as booked time.
- In every other way, the booking is judged as if the room had been empty for those minutes. It's a
  no-show until somebody comes, and a missed meeting if nobody does. A booking that was cut to the
  opening hours goes by the length that remains.
- The slider's wait still runs from the booking's start, and a group that comes after it is late.
- Releasing or canceling the booking frees the same minutes as it would without them, apart from
  their own. So it rescues the same searches, and its series is blamed for the same ones, unless a
  search wants one of those minutes. That search can't have the room, which may then go to a later one.

The brief leaves the rest open, so these are the page's own choices.

- The minutes before a late arrival are a no-show, and a break within a meeting is proper use. A
  sensor can't tell who is in a room, so anyone who is there claims its booking, except in an overrun
  or an early arrival.
- A booking is released when the slider's wait is over and nobody has come. A room that's left early
  isn't released. A late group loses its booking, but the time that it really used is never handed
  out, so the replay has some hindsight.
- A search wants its room at once. Searches are served in order, and each gets the smallest room that
  will do. That isn't always the most rescues possible. A shorter wait can lose a search its room to
  an earlier one, and so rescue fewer.
- A search that a vacant room would have served didn't fail for want of a room. It's counted as
  failed, but is never rescued, takes no room in the replay and is blamed on nobody. The page says how
  many a file has, and the made-up records have none.
- A series is abandoned if nobody came to its last three meetings. Canceling it frees the bookings
  that nobody came to. It *turned away* the searches that canceling it alone would have rescued.
  All of that goes by its bookings, even one that was moved to another day or room, and its bookings
  on one day are one meeting. "Missed the last N" counts the meetings missed since the last that
  anybody came to. If it booked both an unknown room and a known one on a day, that meeting goes by
  the known one. A series of one or two meetings that nobody came to says "Not used yet". It isn't
  abandoned, and can't be canceled.
- A search that several series blocked only together is blamed on none of them. So canceling several
  series together can rescue more searches than they turned away one by one.
- Filters pick which results are counted, and never change the replay. A search belongs to the hour
  that it starts in, to its own group size, to every room large enough for it, and to each series
  that turned it away. Time belongs to the size that was booked for, or else the size that was
  counted. A late group belongs to the hour that its booking starts in.
- A chosen room counts only the rescues that were given that room, and only its own late groups.
  Beside the slider, the page adds how many more of its searches were rescued in other rooms, if any.
  The timeline and the explanation still show each search's own outcome, in whichever room.
- Choosing a size lists the series that booked for that size, and those that turned it away. Choosing
  a room lists only the series that meet there, in any of their bookings.
- The link under the headline counts the searches that the abandoned series turned away. With a series
  chosen, abandoned or not, it names that series, and counts its searches under the other filters.
- Where the timeline scrolls sideways, it goes to the start of the day's earliest failed search that
  the filters pick, or else to the earliest time that they pick that day, or else to 8:00. It does so
  when the page opens, and when the day or the filters change. The slider, canceling a series and
  choosing a search leave it where it was put.

## What's proved, and what's only tested

These are proved for any rooms, any records, any wait and any canceled series. That the code always
reaches an answer, without a panic, is only tested. "Empty" and "nobody came" mean that nobody was
counted, in a room that has a count that day.

**The file**

- Each row that's read is either used or left out, and never both. It's used just when the first three
  steps of tidying keep it, and is changed only by cutting it to the opening hours
  (`file/tidying.stet`). Which reason is given, and which rows are listed as cut, are only tested.
- The rows that are used have nothing left to cut or leave out, so tidying them again changes nothing
  (`file/tidying.stet`). That they're written and read back the same is only tested.
- A day has just the rooms that have a count among the rows that it's made from
  (`file/opening.stet`). The open minutes, meetings and rescues below are those of its rooms alone.
  An explanation says "No count" of just the other rooms (`report/verdict.stet`).
- A room's day is booked, or occupied, for just the minutes of the rows that it's made from
  (`file/opening.stet`). The rest of turning rows into days is only tested: that each row goes to its
  own day and room, and keeps its series, its name and its number of people, and that bookings stay
  separate. For a file, all the rules below rest on that.
- Where counts overlap, the highest is believed (`rules/diary.stet`).
- The compiler checks that the page makes no request and uses no storage (`package.stet`).

**Time**

- No minute of a room is booked twice (`rules/diary.stet`).
- Each minute meets the definition of exactly one class, which is the one that it's given, and a room
  with someone in it is never called empty. The stretches that a day is divided into have no gap or
  overlap, and each holds only minutes of its class (`rules/usage.stet`).
- Under any filter, each class's total is the number of room-minutes that are in that class and
  match the filter. With no filter, the five add up to every open minute of each day's known rooms
  (`report/totals.stet`). Where one group size ends and the next begins is only tested.
- A brush holds just the hours between its corners, and two are the same just when their hours are
  (`report/brush.stet`). A cell of the heat map has just the empty time and the searches that
  brushing it selects (`report/heat.stet`).
- The day that's suggested for the timeline has something that the filters pick, if any day has. The
  time to scroll to is the start of that day's earliest picked search, or else of its earliest picked
  time (`report/ledger.stet`). That it's the day with the most failed searches is only tested.

**Overruns and early arrivals**

- The minutes that are taken for either are just those that the rules give, and they alone never make
  a meeting count as attended. A booking is always attended if somebody comes to the empty room during
  it, or is there after its first ten minutes, unless that's in its last ten and the room stays in use
  past its end. One of under 30 minutes is attended if anybody is there (`rules/diary.stet`).
- Their minutes are unbooked use, and are never free. Every other minute has the same class, and is
  free or not, as if the room had been empty during them. So too for whether a booking was attended,
  when it's released and whether its group was late (`rules/spillover.stet`).
- Their minutes go to the size that was counted, and to no series (`report/slices.stet`,
  `report/totals.stet`).
- That records with neither, and with no unknown room, keep the figures that they had before these
  rules is only tested.

**Releasing and rescuing**

- A minute is free just when the room isn't in use and no booking still holds it. So nobody is walked
  in on (`rules/release.stet`). The spans to hatch on the timeline are just the booked minutes that
  are free (`report/layout.stet`).
- A group that's there as its booking starts keeps all of it, unless it's taken for an overrun. It's
  safe from that if the room was empty in the minute before the start, or stays in use for the
  booking's first 11 minutes (`rules/release.stet`). A group that comes at 9:58 for 10:00, and leaves
  at 10:10, can lose its booking.
- A rescued search has one room, with enough seats, that's free for every minute of it. No minute of a
  room goes to two searches. A search that had a vacant room is never rescued, and nor is any search
  if nothing is released or canceled. Any other search still fails only if every room that suits it
  went to an earlier one. Of the rooms that would do, it gets the first in the list, which is the
  smallest (`rules/rescue.stet`).
- The list that the page counts from has each failed search once (`report/searches.stet`). Each gets
  what its own day's replay gave it, so the rule for rescues holds across all the weeks
  (`report/scenario.stet`).
- A room's rescues are just the searches that were given that room (`report/scenario.stet`). Under
  any other filters, the rooms' rescues add up to those with no room chosen
  (`report/rescues.stet`).
- The late groups are just those that came after the wait and not during it, whatever is canceled
  (`report/scenario.stet`).
- The reason that's found for each room in an explanation is true. A member who "asked first" was
  given that room for some of the same time (`report/verdict.stet`). Which of several true reasons
  is shown is only tested.

**Blame**

- A series turned a search away just when canceling it alone, with the slider at Never, would have
  rescued that search. It's never blamed unless it had booked a large enough room for some of that
  time, and nobody came to that booking (`rules/blame.stet`, `report/searches.stet`).
- A series' meetings are the days on which it booked any room, and it's called abandoned just when
  the last three were missed (`rules/series.stet`). It says "In use" just when it isn't abandoned and
  somebody came to a meeting (`views/series_table.stet`). Whether it otherwise says "Not used yet",
  "Never came" or "Missed the last N", and that number, are only tested.
- Each row of the table of series has that series' own meetings, empty time and number of searches
  turned away. "All series" has every series that turned away one of the picked searches, unless a
  room that it never booked is chosen. The total counts a shared search once
  (`report/standings.stet`). Which other series it has, and that "Abandoned" shows the abandoned ones
  among them, are only tested.

**Checked as it runs.** The days are in the order of the calendar, with no date twice, and have only
the building's rooms (`rules/building.stet`). The rooms go from the smallest to the largest
(`rules/rooms.stet`). The proofs of rescues rely on those.

**Only tested.** The proofs stop at the plain functions. They don't cover which searches and late
groups a filter picks, which filter, room and policy each chart is given, which day is shown, the
made-up records, the rounding and wording, or anything that's drawn. Nor do they cover reading,
refusing or saving a file, its limits, the order of its equal rooms and its searches, or its series'
details. They also assume that looking up a room on a day gives that room's records. For those, tests
compare the page with answers worked out by hand, or by a separate, minute-by-minute model
(`model.tests`).

- `figures.tests` moves the slider, cancels series and sets several filters together, and then reads
  back every chart, for the made-up weeks and for a file. Add a new chart or control there.
- `views/brushable.tests` drags across the heat map in several windows, at many scroll positions, to
  see that it stays still. Words above the map have to reserve their height, as the headline does.
- `report/ledger.tests` generates untidy records, and tries them under random filters and policies.
- `file/opening.tests` and `file/saving.tests` generate untidy files and awkward names, compare what's
  opened with the model, and save and open it again.
- `file/reading.tests` scatters quotes over such files, to see that no line is lost.
- `overruns.tests`, `early_arrivals.tests` and `silent_sensors.tests` have those rules' cases. The
  first also finds the abandoned series when meetings run over.
- `paper.tests` sees that nothing is covered or too wide on paper. test/colors.py, a Python script that
  drives Chromium, sees that every mark keeps its color there and in high contrast, and that words can
  be read. Where the sheets break was only looked at.
- `state.tests` opens, refuses and saves files on the page, and `app.tests` has the full quarter.

## The code

It's all in site/src.

| | |
|-|-|
| `rules/` | The records, the five classes, overruns, early arrivals, releasing, rescuing and blame |
| `report/` | Filters and sums over those, as plain functions |
| `file/` | Reads, tidies and saves a file of records |
| `sample/` | Makes up the weeks from a seed |
| `state.stet`, `figures.stet` | What the person has chosen, and the figures that follow |
| `views/` | The charts, each beside its styles and its tests |

The page uses Stet's look, data table, tooltips, list keys, file button and icons. Stet has no part
for charts, so those are drawn here. Three parts that might have fitted were left out. extra/gestures
pans and zooms, where the brush selects cells. widgets/range_slider has two thumbs, where the slider
needs one. widgets/tabs switches between panels, where "Abandoned" and "All series" filter one table.
The brush has its own keys, since widgets/list_keys moves along just one axis.

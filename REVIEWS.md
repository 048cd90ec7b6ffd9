# Reviews

## 2027-01-09, of 6dbed4e

**No bug was found.** These were tried on the built page, in Chromium.

- 200 generated, untidy files, with overruns, ties and awkward names, half of them saved and opened
  again. Under 1,200 mixes of filter, wait and canceled series, the totals, rescues, late groups,
  series and timeline matched a new minute-by-minute model. So did 649 reasons in explanations.
- Stray quotes, other line ends and encodings, a file cut short or doubled, the years 0 and 9999, and
  a file that's edited and opened again. 25 sets of made-up weeks kept their figures when saved.
- About 600 drags on the heat map, 300 to 1,500 pixels wide, at random scroll positions and filters.
  The map never moved. Also the arrow keys, the table's pages, and the timeline at a phone's width.
- Full quarters. 479,000 rows open in 3.3 s. With 600 series and 500 failed searches a day, opening
  takes 8 s and canceling a series 1.3 s.

### For the owner to decide

Each of these follows the rules as they're written, but could mislead a manager. Each was seen on the
page, with a wait of 15 minutes. The likeliest to do harm come first.

1. **A dead sensor makes a series look abandoned, with no warning.** Chess books the Attic at
   10:00–11:00 on four Mondays. The Attic has a count only on the first, and the Hall has one on all
   four. Chess says "Missed the last 3", is blamed for a search, and is offered for canceling.
   Likewise, if a day's counts stop at 12:00, its 14:00–17:00 booking is 3.0 h of no-show. Should a
   room with no count that day be unknown, or at least be pointed out?
2. **The next group coming early hides an abandoned series.** On three Mondays nobody comes to Chess
   at 10:00–11:00, and Ana's 11:00 group is counted from 10:58. Chess says "In use", is blamed for
   none of the three searches at 10:20–10:50, and can't be canceled. It also counts as 3 late groups.
   This is the overrun's mirror image. One person's single minute in any of a series' last three
   meetings makes it "In use" too. Should use that only runs into the next booking count as coming?
3. **A short meeting that starts early is "Never came".** This is the overrun's stated limit. Standup
   books 10:00–10:30 on three Mondays, and is counted at 9:58–10:10 in a room that was empty and
   unbooked before. It's offered for canceling. Should an overrun need more than a minute of use
   before it?
4. **A series that meets before 8:00 is "Never came".** Breakfast books 7:00–8:30 on three Mondays,
   and is counted at 7:00–8:00 each time. The counts are left out, and it's offered for canceling.
5. **Two teams' series with one name hide each other.** Bo never comes to "Team sync" in the Attic,
   and Al always comes to "Team sync" in the Hall, on the same four days. There's one row, which says
   Bo, Attic and "In use". Should the host tell them apart?
6. **Two stray quotes swallow the rows between them.** This file, with ditto marks typed by hand, says
   "4 rows used (0 cut), 0 left out", though it has six. Lines 5 and 6 become a series' name, so
   9:00–11:00 is a no-show. It's valid CSV, and a spreadsheet wouldn't save it this way. Should a name
   with a line break be refused, or pointed out?

   ```
   kind,date,from,to,room,people,who,series
   room,,,,Attic,4,,
   booking,2027-03-01,9:00,10:00,Attic,3,Ana,Club
   booking,2027-03-01,10:00,11:00,Attic,3,Ana,"
   count,2027-03-01,9:00,13:00,Attic,3,,
   booking,2027-03-01,12:00,13:00,Attic,3,Ana,"
   count,2027-03-01,8:00,9:00,Attic,0,,
   ```
7. **A search that starts during an overrun is blamed on nobody.** Nobody comes to Chess at
   10:00–11:00, and the meeting before runs until 10:04. A search for 10:03–10:30 isn't held against
   Chess. The overrun ticket says that blame is the same as without the overrun, and README.md gives
   this exception.
8. **"Everyone who looked for a room found one" can be untrue.** The timeline says so on a day whose
   only failed search, at 17:30–18:30, was left out for running past closing.

## 2027-01-09, a second review, of 6d5b55f

**One small bug was found, in a label.** These were tried on the built page, in Chromium, and were
chosen because the first review left them out.

- About 8,100 random clicks and changes of file. At 406 points the charts matched those of a fresh
  page that was given the same choices. Also a second file, or other weeks, while one is opening.
- Touch, two fingers, a drag that's called off or ends off the map, Tab, Back and reloading. In 120
  drags with a file open, long names and text of up to 24 pixels, the heat map never moved.
- Each order of the table of series, three time zones and locales, dark mode, high contrast and
  printing. 2,994 blocks of the timeline were within a pixel of their times.
- 72,000 names made of quotes, formula signs and invisible characters were saved and opened again
  unchanged.
- A quarter of round-the-clock counts for every minute, which is 1.6 million rows, opens in 5 s. One
  with 15,600 series opens in 1.3 s.

### The bug

**A series that nobody has ever come to says "In use", if it has fewer than three meetings.** Open
this file, and press "All series".

```
kind,date,from,to,room,people,who,series
room,,,,Attic,4,,
booking,2027-03-01,10:00,11:00,Attic,2,Bo,Chess
count,2027-03-01,8:00,18:00,Attic,0,,
search,2027-03-01,10:20,10:50,,2,Cy,
booking,2027-03-08,10:00,11:00,Attic,2,Bo,Chess
count,2027-03-08,8:00,18:00,Attic,0,,
search,2027-03-08,10:20,10:50,,2,Cy,
```

- **The right answer:** Chess isn't abandoned yet, but it mustn't be called "In use", since nobody was
  ever counted in its room. No rule in README.md calls for that label, and the overrun ticket names
  it as a fault that "a series that nobody comes to says 'In use'".
- **What the page did:** Chess says "In use", beside two marks that both say "nobody came". Its
  figures, 2.0 h empty and 2 turned away, are right. In a file of two weeks, every weekly series will
  say "In use", whether or not anybody came.

### For the owner to decide

These follow the written rules, or aren't covered by any. Each was seen on the page, with a wait of
15 minutes. The numbers go on from the first review's, and the likeliest to do harm come first.

9. **Three quiet days make a daily series abandoned.** Standup is attended from Monday to Wednesday.
   The building is then empty for three weekdays, as over a holiday, and the sensor reports 0.
   Standup says "Missed the last 3", and is offered for canceling. Should a day when the whole
   building was empty count as a miss?
10. **A series' abandoned weekday is hidden by its other one.** For four weeks, Chess never comes on
    Monday and always comes on Thursday. It turned away 4 searches, but says "In use" and can't be
    canceled. Its row names only Thursday. Should each weekday be judged by itself?
11. **A coarse sensor hides an overrun.** The meeting before is counted until 10:15, as a sensor that
    reports by the quarter of an hour would have it, and nobody comes to Chess at 10:00–11:00 on three
    Mondays. Chess says "In use", and no search is rescued. It's the same if counts are written with
    their last minute as the end, as 9:55–9:59 and 10:00–10:04. Should the page warn of such files?
12. **A group that takes over an unused booking is credited to it.** On three Mondays, Chess books
    10:00–12:00 and never comes. Al's booking of 11:00–12:00 in that room, lower in the file, is left
    out for overlapping, but his group is counted. Chess says "In use", and is 3 late groups. A
    building that already releases rooms could have many such rows.
13. **A member who tries twice is rescued twice.** Two rooms are released at 10:15. Cy's search for
    10:20–10:50 is in the file twice, and he's given both rooms. A third search, by someone else at
    10:25, gets none. Should one member's overlapping searches count once?
14. **Canceling a series can rescue fewer, and the page doesn't say so.** On three Mondays nobody
    comes to Chess at 10:00–11:00, and searches want 10:00–11:00, 10:15–10:35 and 10:40–11:00. 6 of 9
    are rescued, and 3 of 9 once Chess is canceled. The footnote warns only of a shorter wait.
15. **A slip in one row splits a series unnoticed.** Book club misses three meetings, and comes to a
    fourth that's typed with two spaces in its name. Two rows then look alike, and one says "Never
    came" and is offered for canceling. Likewise, a row that ends `Bo, Jr.,Chess` without quotes
    loses its ninth cell, and makes a series called "Jr.". Should such rows be pointed out?
16. **The charts are lost on paper and in high contrast.** Both drop the heat map's shading, the bars
    and the timeline's five classes. When printed, the slider's bar also covers a row of the table.
17. **A very short search is hard to read.** On the timeline, a 5-minute search for 12 people shows
    as "1", and a 1-minute search is under a pixel wide.

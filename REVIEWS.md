# Reviews

## 2027-01-09, of 6dbed4e

**No bug was found.** These were tried on the built page, in Chromium.

- 200 generated, untidy files, with overruns, ties and awkward names, half of them saved and opened
  again. Under 1,200 mixes of filter, wait and canceled series, the totals, rescues, late groups,
  series and timeline matched a new minute-by-minute model. So did 649 reasons in explanations.
- Stray quotes, other line ends and encodings, a file cut short or doubled, the years 0 and 9999, and
  a file that's edited and opened again. 25 sets of made-up weeks kept their figures when saved.
- About 600 drags on the heat map, 300 to 1,500 pixels wide, at random scroll positions and filters.
  The map never moved. Also the arrow keys, the table's pages, and the timeline at a phone's width.
- Full quarters. 479,000 rows open in 3.3 s. With 600 series and 500 failed searches a day, opening
  takes 8 s and canceling a series 1.3 s.

### For the owner to decide

Each of these follows the rules as they're written, but could mislead a manager. Each was seen on the
page, with a wait of 15 minutes. The likeliest to do harm come first.

1. **A dead sensor makes a series look abandoned, with no warning.** Chess books the Attic at
   10:00–11:00 on four Mondays. The Attic has a count only on the first, and the Hall has one on all
   four. Chess says "Missed the last 3", is blamed for a search, and is offered for canceling.
   Likewise, if a day's counts stop at 12:00, its 14:00–17:00 booking is 3.0 h of no-show. Should a
   room with no count that day be unknown, or at least be pointed out?
2. **The next group coming early hides an abandoned series.** On three Mondays nobody comes to Chess
   at 10:00–11:00, and Ana's 11:00 group is counted from 10:58. Chess says "In use", is blamed for
   none of the three searches at 10:20–10:50, and can't be canceled. It also counts as 3 late groups.
   This is the overrun's mirror image. One person's single minute in any of a series' last three
   meetings makes it "In use" too. Should use that only runs into the next booking count as coming?
3. **A short meeting that starts early is "Never came".** This is the overrun's stated limit. Standup
   books 10:00–10:30 on three Mondays, and is counted at 9:58–10:10 in a room that was empty and
   unbooked before. It's offered for canceling. Should an overrun need more than a minute of use
   before it?
4. **A series that meets before 8:00 is "Never came".** Breakfast books 7:00–8:30 on three Mondays,
   and is counted at 7:00–8:00 each time. The counts are left out, and it's offered for canceling.
5. **Two teams' series with one name hide each other.** Bo never comes to "Team sync" in the Attic,
   and Al always comes to "Team sync" in the Hall, on the same four days. There's one row, which says
   Bo, Attic and "In use". Should the host tell them apart?
6. **Two stray quotes swallow the rows between them.** This file, with ditto marks typed by hand, says
   "4 rows used (0 cut), 0 left out", though it has six. Lines 5 and 6 become a series' name, so
   9:00–11:00 is a no-show. It's valid CSV, and a spreadsheet wouldn't save it this way. Should a name
   with a line break be refused, or pointed out?

   ```
   kind,date,from,to,room,people,who,series
   room,,,,Attic,4,,
   booking,2027-03-01,9:00,10:00,Attic,3,Ana,Club
   booking,2027-03-01,10:00,11:00,Attic,3,Ana,"
   count,2027-03-01,9:00,13:00,Attic,3,,
   booking,2027-03-01,12:00,13:00,Attic,3,Ana,"
   count,2027-03-01,8:00,9:00,Attic,0,,
   ```
7. **A search that starts during an overrun is blamed on nobody.** Nobody comes to Chess at
   10:00–11:00, and the meeting before runs until 10:04. A search for 10:03–10:30 isn't held against
   Chess. The overrun ticket says that blame is the same as without the overrun, and README.md gives
   this exception.
8. **"Everyone who looked for a room found one" can be untrue.** The timeline says so on a day whose
   only failed search, at 17:30–18:30, was left out for running past closing.

# Booked but Empty

Members of a coworking space say that the meeting rooms are never free, yet many look empty. This
page lays six made-up weeks of bookings over what the rooms' sensors counted, and finds the abandoned
repeat reservations that turned other members away. It has no server, and saves nothing.

It's written in Stet, whose pages are experimental. It has been tried only in Chromium.

    stet run --watch                  # serves it at http://127.0.0.1:8080
    stet prove --thorough
    stet test --thorough --scripts
    stet release                      # writes the site to site/dist

## Using it

- **Drag across the heat map** to filter the other charts, or use its headings or the arrow keys,
  with Shift to extend. Click a room, a group size or a series to filter by that too.
- **Move the slider** to release rooms that nobody has come to. It shows how many failed searches
  that would have rescued, and how many late groups would have lost their booking.
- **Cancel an abandoned series** to see what that gives back, with or without the slider.
- **Pick a day** to see it minute by minute, and **a failed search** to see what stood in its way in
  each room.

## The rules

**Each open minute of each room is in exactly one class.**

| Class | The minute is |
|-|-|
| No-show | booked, and nobody has come yet |
| Proper use | booked, and between the first arrival and the last departure |
| Early departure | booked, and after the last departure |
| Unbooked use | not booked, with someone in the room |
| Vacant | not booked, with nobody in the room |

**A failed search is rescued only if one large enough room was free for its whole length, and no
freed minute is given out twice.**

The brief leaves the rest open, so these are the page's own choices.

- The minutes before a late arrival are a no-show, and a break within a meeting is proper use. A
  sensor can't tell who is in a room, so anyone who is there claims its booking.
- A booking is released when the slider's wait is over and nobody has come. A room that's left early
  isn't released. A late group loses its booking, but the time that it really used is never handed
  out, so the replay has some hindsight.
- A search wants its room at once. Searches are served in order, and each gets the smallest room that
  will do. That isn't always the most rescues possible, and a shorter wait can lose a search its room
  to an earlier one.
- A search that a vacant room would have served didn't fail for want of a room. It's counted as
  failed, but is never rescued, takes no room in the replay and is blamed on nobody. The made-up
  records have none.
- A series is abandoned if nobody came to its last three meetings. Canceling it frees the bookings
  that nobody came to. It *turned away* the searches that canceling it alone would have rescued.
- Filters pick which results are counted, and never change the replay. A search belongs to the hour
  that it starts in, to its own group size, to every room large enough for it, and to each series
  that turned it away. Time belongs to the size that was booked for, or else the size that was counted.

## What's proved, and what's only tested

These are proved for any records and any policy.

- No minute of a room is booked twice (`rules/diary.stet`).
- Each minute meets the definition of exactly one class, which is the one that it's given, and a room
  with someone in it is never called empty. The stretches that a day is divided into have no gap or
  overlap, and each holds only minutes of its class (`rules/usage.stet`).
- A minute is free just when the room isn't in use and no booking still holds it. So nobody is walked
  in on, and a group that's there as its booking starts keeps all of it (`rules/release.stet`).
- A rescued search has one room, with enough seats, that's free for every minute of it. No minute of a
  room goes to two searches. A search still fails only if it had a vacant room, or every room that
  suits it went to an earlier search (`rules/rescue.stet`).
- Given a series' meetings, it's called abandoned just when the last three were missed
  (`rules/series.stet`). Finding those meetings is only tested.
- A tally counts each slice of time that it's given once, under its class (`report/tally.stet`).
  Cutting the days into those slices is only tested.

Everything else is only tested: the made-up records, the filters, the heat map, the late groups, who
turned whom away, the explanations, and all that's drawn. Page tests read the figures and drawings
back, and compare them with answers worked out by hand or by a separate, minute-by-minute model
(`model.tests`).

## The code

It's all in site/src.

| | |
|-|-|
| `rules/` | The records, the five classes, releasing and rescuing |
| `report/` | Filters and sums over those, as plain functions |
| `sample/` | Makes up the weeks from a seed |
| `state.stet`, `figures.stet` | What the person has chosen, and the figures that follow |
| `views/` | The charts, each beside its styles and its tests |

The page uses Stet's look, data table, tooltips and icons. Stet has no part for charts, so those are
drawn here. Four parts that might have fitted were left out. extra/gestures pans and zooms, where the
brush selects cells. widgets/list_keys moves along one axis, where the brush has two.
widgets/range_slider has two thumbs, where the slider needs one. widgets/tabs switches between
panels, where "Abandoned" and "All series" filter one table.

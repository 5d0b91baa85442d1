# Notes

## Open questions
Destruction can't be undone, so where SPEC.md is silent the program mostly keeps.

- **May an empty container go?** It stays, and so does whatever it's in, since a box that nobody has
  listed yet looks the same as an empty one.
- **Does a correction change the past?** It does. A standing on any date uses the corrected events,
  so it says what should have been decided, and not what was known then.
- **Does a hold that starts tomorrow stop disposal today?** It doesn't. A hold counts from the day
  that it's placed, so enter a hold that's expected with today's date.
- **May a hold be on a matter that only an event mentions?** It may, unless that event has been
  corrected or withdrawn, and it then freezes nothing. So a misspelling that a hold shares with an
  uncorrected event isn't refused. Refusing it would also stop the run for a real dispute that has
  no records listed.
- **Should matters be declared in a list?** They aren't, so a record that spells one another way
  escapes its hold, and isn't refused. `o'brien` and `o’brien` differ, as do `ann lee` and `annlee`,
  and the Turkish `IŞIK` and `Işık`. Merging more spellings could let one matter's event release
  another's records.
- **May a record go on a trigger from before it was created?** It may. A letter from 2026 about a
  contract that ended in 2010 "may be destroyed since 2016". The period could run from the later
  date instead.
- **Must a withdrawal have the matter and action of the event that it withdraws?** They aren't
  compared, so a slip in `corrects` withdraws the wrong event and leaves the right one standing.
- **Should a correction be named if it shortened a schedule that another now outlasts?** It isn't,
  even if the item would have had to stay without it. Rule 7 could be read as asking for it.
- **May two ids look alike?** They may, even if they differ only by an invisible character or by how
  an accent was typed. A box that's listed both ways is two boxes, and one of them may go.

## Rules that must always hold
1. A container never goes while anything inside it, however deep, has to stay.
2. A record stays until every schedule that applies to it has run out. If its trigger hasn't
   happened, or it has no schedule, it stays.
3. A category's own schedules apply to it, or else those of the nearest category above it.
4. Nothing goes while a hold on it is in force, whatever other holds were lifted.
5. No period is cut short, whether by a short month or by an event that has been corrected.
6. Whatever nothing keeps may go.
7. An explanation names all the schedules, events and holds that decided the outcome, and no others.

## Other rules
- Ids are matched exactly. Matters and actions ignore case, extra spaces and invisible characters,
  and are printed in lower case. A kind of matter is one word, and a name has no colon.
- A value that's repeated in a record's list or a hold's counts once.
- Every row needs as many cells as the heading, and no two columns may share a name, even if they
  aren't used. A file can't be a link that leads out of its folder.
- Any mistake in the entries refuses the whole run: a repeated or unknown id, a circle, an item
  inside a record, two corrections of one event, an undated event that withdraws nothing, or a hold
  that has no target or is lifted before it's placed.
- A hold that names an unknown item or category, or a matter that no record mentions and no event
  still reports, refuses the dates on which it's in force. On other dates it's accepted, so that
  what has been destroyed can leave the inventory while its old holds stay listed.
- An event may be about a matter that no record mentions.
- An event that's dated after the day being assessed gives its end date already, and is shown as
  "still to come".
- A correction replaces the whole event, including its matter and action. Withdrawing a correction
  doesn't bring back the event that it corrected.
- With each schedule that it names, an explanation names any correction that set aside an event
  which would have counted.
- The inventory and the schedules are taken as they are now, on every date. A record's creation date
  matters only to a schedule that counts from it.
- "Retained through" gives the end of the schedules, and doesn't promise that no hold will follow.
- Permanent outlasts having no end date yet, which outlasts any date. A period that runs past the
  year 9999 is permanent.
- Any container may be inside any other. A container's `created` and a permanent schedule's `after`
  aren't used.

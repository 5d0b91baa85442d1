# Notes

## Open questions
Destruction can't be undone, so where SPEC.md is silent the program mostly keeps.

- **May an empty container go?** It stays, and so does whatever it's in, since a box that nobody has
  listed yet looks the same as an empty one.
- **Does a correction change the past?** It does. A standing on any date uses the corrected events,
  so it says what should have been decided, and not what was known then.
- **Does a hold that starts tomorrow stop disposal today?** It doesn't. A hold counts from the day
  that it's placed, so enter a hold that's expected with today's date.

## Rules that must always hold
1. A container never goes while anything inside it, however deep, has to stay.
2. A record stays until every schedule that applies to it has run out. If its trigger hasn't
   happened, or it has no schedule, it stays.
3. A category's own schedules apply to it, or else those of the nearest category above it.
4. Nothing goes while a hold on it is in force, whatever other holds were lifted.
5. No period is cut short, whether by a short month or by an event that has been corrected.
6. Whatever nothing keeps may go.
7. An explanation names all the schedules, events and holds that decided the outcome, and no others.

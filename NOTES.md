# Notes

## Open questions
- Which start times are promised? Taken as the time at which each client's appointment begins. So an opening may slide another client's rinse inside its window, which changes when that client leaves. The offer says so before it's booked.
- When has the color "gone on"? Taken as the minute when applying it ends. The window is the shortest and longest length of the wait that follows.
- What should happen when a client is late, or work runs over? The book holds planned times, and takes them to have happened. A late client is canceled and booked again.
- Should cutting seats or hours slide rinses to make room? Taken as no. So with two colors at 9:00, going from two basins to one is refused, though one basin could serve both.
- Should a book that's left open overnight turn to the new day? Taken as no, so `b` and `p` act on yesterday until `t` is pressed.
- Should a book whose bookings lack their seats or hours still open, so that they can be mended? Taken as no. But if seats or hours are cut while the clock is wrongly ahead, correcting the clock can lock the owner out, until book.json is edited or those bookings are over.

## Rules that must always hold
1. A stylist, chair or basin never serves two clients in the same minute.
2. A rinse always begins within its allowed window after the color goes on.
3. An offered opening never shifts a start time already promised to someone else.
4. Making room never rewrites what has already happened today.
5. Nobody is booked outside their stylist's hours, or into a chair or basin that the salon doesn't have.
6. A caller isn't told that a time is full when it could be made to fit.
7. A change that the screen shows as done has been saved, and one that it shows as not saved isn't in the file. If a failing disk leaves that in doubt, the screen says so.

## Other rules
- A service begins and ends with work, has no two waits in a row, and fits in one day. One stylist does all of it.
- A waiting client keeps their chair or basin, unless the stage is in the lounge, which has no limit. Their chair is free while they're at a basin.
- A stylist has at most one shift for each weekday. To block out lunch or a holiday, book a service whose work is in the lounge.
- Stylists aren't removed. One with no hours has a lane only on the days when they had clients.
- Openings start on every fifth minute, at the start of a shift, at the present minute, and whenever one of that stylist's stages ends. A gap too narrow for any of those is offered at its first minute.
- Waits are kept short. A rinse that made way for an appointment comes forward again when that one leaves, if nobody else has to move.
- A stage that's due this very minute hasn't begun, so a walk-in can still slide that rinse.
- An appointment that has begun can be canceled, but not moved.
- A client's seat number may change until they sit down, so print the sheets again after a change.
- Changing or removing a service leaves its bookings as they were.
- Hours, chairs and basins can't be cut while an unfinished appointment needs them.
- A book is refused if a stage outside the lounge has no seat, a stage in the lounge has one, or a client changes seats without changing places.
- If the clock is set back to when a booking needed seats or hours that have since been cut, an open book keeps its later time and says so. A closed one is refused until the clock has passed that booking.
- A caller who gives no name is booked as Walk-in.
- Times are 24-hour, by this machine's local clock. A clock change during a shift isn't allowed for.
- Only one terminal can have a book open, though `--print` works meanwhile. A book that can't be read is left untouched.

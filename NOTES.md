# Notes

## Rules that must always hold
1. A stylist, chair or basin never serves two clients in the same minute.
2. A rinse always begins within its allowed window after the color goes on.
3. An offered opening never shifts a start time already promised to someone else.
4. Making room never rewrites what has already happened today.
5. Nobody is booked outside their stylist's hours, or into a chair or basin that the salon doesn't have.
6. A caller isn't told that a time is full when it could be made to fit.
7. A change that the screen shows as done has been saved, and one that it shows as not saved isn't in the file. If a failing disk leaves that in doubt, the screen says so.
8. Giving up a chair or basin never shifts a promised start, takes a rinse out of its window, or changes what has already happened.
9. Giving up a chair or basin never slides a rinse that the owner wasn't shown first.
10. Midnight never changes which client or day an open question acts on.

## Other rules
- The promised start is when the appointment begins. A rinse may slide within its window, which changes when that client leaves.
- The window runs from the end of applying the color, and is the shortest and longest length of the wait that follows.
- The book holds planned times, and takes them to have happened. A late client is canceled and booked again.
- A service begins and ends with work, has no two waits in a row, and fits in one day. One stylist does all of it.
- A waiting client keeps their chair or basin, unless the stage is in the lounge, which has no limit. Their chair is free while they're at a basin.
- A stylist has at most one shift for each weekday. To block out lunch or a holiday, book a service whose work is in the lounge.
- Stylists aren't removed. One with no hours has a lane only on the days when they had clients.
- Openings start on every fifth minute, at the start of a shift, at the present minute, and whenever one of that stylist's stages ends. A gap too narrow for any of those is offered at its first minute.
- Waits are kept short. A rinse that made way for an appointment comes forward again when that one leaves, if nobody else has to move.
- A stage that's due this very minute hasn't begun, so a walk-in can still slide that rinse.
- An appointment that has begun can be canceled, but not moved.
- A client's seat number may change until they sit down, so print the sheets again after a change.
- Changing or removing a service leaves its bookings as they were.
- Hours can't be cut while an unfinished appointment needs them. Cutting hours or adding seats slides nothing.
- Chairs or basins can be cut if some timing of the waits fits every day from now on. Rinses slide as they do for a caller, and a day that fits as it stands keeps its times.
- A cut that slides nothing is saved at once. Otherwise it lists every slide, and asks. If other slides are needed by the time of the `y`, it's refused, and Enter lists those.
- A cut is refused, naming the day and changing none, if a day can't fit, the search gives up on it, or somebody is in that seat now.
- A book whose unfinished bookings lack their seats or hours is refused.
- A book is refused if a stage outside the lounge has no seat, a stage in the lounge has one, or a client changes seats without changing places.
- If the clock is set back to when a booking needed seats or hours that have since been cut, an open book keeps its later time and says so. A closed one is refused until the clock has passed that booking.
- When the date moves forward, by any number of days, a board that's on the day that was today turns to the new today. A board on any other day stays, as does one that's turned back afterwards. Setting the clock back turns nothing.
- Any other screen or question stays on its day. The turn comes when the owner is back at the board, unless they've gone to another day meanwhile.
- When a wait is in another place than the work before it, that work's line on the sheet ends with where the client goes, as in "then to chair 1" or "then to the lounge".
- At 80 columns and wider, Who works when shows every start and end in full.
- A caller who gives no name is booked as Walk-in.
- Times are 24-hour, by this machine's local clock. A clock change during a shift isn't allowed for.
- Only one terminal can have a book open, though `--print` works meanwhile. A book that can't be read is left untouched.

# Notes

## Rules that must always hold
1. A stylist, chair or basin never serves two clients in the same minute.
2. A rinse always begins within its allowed window after the color goes on, whatever is changed. A change of service never drops the rinse of color that's on, as README.md defines it.
3. Making room for a caller, for fewer seats, or for a change of lunch or hours never shifts a start promised to someone else, and never rewrites what has already happened.
4. Nobody is booked outside their stylist's hours, or into a chair or basin that the salon doesn't have.
5. A lunch that's due always has its full length and begins within its window, and the stylist serves nobody during it.
6. A caller isn't told that a time is full when it could be made to fit.
7. A change of seats, lunch or hours slides, hands over or takes out only what the owner was shown first. Nor does an entry for several dates end a day off that the owner wasn't shown.
8. A change of hours or service never loses or doubles a client, even after a crash. After new hours, she keeps her promised start or is on To call. With a new service, she keeps her start and her stylist.
9. Cover never changes who a client's own stylist is.
10. A change that the screen shows as done has been saved. One that's refused, or shown as not saved, leaves the book and its file as they were. If a failing disk leaves that in doubt, the screen says so.
11. Midnight never changes which client or day an open question acts on.

## Other rules

### Services and bookings
- A service begins and ends with work, has no two waits in a row, and fits in one day. One stylist does all of it. Changing or removing it in `s` leaves its bookings as they were.
- A wait's window is its shortest and longest length, from the end of the work before it. The screens call any work after a wait a rinse when they say that it slides.
- The promised start is when the appointment begins. A rinse that slides changes when that client leaves.
- The book holds planned times, and takes them to have happened. A late client is canceled and booked again.
- A stage that's due this very minute hasn't begun, so a walk-in can still slide that rinse. An appointment that has begun can still be canceled.
- Waits are kept short. A rinse that made way for an appointment comes forward again when that one leaves, if nobody else has to move.
- Openings that fill a wait are listed first. Openings start on every fifth minute, at the start of a shift, at the present minute, and whenever that stylist's lunch or one of their stages ends. A gap too narrow for any of those is offered at its first minute.
- A caller who gives no name is booked as Walk-in.

### Changing a client's service
- She can take any service's stages as they are in `s` now, even under the same name. The list starts on the first service with the name of hers, or else at the top.
- Her old service is no obstacle. Rinses and lunches slide as for a caller, and only then come forward as after a cancellation. The lanes show the day as it would be, and each slide is named before and after saving. That includes her own rinse, if its wait begins when it did.
- Each stage that has begun needs a match at the same position in the new service: work for work or a wait for a wait, in the same place, by any name. It keeps its start and its seat. One that's over keeps its end too, and one that's under way may end sooner or later, but not in the past. Otherwise the change is refused.
- If she has no work at a basin to come, a wait that she's in still needs a wait there whose window overlaps hers, and she keeps the overlap.
- A refusal names the rinse or other work that would be missed, and when the last wait before it has it due.
- A service that would pass midnight is outside the stylist's hours. One that would keep her in a seat that has just been given up is refused.

### Asking first
- A change with nothing to list is saved at once. If by the time of the `y` it would do anything unlisted, it's refused, and Enter lists that. If it needs only some of the list, it does those.
- The list is in order of time, and a date's new hours come before its handovers, slides and calls.

### Chairs and basins
- A waiting client keeps her chair or basin, unless the stage is in the lounge, which has no limit. Her chair is free while she's at a basin.
- Her seat number may change until she sits down, so print the sheets again after a change.
- Chairs or basins can be given up if some timing of the waits fits every day from now on. Rinses and lunches slide as they do for a caller, and a day that fits as it stands keeps its times.
- That's refused, naming the day and changing none, if a day can't fit, the search gives up on it, or somebody is in that seat now.

### Stylists and their hours
- A stylist has at most one shift a day. At 80 columns and wider, Who works when shows every start and end in full.
- Stylists aren't removed. One with no hours has a lane only on the days when they had clients or a lunch.
- Weekly hours can't be shortened while an unfinished appointment needs them. Changing them slides nothing unless it adds or removes a lunch.
- An entry in `h` gives other hours, off or usual, and waives lunch or doesn't. The latest for a date replaces both parts of the one before. It outlasts changes to weekly hours and to lunch.
- In `h`, a field shows the chosen stylist's entry until its text is edited. From then on it keeps its text, even if it was edited back to what it was.
- An entry for several dates lists each day off, and each date with hours from `h`, whose hours would differ. It gives the old and the new hours. So it doesn't list a day off that stays off, or a waiver that goes.
- Past dates, dates or times in the wrong order, and more than 366 days at once are refused. That includes a first date that has passed by the time of the `y`.
- The board names just those whom an entry puts off, on other hours or without lunch.

### Lunch
- A stylist may have one lunch, which has to end by midnight. None is added on a day when it's waived, in the past, or once its window has closed.
- It takes hands but no seat, isn't split, and may lie inside a wait. It's neither an appointment nor work, and can't be selected.
- It begins at its earliest, and comes forward again as a rinse does. If only one of them can come forward, the rinse does.
- Once begun it stays, whatever is changed, and there's no second one that day. One that hasn't begun goes if its new window has closed.
- A new or changed lunch is listed as a slide if it's neither as early as the clock allows nor where it was. When a lunch goes or changes, rinses come forward as after a cancellation, and are listed too.
- If a due lunch can't fit, or the search gives up on it, the change is refused, naming the earliest such day.
- Saving in `w` names each weekday whose hours leave out the lunch. If other hours from `h` do, the message and the board say "with no lunch", unless that day's lunch has already begun. The message for several dates goes by the last.
- A waiver says "with no lunch" of any stylist, even one who has no lunch in `w`.

### Cover and To call
- Unfinished appointments that an entry leaves outside the hours, as they're timed, are all taken out. If one is under way, the change is refused, naming the client.
- The stylist's own lunch is placed next. Then each client, in order of start, goes to the first other stylist who could be offered to a caller at that start, whoever her own stylist is. A stylist for whom the search gives up is passed over. Last, rinses and lunches come forward.
- To call is in order of the old starts, and holds no hands or seats. The board says how many are on it. Enter lists a client's openings, beginning on the open day.
- Every booking that the owner makes with `b`, `m`, `n`, `r` or from To call sets the client's own stylist, even if it's the one who was covering. In an older book, her own is the one she has. Only To call shows it.

### The clock
- Times are 24-hour, by this machine's local clock. A clock change during a shift isn't allowed for.
- When the date moves forward, by any number of days, a board that's on the day that was today turns to the new today. A board on any other day stays, as does one that's turned back afterwards. Setting the clock back turns nothing.
- Any other screen or question stays on its day. The turn comes when the owner is back at the board, unless they've gone to another day meanwhile.
- If the clock is set back to when a booking needed seats or hours that have since gone, an open book keeps its later time. A closed one is refused until the clock has passed that booking.

### The files
- Only one terminal can have a book open, though `--print` works meanwhile. A book that can't be read is left untouched.
- A book is refused, naming the booking, if an unfinished one has a seat whose number is too high or is outside its stylist's hours.
- Other damage is named only by its part of the file. That includes a stylist who's gone, a missing lunch that's due, a stage outside the lounge with no seat, a stage in the lounge with one, and a client who changes seats without changing places.
- When a wait is in another place than the work before it, that work's line on the sheet ends with where the client goes, as in "then to chair 1" or "then to the lounge".

# Notes

## Open questions
- Which start times are promised? Taken as the time at which each client's appointment begins. So an opening may slide another client's rinse inside its window, which changes when that client leaves. The offer says so before it's booked.
- When has the color "gone on"? Taken as the minute when applying it ends. The window is the shortest and longest length of the wait that follows.

## Rules that must always hold
1. A stylist, chair or basin never serves two clients in the same minute.
2. A rinse always begins within its allowed window after the color goes on.
3. An offered opening never shifts a start time already promised to someone else.
4. Making room never rewrites what has already happened today.
5. Nobody is booked outside their stylist's hours, or into a chair or basin that the salon doesn't have.
6. A caller isn't told that a time is full when it could be made to fit.
7. A change that the screen shows as done has been saved.

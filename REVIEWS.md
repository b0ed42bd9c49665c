# Reviews

## 2027-01-08, at ea9e2d2

I read all the code, and typed into the built program at 80 by 24, setting its clock with TZ. I tried `e` during an appointment, `h` over other entries and days off, odd and pasted names, a service of ten stages, and busy days for 6 to 20 stylists. I tried a book that was cut short, edited, linked, opened twice, and replaced or moved while open. A test that isn't committed made 6,000 random attempts to book, move, cancel and change services, hours, lunches and seats as the clock ran. The book always read back the same, and no lunch that had begun moved. I didn't try crashes.

### Bugs

**1. `e` can drop the rinse of color that's already on, or put it after its window.**

Add these to a new book's services. Every stage but the Rinse is in a chair.
- Set: Rollers 30, a wait of 30 to 45, and Comb-out 15.
- Roots and ends: Roots 30, a wait of 30 to 45, Ends 10, a wait of 10 to 15, Rinse 10 at a basin, and Blow-dry 20.

Book Ann a Color with Maya today at 9:00, so that her Rinse is due from 10:00 to 10:15. At 9:40, press `e`, choose one of those services, and press Enter.

- Right: both are refused, as Short cut is, with "That would miss the Rinse, due 10:00 to 10:15." SPEC.md says that a rinse always begins within its window after the color goes on. README.md says that "color that's on keeps its rinse, within the window that it had".
- Seen with Set: "Changed Ann: Set with Maya, 9:00-10:15." She has no rinse and no basin, and Maya's sheet shows no sign of the color.
- Seen with Roots and ends: "Changed Ann: Roots and ends with Maya, 9:00-10:50." Her Rinse is at 10:20, and its move isn't named before or after Enter.

**2. `h` forgets what was typed when ↑↓ passes a stylist who already has that entry.**

The stylists are Maya, Jo and Lee, and `h` has put Jo off tomorrow. On that day, with the cursor in Maya's lane, press `h`, type `off`, press ↓ twice to reach Lee, and press Enter.

- Right: Lee is off. That's what was typed, and the form otherwise keeps what's typed when the stylist changes, as a test in hours.tests says it should.
- Seen: the field goes back to "usual" at the second ↓, and Enter gives "Saved. Lee works the usual hours on Saturday 9 January 2027."

### For the owner to decide

I saw each of these. They're deliberate or fair, but could hurt.

- **Color that's going on can lose its rinse too.** Twenty minutes into Ann's Apply, `e` made her Color a Short cut that ended that minute, with no warning. An appointment that's over can't be changed back. NOTES.md asks about this.
- **Openings can be slow and incomplete with twelve stylists.** With 16 chairs and 3 basins, I booked Color and Highlights by turns, always at the first opening. The 51st caller's list took 8 s, and said that it left out 24 starts. On a mixed day with 44 clients, and lunches starting from 11:30 to 14:00, each service's list took 8 to 16 s. Twenty stylists with five basins took up to 26 s. The screen is frozen meanwhile. README.md said "well under a second" for twelve.
- **Hours for several dates cover weekly days off.** Giving Maya 10-16 from Saturday through Tuesday has her working on Sunday, which she never does. Nothing points that out.
- **A stylist who falls sick during an appointment can't be put off.** `h` refuses `off`, and `m` won't hand over the client, whose rinse stays on the sick stylist's sheet.
- **`x` erases an appointment that's over,** after the same question as for any other. It can't be booked again in the past.
- **A book.json that's replaced while the book is open is overwritten** at the next change, with no warning. So quit before restoring a copy.
- **A cut in chairs while the clock is ahead can lock the owner out** once it's corrected, until book.json is edited by hand. README.md says how.
- **Some things don't fit the board.** Its panel shows only an appointment's first seven stages, though the sheet has all the work. Alexandra Smith and Alexandra Stone look the same in the lanes and the rows of openings.

## 2027-01-08, at 04a0888

I found no new bug. The two above are still open, since the code hasn't changed.

I read the code again, and typed into the built program, looking where the last review didn't:
- Saving: a kill, a SIGTERM, a failed sync and a full disk in the middle of a save, and a terminal that's closed. The book was always whole, and no screen misreported what it held.
- `m`, `n`, `r`, `l` and `p`, cover for one stylist after another, and a form and a reschedule left open over midnight.
- A book written by the program from before lunches, invalid UTF-8 in a name, huge numbers of chairs, and `--date` in the years 0 and 9999.
- About 250,000 random keys and key sequences in 213 small salons, some open until midnight, while the terminal was resized from 0 by 0 to 300 by 90. Nothing panicked. Each book opened again, and a separate check found no stylist or seat used twice and no wait outside its window.
- Busy days for 4 to 12 stylists, with services that have long or several waits.

### For the owner to decide

I saw each of these. They follow NOTES.md or are fair, but could hurt.

- **A lunch can vanish without a word.** Maya's is 30 minutes, starting from 12:00 to 13:00. With `h`, both 12:15-18 and 9-13:15 are saved at once and leave her no lunch, though one would fit. A lunch typed as starting from `1` to `2` means 1:00 at night, so it's saved and is never due.
- **Waiving lunch for several dates cancels a day off among them.** Put Maya off on Tuesday. On Monday, press `h`, leave Hours alone, and waive her lunch through Friday. She can then be booked on Tuesday, and nothing says that her day off has gone.
- **Closing for a day loses who each client's stylist was.** Putting Maya, Jo and Lee off in turn hands Maya's Ann to Jo, then to Lee, and then to To call. That lists her as "with Lee", whom she never booked.
- **A name that's typed before `b` can cancel a client.** On the board, "Roxy" cancels the selected appointment, by its `x` and `y`. The board says so, but there's no undo.
- **A service with a wide window slows the openings in a small salon too.** I added Henna: Apply 30, a wait of 60 to 180 in the lounge, Rinse 15 at a basin, and Blow-dry 20. I booked Color and Henna by turns, at the first opening, with lunches as Maya's above. Five stylists with 8 chairs and a basin waited up to 6 s, and the list left out up to 121 starts. Twelve with 18 chairs and 3 basins waited up to 32 s. Those times are with other runs on the machine. On six of the five stylists' lists, a copy of the program that searches 50 times as far settled every start, and listed the same openings.
- **Past sheets use today's stylists.** Kim, added today, has a page for last month that says 9:00-18:00.

README.md warns that the older program's next save would drop the lunches. Built from cdf9169 with today's toolchain, it refuses to read the newer book at all, which is safer.

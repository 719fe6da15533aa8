# Reviews

## 9 January 2027, after the "No backgrounds" mark
Three bugs, all in what people type or read. I found no wrong plan, no leak and no change by the wrong role.

Unless it says otherwise, a case starts on Monday 1 March at 18:00, with a deadline on Thursday at 18:00 and both sides working 10:00 to 22:00. A page's hours are (inking, backgrounds). The textbook chapter is (5, 2), (1, 6), (9, 7), (3, 8) and (10, 4).

### What I tried
- On the built server: a stranger, an editor and an assistant calling what isn't theirs, a mark racing two assistants' starts on each of 120 pages, 250 chapters of 120 pages with 100 days off a side, and a kill and restart.
- In scenes: every page marked, every estimate 0, 120 pages of 99 hours at one hour a week, a finish in the deadline's minute, dates at and past their limits, a mark made offline, a cell changed or marked while someone types in it, odd and largest pastes, sorted sheets, odd addresses, and a board left open for eight days.
- In Chromium: double clicks at four speeds, a note entered with an emulated Japanese input method, and phone widths. I didn't try a real phone, Safari or an earlier release's data.

### Bugs, worst first
1. **Typing down a sheet that's sorted by Order overwrites one estimate and misses another, with no warning.**
   - Input: in the textbook chapter, an assistant opens Estimates and clicks the Order heading, so the rows are pages 2, 4, 3, 5, 1. They click the top Backgrounds cell and type 1, 2, 3, 4 and 5, each followed by Enter and a two-second pause.
   - Right: pages 2, 4, 3, 5 and 1 get 1, 2, 3, 4 and 5 hours. The sheet invites typing over its cells, and five entries down five rows should reach each page once.
   - Seen: the rows move between entries, and the entries go to pages 2, 4, 3, 5 and **3 again**. Page 3 is saved as 5 in place of the 3 just typed, page 1 keeps its old 2, and the plan uses those. The artist's column does the same on the built server in Chromium.
2. **On a phone, a page's dialog cuts off its dates and times.**
   - Input: in the textbook chapter, start inking page 2, and open its dialog in a window 390 pixels wide. It's also cut at 360 and 430, and is whole at 768.
   - Right: "Started Mon 1 Mar, 18:00, expected by Mon 1 Mar, 19:00" and "Planned for Mon 1 Mar, 19:00 to Tue 2 Mar, 13:00". When the work ends is what those lines are for.
   - Seen: "Started Mon 1 Mar, 18:00, expected by Mon 1…" and "Planned for Mon 1 Mar, 19:00 to Tue 2 Mar, 1…". Page 3, which isn't started, has "… to Wed 3 Mar, 1…".
3. **Some ASCII addresses can join, but can never be invited.** Such addresses are rare.
   - Input: create an account as `y/ui@example.com` or `y?ui@example.com`, with the mailed code. The artist then invites that address.
   - Right: the invitation waits on their home screen. The app has mailed and confirmed the address, and NOTES.md rules out only those that aren't ASCII.
   - Seen: "This must be an email address, such as ann@example.com." So that account can't get onto anyone's team.

### For the owner to decide
I saw each of these. All but the last two follow NOTES.md or README.md, but could hurt someone.
- **A marked page's hidden estimate still drives the guess.** The pages are (1, 40), (1, 2), (1, blank) and (1, blank), and page 1 is marked. The blanks are guessed at 21h each, and the chapter is "Late by 9h", though the only estimate on the sheet is 2. The assistants can't see or clear the 40 until the artist takes the mark off. The ticket does ask that the guess not change.
- **A page can't be marked once its backgrounds are started,** which is the open question in NOTES.md. The one page is (1, 0), and is inked by 19:00 on Monday. An assistant starts it then and forgets it. On Friday the mark is refused and the start is too old to undo. Finishing the page leaves the chapter "Late by 13h" for good, which is the ticket's own complaint.
- **Nobody can correct a Finish after 15 minutes.** If the last page's backgrounds are finished by mistake, the chapter reads "Finished" from then on, with their work still to do.
- **With two timetables, the advised order can miss a deadline that the page numbers would meet.** The pages are (5, 4) and (9, 5), the assistants work 10:00 to 18:00, and the deadline is Wednesday at 15:00. The board advises 2, 1 and says "Late by 1h". Starting page 1 gives "Just in time". The server has worked out that the page numbers are sooner, and the screen doesn't say so.
- **A page that's far overdue is always 15 minutes from done.** A page of (1, 1) that has been in the artist's hand for two days shows "10h 45m of work to spare". The board warns that it's overdue, and the home screen doesn't.
- **Two open chapters can both look safe when they can't both be met.** Chapters of (15, 15) and (30, 2) each have time to spare, though the artist has 36 hours for 45 of inking. The screens only say that each is planned alone.
- **Work outside a side's hours doesn't count.** A 6-hour inking that's started at 22:00 still has all 6 hours to go at 03:50, so the assistants are told that they'll wait until 16:00.
- **New hours change a finished chapter's result.** One that had 34h to spare has 6h once the studio moves to two hours a day, days after its deadline.
- **Enter doesn't move past a marked or finished page on the sheet.** With page 2 marked, typing down the Backgrounds column saves page 1's entry. The cursor then stays on page 2, and the later entries are ignored with no message. A paste does pass over it.
- **The sheet doesn't take all Japanese input.** A pasted full-width "２" is refused, with a message. With the emulated input method on, typing over a cell did nothing, though a double click and then typing worked.

## 9 January 2027, a second look at the same code
Three more bugs, all on the Estimates sheet. The three above still stand, since the code hasn't changed. Again I found no wrong plan, no leak and no change by the wrong role. Cases start as above.

### What I tried
- Upgrades: data saved by each of the three earlier releases, with pages in hand, changed hours, an invitation and a tab left open. Each board was the same afterwards. Going back a release, a second server on one folder and a journal cut short were refused, with a reason.
- Accounts, on the built server: a reset link used twice, other sessions after a reset or a new password, someone else signing in over an ended session, Back after signing out, joining with a taken address, Japanese carriers' odd addresses, a cross-site call, markup in a title, and a stranger asking for a server-drawn board.
- In Chromium, with mouse, key and emulated touch events: sheets of 5 to 40 pages at laptop and phone sizes, fast typing, odd numbers, notes with quotes, copying, a reader outside Japan, eight tabs, a held Enter, marking several days off, and dropping a page under its open dialog.
- In scenes: night shifts, and work that ends at a closing or on a day off.
- Not tried: a real phone, Safari, Firefox, a real mail relay, or the Docker and backup steps.

### Bugs, worst first
1. **In a chapter of ordinary length, the first click on the sheet changes other pages' estimates than the one that was clicked.**
   - Input: a chapter has 19 pages, which is the form's default, each (2, 3). In a window of 1366 by 768, an assistant opens Estimates and doesn't scroll. They double-click page 1's Backgrounds cell, replace its text with 7, and press Enter.
   - Right: page 1 has 7 hours, and no other page changes. The sheet says to double-click a cell to enter that page's hours.
   - Seen: the window jumps 305 pixels as the button goes down. **Page 9** is saved as 7, and page 1 keeps its 3. One click and typing does the same. One click and Delete **clears pages 1 to 9**, and one click and a pasted 7 overwrites all nine. Nothing asks first, and Ctrl+Z doesn't bring them back.
   - It happens to the artist too, at 1920 by 1080 (page 3), and with a double tap at 390 by 800 (page 13). At 1366 by 768 it starts at 10 pages. A scene shows it as well, with `tab.resize(1366, 768)` and `tab.double_click(css(cell(1, 3)))`.
2. **Clicking another cell after typing the last blank estimate sends the next entry to the wrong page.** This happens even if the whole sheet fits the window.
   - Input: the pages are four of (1, 1) and then (1, blank), in a window of 1920 by 1080. An assistant clicks page 5's Backgrounds cell and types 7, with no Enter. They click page 1's Backgrounds cell, type 9, and press Enter.
   - Right: page 5 has 7 and page 1 has 9, as they do if page 5 wasn't blank.
   - Seen: the warning of a guess goes during the click, and the sheet moves up two rows. **Page 3** is saved as 9, and page 1 keeps its 1, with no message. A double click does the same, also with 60 ms of network delay.
3. **Times that are copied from the sheet are in the reader's time zone, and don't say so.**
   - Input: an editor whose browser is on Los Angeles time selects the sheet, presses Ctrl+C and pastes it elsewhere. On the day that I tried, page 2's "Finished by" read "Sun 10 Jan, 12:42".
   - Right: 10 January at 12:42. NOTES.md says that every time is Japan time, wherever the reader is.
   - Seen: "Jan 9, 2027, 7:42 PM", which is 17 hours and a date earlier. A browser on Japan time copies the right time.

### For the owner to decide
I saw each of these. None breaks NOTES.md, but each could hurt someone.
- **Inking with no time left hides the artist's days off.** The pages are (0, 20) and (1, 1), and the artist is off on Monday and Tuesday. The board says "15h of work to spare", and that the assistants won't wait. But they can't start page 1 until the artist checks in on it, and on Wednesday at 10:00 it's "Late by 1h". A page that's left in hand, and whose estimate runs out just at closing, is likewise planned as inked all through the days off.
- **"To spare" can show hours when the artist has none.** The pages are (1, 1) and (27, 0), page 2 is marked, and the artist is off on Thursday and Friday. The board says "8h of work to spare", which are the assistants' hours, though the last work is the artist's. One minute later it says "Late by 16h 1m".
- **After midnight, a night worker can't see or clear the day off that they're in.** The artist works 20:00 to 06:00, and has Monday off. At 00:30 on Tuesday the plan still leaves out that night, but neither list of days off has it, and clearing it is refused as past.
- **A stranger's invitation can look just like the artist's.** Anyone can join as "Aoi" and start a "Harbor Lights". Someone whom both invite gets two cards that read the same, with no address on either.
- **Start in a page's dialog doesn't save the estimate that's typed above it.** Press "Change estimate", type 4 over the 1, and press "Start page 2" and then Close. The page is planned at 1h, and nothing says that the 4 was dropped.

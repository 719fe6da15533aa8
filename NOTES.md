# Notes

## Open questions
None.

## Rules that always hold
A studio has one artist, and any number of assistants and editors. One person can have a different role in each studio. Anyone can join, and the server has no admin.

| | Artist | Assistant | Editor |
|-|-|-|-|
| See the studio's chapters, plans, team, hours and days off | yes | yes | yes |
| Estimate inking, and check in on it | yes | | |
| Estimate backgrounds, and check in on them | | yes | |
| Move a deadline | | | yes |
| Open a chapter | yes | | yes |
| Change a chapter's title, length or page notes, or delete it | yes | | |
| Put a page's "No backgrounds" mark on, or take it off | yes | | |
| Mark and clear the assistants' days off | yes | yes | |
| Mark and clear the artist's days off | yes | | |
| Invite and remove people, set both timetables, and rename or delete the studio | yes | | |

1. Nobody does more than this table allows, so an editor never marks work done. Nobody outside a studio sees or changes anything in it, though someone who is invited sees its name and its artist's.
2. Nobody joins a studio without the artist's invitation, or in another role than it offers. The artist stays as long as the studio does.
3. A page that's started keeps its place and isn't dropped from its chapter, and the rest are in the order of Johnson's rule. Each side starts a page at most once, and each unfinished page is planned exactly once.
4. Backgrounds are never planned or started before the page's inking has ended, and never started on a page that's marked "No backgrounds".
5. No page is finished before its inking is, and a chapter is called finished just when every one of its pages is.
6. A check-in keeps its author and its time. Only a side's latest can be undone, for 15 minutes by the server's clock.
7. No work is planned, and no idle time is counted, while its side is off.
8. Changing hours or days off never changes how long a page has already been worked on. Changing hours doesn't add to what's saved each time.
9. An entry on the sheet changes only the cells that were chosen, and a click, double click or tap chooses the cell that it began on. No entry, by anyone, makes the rows change places.
10. The timeline never shows part of a page's number.
11. Every time that's shown or copied is Japan time, wherever the reader is.

## Other rules that you'd notice
**Hours and days off**
- A side's working time is its weekly timetable less its days off. A day off is a date in Japan, and removes the working day that opens on it, with its hours after midnight, in every chapter. It can be a date on which the timetable has no work, and then counts if the timetable changes.
- A day off can be marked or cleared from today to 731 days ahead, and a side has at most 100 from today on. Doing either twice changes nothing. Past days off still count, but aren't listed.
- New hours, and marking or clearing today, apply from the minute in which they're saved. The time worked on a page in hand, and so whether it's overdue, goes by what was in force at each minute, even after an undo. Everything else goes by the present hours and days off.
- A studio that an earlier release saved with one timetable has it on both sides. If that release didn't keep the time worked, its hours at the upgrade are taken to have applied until then.

**The plan**
- An estimate is from 0 to 99 hours, and can be changed until that work is finished. A blank is planned at the average of that side's other estimates, or at 3 hours if it has none. Work that has run past its estimate is planned to take 15 more minutes.
- A page whose inking and backgrounds take equally long counts as quick inking. Pages that tie go by their numbers.
- The assistants' estimate is how long their whole team needs. They're planned to finish the page in hand, and then take the others in the order of inking. Work with no time left ends as soon as it's ready, even if its side is off.
- The waits, the time that a chapter is late by and the time that the order saves are in the assistants' working time, and one wait can run across their time off. The saving is shown only when it's above zero.
- The timeline's rows run from the earlier side's opening to the later side's closing, for at most 24 hours, and leave out a day on which neither works. A lane is shaded while its side is off, and has no bars there, even for work that was checked in. A bar that's too narrow for its number, or that another lies over, names its page only in its tooltip.
- A date that isn't in the current year in Japan, by the server's clock, has its year, as in "Fri 23 Nov 2029, 21:00".

**Check-ins**
- The order is advice. At any hour, the artist can start any page, and the assistants any that's inked. It then goes next after those already started. A side has one page in hand in each chapter, and the screens say when other open chapters are left out of a plan.
- A finished inking can't be undone once the page's backgrounds have started.
- A finished chapter's date is that of the page that was finished last.
- If the server's clock is set back, the plan draws no check-in later than now or than its page's next, while the list of check-ins keeps their own times. A finished chapter's date is then the later of the assistants' last finish and the artist's last finish of a marked page. The minutes that the clock goes back over come off a page in hand, by its side's present working time, and count again as they pass.

**The "No backgrounds" mark**
- It can be put on until the page's backgrounds are started, and taken off at any time. Doing either twice changes nothing. Every member sees it in the page's dialog, on its tile and on the sheet.
- A marked page's backgrounds count as 0 hours, aren't a blank, can't be estimated, and aren't on the assistants' card. An estimate that they already had is kept for when the mark comes off, and still counts in the guess for other pages.
- A marked page is finished as of its inking's finish, whenever it was marked, with no check-in of its own. Taking the mark off, or undoing that finish, reopens the page and its chapter.

**The Estimates sheet**
- It shows an entry at once. If that's refused, or the server is out of reach for 30 seconds, the cell goes back and the page says so. Once you've pressed it or typed in it, the sheet stays where it is in the window, whatever comes or goes above it.
- It's sorted only when a heading is clicked, and pages that are added go at the bottom. A second click reverses the rows, and a third goes back to the page numbers. But if they've fallen out of that heading's order, a click just sorts them again in the same direction.
- A copied time reads as it's shown. If a note that's copied with it has a comma, a quotation mark or something like a formula, the cells are quoted for a spreadsheet.

**Chapters, teams and studios**
- A chapter has 1 to 120 pages. One that's dropped and added again gets its note, its mark and both estimates back.
- Whoever opens a chapter enters its first deadline. A new deadline is in the future, and at most 731 days away.
- A chapter can be deleted with work in it, which goes for good. A studio can only be deleted once it has no chapters.
- An invitation isn't mailed, and waits for whoever signs in with that address. Only an ASCII address can be invited, and capitals from A to Z make no difference, but any other letter does. Someone who declines can be invited again.
- A team has at most 30 people, counting those who are invited. One person is the artist of at most 10 studios, and a studio keeps at most 250 chapters, counting the finished ones.

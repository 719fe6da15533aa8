# Notes

## Open questions
None.

## Rules that always hold
A studio has one artist, and any number of assistants and editors. One person can have a different role in each studio. Anyone can join, and the server has no admin.

| | Artist | Assistant | Editor |
|-|-|-|-|
| See the studio's chapters, plans, team, hours and days off | yes | yes | yes |
| Estimate inking, and check in on it | yes | | |
| Estimate backgrounds, and check in on them | | yes | |
| Move a deadline | | | yes |
| Open a chapter | yes | | yes |
| Change a chapter's title, length or page notes, or delete it | yes | | |
| Put a page's "No backgrounds" mark on, or take it off | yes | | |
| Mark and clear the assistants' days off | yes | yes | |
| Mark and clear the artist's days off | yes | | |
| Invite and remove people, set both timetables, and rename or delete the studio | yes | | |

1. Nobody outside a studio sees or changes anything in it. Someone who is invited sees its name and its artist's.
2. Nobody joins a studio without the artist's invitation, or in another role than it offers. The artist stays as long as the studio does.
3. The pages that aren't started are in the order of Johnson's rule: quick inking first, and quick backgrounds last.
4. Backgrounds are never planned or started before the page's inking has ended, whatever the two sides' hours.
5. A page that's started keeps its place, and isn't dropped from its chapter.
6. Only the artist changes the inking's estimates and check-ins, and only the assistants change the backgrounds'. So an editor never marks work done.
7. Only an editor moves a deadline. Whoever opens a chapter enters its first one, and the artist chooses the editors.
8. A check-in keeps its author and its time. Only a side's latest can be undone, for 15 minutes by the server's clock.
9. Each side starts a page at most once, and each unfinished page is planned exactly once.
10. Changing hours or days off never changes how long a page has already been worked on. Changing hours doesn't add to what's saved each time.
11. The timeline never shows part of a page's number. A bar that's too narrow for it, or that another lies over, has no label, and its tooltip still names the page.
12. No work is planned, and no idle time is counted, while its side is off.
13. A page that's marked "No backgrounds" is never finished before its inking is, and its backgrounds are never started.
14. A chapter is called finished just when every one of its pages is.
15. A click, double click or tap on the sheet chooses the cell that was under the pointer when it began, and an entry changes only the cells that were chosen.
16. No entry, by anyone, makes the sheet's rows change places. So typing down a column reaches the pages in the order that was seen at the start.
17. Every time that's shown or copied is Japan time, wherever the reader is.

## Other rules that you'd notice
- A date that isn't in the current year in Japan, by the server's clock, has its year after the month, as in "Fri 23 Nov 2029, 21:00".
- The artist and the assistants each have a weekly timetable, which starts as 10:00 to 22:00 every day. A side's working time is its timetable less its days off. Check-ins are accepted at any hour.
- A day off is a date in Japan. It removes that side's working day that opens on that date, with its hours after midnight, in every chapter. It can be a date on which the timetable has no work, and then counts if the timetable changes.
- A day off can be marked or cleared from today to 731 days ahead, and a side has at most 100 from today on. Marking a date that's marked, or clearing one that isn't, changes nothing. Past days off still count, but can't be changed and aren't listed.
- Inking is planned in the artist's working time. Backgrounds begin at the assistants' first working minute once the page is inked and their previous page is done. Work with no time left ends as soon as it's ready, even if its side is off.
- The assistants' idle time, the time to spare or late by, and the time that the order saves are counted in the assistants' working time. One idle stretch can run across their time off. The saving is shown only when it's above zero.
- The order is Johnson's rule on the estimates, whatever the hours. Another order can finish sooner, unless both sides have the same timetable and days off.
- New hours, and marking or clearing today, apply from the minute in which they're saved. A past minute counts as worked on a page in hand just if its side was working by the hours and days off in force at that minute, even if the page was put back in hand by an undo. That decides whether it's overdue. The work still to do, the time to spare and the timeline go by the present hours and days off.
- A studio that was saved with one timetable has it on both sides. If it was saved by a release that didn't keep the hours worked, the hours that it had at the upgrade are taken to have applied until then.
- The timeline's rows run from the earlier side's opening to the later side's closing, for at most 24 hours. A row in which neither side works is left out. A lane is shaded while its side is off, and has no bars there, even for work that was checked in.
- The assistants are one team, with one page in hand in a chapter. Their estimate is how long the whole team needs.
- Each open chapter is planned as if it had the studio to itself, and the screens say so. A side can have a page in hand in each.
- The order is advice. The artist can start any page, and the assistants any that's inked. It then goes next after those already started.
- A page whose inking and backgrounds take equally long counts as quick inking. Pages that tie go by their numbers.
- The "No backgrounds" mark is in a page's dialog, and can be put on or taken off before or after the page is inked. Doing either twice changes nothing. Every member sees it there, on the page's tile and on the Estimates sheet. A page whose backgrounds are in hand or finished can't be marked.
- A marked page's backgrounds count as 0 hours and aren't a blank. The assistants' card leaves it out, and estimating or starting them is refused. An estimate that they already had is kept for when the mark comes off, and still counts in the guess for other pages.
- A page is finished when its backgrounds are, even at 0 hours. A marked page is finished as of its inking's finish, whenever it was marked and whatever the assistants' hours or queue, with no check-in of its own. Taking the mark off, or undoing that finish, reopens the page and its chapter.
- A finished chapter's date is that of the page that was finished last. If the server's clock was set back, that's the later of the assistants' last finish and the artist's last finish of a marked page.
- An estimate is from 0 to 99 hours. It can be changed until that work is finished.
- The sheet shows an entry at once. If it's refused, or the server is out of reach for 30 seconds, the cell goes back and the page says so.
- The sheet is sorted only when a heading is clicked, though its figures update at once. If its rows are no longer in the order of the heading that has the arrow, a click there sorts them again in the same direction. Otherwise a second click reverses them, and a third goes back to the page numbers. Pages that are added meanwhile go at the bottom.
- A time that's copied from the sheet reads as it's shown. If a note that's copied with it has a comma, a quotation mark or something like a formula, the cells are quoted for a spreadsheet.
- Once you've pressed the sheet or typed in it, it stays where it is in the window. When a warning above it comes or goes, the window scrolls by as much, or a gap is left above the sheet.
- A page with no estimate is planned at the average of that side's others, or at 3 hours if it has none.
- Work that has run past its estimate is planned to take 15 more minutes.
- If the server's clock is set back, the plan draws a check-in that's now in the future as if it had just been made, and none later than its page's next. The list of check-ins and a finished chapter's date keep their own times. The minutes that the clock goes back over come off a page in hand by its side's present working time, and count again as they pass.
- A finished inking can't be undone once the page's backgrounds have started.
- A chapter has 1 to 120 pages. A new deadline is in the future, and at most two years away.
- A page that's dropped and added again gets its note, its mark and both estimates back.
- The artist may delete a chapter that has work in it. Its estimates, check-ins and deadline go with it, for good.
- An invitation isn't mailed. It waits on the home screen of whoever signs in with that address. Capitals from A to Z make no difference, but any other letter does. Only an ASCII address can be invited. Someone who declines can be invited again.
- A team has at most 30 people, counting those who are invited. Only the artist sees the invited addresses.
- One person is the artist of at most 10 studios, and a studio keeps at most 250 chapters, counting the finished ones.
- A studio can only be deleted once it has no chapters.

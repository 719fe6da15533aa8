# Which Page to Ink Next

A progress board for a comic chapter. The artist inks each page's characters, and the assistants then finish its backgrounds, unless the artist marks it as having none. Each side has its own weekly timetable and days off, estimates its hours, and checks in as it works. The board orders the remaining pages by Johnson's rule, and shows the projected finish and every stretch when the assistants will have nothing to do. The editor follows along, and can move the deadline.

    stet run --watch    # serves it at http://127.0.0.1:8081, with no settings, and prints the mail
    stet test           # checks the code and runs its tests, which need Node 22.15 or later and Chromium
    stet prove          # proves the claims

Create an account with the code that's printed, start a studio, and invite your assistants and your editor by their email addresses. Anyone can join, and sees only the studios that they're in. [NOTES.md](NOTES.md) says who may do what, and lists the rules.

## What's proved
**Of the board that the server sends,** for any estimates, check-ins, timetables and days off. The two sides are the artist and the assistants. A side's working time is its timetable less its days off, in Japan. **Each chapter is planned as if it had the studio to itself,** so none of this holds across two open chapters.
- It lists each page once. The pages that the artist has started come first, in the order that they were started. The rest follow Johnson's rule, with ties by their numbers.
- If both sides have the same timetable and days off, no other order of those pages would finish the chapter sooner. **If they differ, another order may,** since the rule only looks at the estimates.
- Each unfinished page is planned exactly once, and neither side has two at a time. The assistants finish the page that they have in hand, and then take the others in the order of inking.
- A page's backgrounds are never shown before its inking's end, and no work ends before it begins, whether it's finished, in hand or planned. This holds in dates and times, whatever the two sides' hours, and even if the server's clock is set back.
- Work that isn't started is given its estimate, to the nearest minute, in its own side's working time. Finished work is given no more time.
- Planned work can run across its side's time off, but doesn't begin or end there. The exception is work that takes no time, which ends as soon as it's ready.
- The idle stretches cover just those of the assistants' working minutes before the finish in which they have no work. No stretch counts their time off in its length. That stretches never overlap, so that the total wait is right, is only tested.
- In their own working time, the artist is never planned to pause between pages, and the assistants never to be idle while an inked page waits for them.
- The projected finish is the first moment by which all the planned work is done, and the time to spare is the assistants' working minutes from then to the deadline.
- The board shows the "No backgrounds" mark on just the pages that have it. Their backgrounds count as 0 hours, and not as a blank.
- A marked page is finished when its inking is, and any other page when its backgrounds are.
- A chapter is called finished just when every one of its pages is. Its date is that of the page that was finished last. If the server's clock was set back, it may be another of its pages' dates.

The plan also rests on two figures that are only tested: the guess for a blank estimate, and the time that's left on a page in hand. And these proofs are about a board that is sent. That a member always gets one, and not an error, is only tested.

**Of the time worked on a page,** which is read from its side's punch clock, a running count of that side's working minutes:
- It's nothing at the page's start, and then grows by just the minutes in which that side works, by the hours and days off then in force, as long as the server's clock isn't set back.
- New hours or days off leave it as it was at that minute, for every page, including one that an earlier release saved.
- Upgrading a studio that had one timetable gives it to both sides, and leaves every page's time as it was.

That the board takes this time from the right check-in and the right side's clock, and works out what's left and what's overdue from it, is only tested.

**Of every change that the server saves,** whichever call makes it:
- Nobody outside a studio changes its settings or its chapters.
- Only the artist changes the inking's estimates and check-ins, and only an assistant the backgrounds'. So an editor can't mark work done. Finished work keeps its estimate.
- Only the artist puts a page's mark on or takes it off. While it's on, the estimate for that page's backgrounds doesn't change.
- Only the artist changes a studio's name, its timetables or the artist's days off. An assistant can change the assistants' days off and nothing else there, and an editor nothing.
- A day off is marked or cleared only from today to 731 days ahead, and none is added beyond a side's 100th from today on.
- No change to a studio, such as new hours or a day off, alters the time already worked on any of its pages.
- A check-in has its caller's name, the server's time and its side's punch clock's reading, and is never rewritten. Only a side's latest can be taken back, within 15 minutes by the server's clock. So a started page keeps its place and stays in its chapter, unless its start is undone in that time, or the whole chapter is deleted.
- A page's backgrounds aren't started unless its inking is finished, and no page has both a mark and backgrounds that are started. Only a chapter's own pages are started, and each side starts one at most once. The board's proofs rest on these, so they're also checked on the saved chapters when a new build first starts.
- Only the artist or an editor opens a chapter, and it starts with no estimates or check-ins. Only the artist writes its notes, changes its title or length, or deletes it.
- Only an editor moves a deadline. A new deadline is in the future, and at most 731 days away.
- Nobody joins a studio except by starting it or by its artist's invitation, and in the role that was offered. An account is saved with the address that it signed up with, apart from ASCII capitals, and that's never edited. A studio keeps its artist, isn't deleted while it has chapters, and takes its team and invitations with it.
- Nobody starts an 11th studio of their own, opens a studio's 251st chapter, or invites a team's 31st person. Nothing limits the number of accounts.

The server checks these again as it saves. They trust Stet's libraries to say who is calling, and to store the rows.

**Of who sees what:**
- Someone outside a studio who asks for its board, its settings or its team gets exactly the refusal that they'd get if it didn't exist. This says nothing of how long that takes.
- The home screen lists only studios that its reader is in, and a team's list has the invited addresses only for its artist.
- The server's code can look inside a saved studio or chapter only through the check for a member, the check for an invitation, or the rules above. That someone who is only invited can't see into a chapter is only tested. Teams, invitations and people's addresses aren't locked in this way, so the two lines above are all that's proved about who sees them.

## What's only tested
- The guess for a blank estimate, the time that's left on a page in hand and whether it's overdue, the page that an idle stretch waits for, the time that the order saves, and the times shown for work that has started. Generated histories compare all of these with a plain model, through undos, cleared estimates, marks, and changes of length, either side's hours, days off and the clock. Other tests use plans that were worked by hand.
- That a fair change is accepted, and saves what was asked for, through races, lost replies, crashes and restarts. Only the checks on which pages can be started or marked, and which dates can be marked off, are proved exact.
- That nothing else gives a studio away, such as a refused change, or a count on an outsider's own screens. Scenes are played with and without the secret, and compared.
- That changing the hours over and over saves no more than changing them once.
- That signing up takes the code that was mailed to the address.
- That a studio and a chapter which earlier releases saved can be read, from bytes that they wrote.
- The lists of latest check-ins and of days off, the counts of finished pages and of other open chapters, the warning of a guess, the chapters on the home screen, and everything that the page does with what it's sent, including how it writes a date, and that the assistants' card leaves out a marked page. The timeline's bars and shading are tested on generated timetables and days off. Tests in Chromium check that the timeline, the days off and dates with a year fit a phone, and that no page's number on the timeline is cut off by its bar or covered by another.
- That a click or a tap on the Estimates sheet chooses the cell that it began on, that no entry moves the sheet's rows, and that shown and copied times are whole and in Japan time. Tests in Chromium draw windows, scroll positions and presses while other people make changes, and try each heading and several time zones. Touch is emulated, and a real phone with its keyboard hasn't been tried.

## The code
- src/ is the server. Start with state.stet, studio_rules.stet and chapter_rules.stet for the data and its rules, and access.stet for who sees what. studio.stet has the punch clocks. A plan goes through workload, johnson, schedule, forecast and board, in that order, and stopwatch.stet turns each side's minutes into moments. optimality.stet is the proof that it's the soonest when both sides keep the same hours, and privacy.stet that outsiders are refused. plain_studio.tests is the model for the histories in forecast.tests.
- site/ is the page, which starts in site/src/app.stet. share/ has what both need, such as the work clock. working_hours.stet has a timetable's, and working_time.stet takes out the days off. Their proofs are in open_minutes.stet and working_minutes.stet.
- The page uses Stet's look, its data grid, dialogs, tabs, toasts, tooltips and icons. site/src/sheet/steady.stet keeps the grid from moving under the pointer. It leaves out extra/sortable, since the rule decides the order and nobody drags pages, and extra/zoomable, since the timeline wraps by day and fits a phone. The team and the days off are plain lists, with nothing to sort or filter.

## Putting it online
Stet's pages are experimental, and `stet doc KNOWN.pages` lists their known bugs.

For a hosting service, run `stet release --verify --target x86_64-linux-gnu` and then `stet deploy docker`, which adds a Dockerfile and out/backup. Ship everything in out/, and give it these settings. `stet doc DEPLOY BACKUPS` has the rest.
- HOST=0.0.0.0 serves other machines, and PORT is 8080 by default. HOSTS lists the names that people call it by, separated by commas, such as notes.example.com or a router's nas.lan or nas.fritz.box. The server refuses any other, apart from an address or a local name such as localhost.
- STET_BEHIND_PROXY=https says that a proxy in front of it handles TLS. With no proxy, as on a local network, set it to `none`. Passwords and cookies then travel unencrypted.
- DATA is the folder that it saves in, which has to be on a disk that lasts. After the first start, set DATA_THERE=1, so that it won't start empty if that disk is missing. Back it up with `out/backup --from FOLDER --to NEW_FOLDER`, and never with cp.
- SMTP is the mail relay's HOST:PORT, and SMTP_LOGIN is user:password@HOST if it needs a login. MAIL_FROM is the sender's address, and SITE_URL is where a mail's links lead.

**Anyone can join, and one account can store about 200 MB.** That's 10 studios of 250 chapters, each with 120 pages of the longest notes and all of the artist's check-ins. The server keeps it all in memory, where it takes about 250 MB, and its log takes more of the disk for a while. Past days off are kept too, which adds at most one date a day for each side. There's no admin and no limit on accounts, so a few could fill a small server. Watch its memory and its disk.

Back up the data before you upgrade. A release without the "No backgrounds" mark refuses a chapter that this one has saved, so going back to it takes the backup.

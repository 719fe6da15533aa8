# Which Page to Ink Next

This is a progress board for a comic chapter. The artist inks each page's characters, and the assistants then finish its backgrounds. Both sides estimate their hours for each page, and check in as they work. The board tells the artist which page to ink next, to keep the assistants supplied with work. It uses Johnson's rule, which puts quick inking first and quick backgrounds last. The editor sees the projected finish and every stretch when the assistants will have nothing to do, and can move the deadline.

## Your first chapter
You'll play Aoi, the artist, and Ken, her assistant. Give Ken another browser or a private window, so that both can be signed in.

1. **Start the server.** Run `stet run --watch` in this folder, and open http://127.0.0.1:8081. It needs no settings. It saves in data/, and prints its mail in the terminal.
2. **Join as Aoi.** Press "Create an account", enter `aoi@example.com`, `Aoi` and a password such as `a-password`, and press "Join". Type in the code that the terminal prints under "Your code to join", and press "Join" again.
3. **Start a studio.** Enter `Harbor Lights` as its name, and press "Start as its artist". Under "Their email", enter `ken@example.com`, and press "Invite". You'd invite an editor here too.
4. **Join as Ken** in his window, in the same way, with `ken@example.com`. Aoi's invitation is on his first screen, so press "Join" there.
5. **Open a chapter.** As Aoi, press "New chapter". Enter the title `Low Tide`, 3 pages and a deadline a week from today, and press "Open chapter". The board warns that its plan is partly a guess.
6. **Estimate the inking.** As Aoi, open the "Estimates" tab, and click page 1's "Inking (h)" cell. Type `5`, `3` and `1`, with Enter after each.
7. **Estimate the backgrounds.** As Ken, open Low Tide and its "Estimates" tab, and click page 1's "Backgrounds (h)" cell. Type `1`, `4` and `3` in the same way.
8. **Read the order** on the "Board" tab, in both windows. It's pages 3, 2 and 1, which finishes 5h sooner than going by their numbers. The assistants will wait 2h, in 2 stretches. The dates depend on when you try this, since both sides start out working from 10:00 to 22:00 every day, Japan time.
9. **Check in.** Aoi's card says "Ink next: page 3", so press "Start page 3". Ken's board then shows "Inking page 3". Once Aoi presses "Finish page 3", his card says "Ready now: page 3", and he can start it.

Each side's weekly hours and days off are under "Team and hours" on the first screen. Pressing a page on the board opens it, and the artist can mark it there as having "No backgrounds". [NOTES.md](NOTES.md) says who may do what, and has the other rules.

## What's proved
Run `stet prove` to check these. The two sides are the artist and the assistants.

**The plan.** These hold of every board that the server sends, for any estimates, check-ins, hours and days off. Each chapter is planned as if it had the studio to itself, so none of them holds across two open chapters.
- The board lists each page once. Those that the artist has started come first, in the order that they were started, and the rest follow Johnson's rule.
- If both sides have the same hours and days off, no other order of the rest would finish sooner. If they differ, another order may.
- A page's backgrounds are never shown before its inking ends, and neither side is planned to have two pages at once.
- Work that isn't started is given its estimate, to the nearest minute, in its own side's working time. The artist is never planned to pause between pages in that time, nor the assistants while an inked page waits.
- The projected finish is the first moment by which all the planned work is done. The assistants' waits cover just those of their working minutes before then in which they have no work.
- A page that's marked "No backgrounds" is finished when its inking is, and any other when its backgrounds are. A chapter is called finished just when all of its pages are.

**The time worked on a page** grows by just the minutes in which its side works, unless the server's clock is set back. New hours or days off never change the time that's already been worked. That the board reads this time from the right check-in and the right side is only tested.

**Every change that the server saves** follows these rules, and is checked again as it's saved. The proofs trust Stet's libraries to say who is calling, and to store the rows.
- Nobody outside a studio changes its settings or its chapters, and nobody joins one except by starting it or in the role that its artist offered.
- Only the artist changes the inking's estimates and check-ins, and only an assistant the backgrounds'. Only an editor moves a deadline.
- Only the artist changes a studio's settings, or a chapter's title, length, notes and marks, except that an assistant can change the assistants' days off.
- A check-in has its real author and time, and only a side's latest can be undone, within 15 minutes. Otherwise a started page keeps its place for as long as its chapter exists.
- Backgrounds aren't started on a page that isn't inked, or that's marked.
- No change goes past the limits on studios, chapters, invitations, deadlines and days off.

**Who sees what.** An outsider who asks for a studio's board, settings or team gets exactly the refusal that they'd get if it didn't exist, though nothing is proved about how long that takes. The first screen lists only its reader's studios, and a team's list has the invited addresses only for its artist.

## What's only tested
Run `stet test` to check these. It needs Node 22.15 or later, and Chromium.
- The plan rests on the guess for a blank estimate, and on the time that's left on a page in hand. Generated histories compare those with a plain model, along with what's overdue, the time that the order saves, the page that a wait is for, and the times shown for started work.
- Other tests check that waits never overlap, so that their total is right.
- A member always gets a board, and a fair change is accepted and saves what was asked for. That's tested through races, lost replies, crashes and restarts.
- Nothing else, such as a refused change or an invitation, gives away what's in a chapter. Signing up takes the mailed code.
- Studios and chapters that earlier releases saved can still be read, and changing the hours again and again saves no more than changing them once.
- The board's other lists, counts and warnings are only tested, and so is all that the page does with what it's sent. That includes the timeline, the Estimates sheet, how times are written, and the example above. Touch is emulated, and a real phone hasn't been tried.

## Known limits
- An address with / or ? in it can join, but can't be invited.
- An invitation doesn't show its sender's address, so a stranger's can look just like the artist's.
- On the Estimates sheet, Enter doesn't move past a marked or finished page, and full-width digits are refused.
- Start in a page's dialog doesn't save an estimate that's typed above it, so press Save first.
- Inking with no time left is planned as done even on the artist's day off, which can hide a wait.
- The time to spare is in the assistants' hours, even when the last work is the artist's.
- After midnight, a night worker can't clear the day off that they're in.

## The code
The server is in src/, the page is in site/, and what both need is in share/. [AGENTS.md](AGENTS.md) says where to find things, and how to change them.

The page uses Stet's look, its data grid, dialogs, tabs, toasts, tooltips and icons. It leaves out extra/sortable, since the rule decides the order and nobody drags pages, and extra/zoomable, since the timeline wraps by day and fits a phone. The team and the days off are plain lists, with nothing to sort or filter.

## Putting it online
Stet's pages are experimental, and `stet doc KNOWN.pages` lists their known bugs.

For a hosting service, run `stet release --verify --target x86_64-linux-gnu` and then `stet deploy docker`, which adds a Dockerfile and out/backup. Ship everything in out/, and give it these settings. `stet doc DEPLOY BACKUPS` has the rest.
- HOST=0.0.0.0 serves other machines, and PORT is 8080 by default. HOSTS lists the names that people call it by, separated by commas, such as notes.example.com or a router's nas.lan or nas.fritz.box. The server refuses any other, apart from an address or a local name such as localhost.
- STET_BEHIND_PROXY=https says that a proxy in front of it handles TLS. With no proxy, as on a local network, set it to `none`. Passwords and cookies then travel unencrypted.
- DATA is the folder that it saves in, which has to be on a disk that lasts. After the first start, set DATA_THERE=1, so that it won't start empty if that disk is missing. Back it up with `out/backup --from FOLDER --to NEW_FOLDER`, and never with cp.
- SMTP is the mail relay's HOST:PORT, and SMTP_LOGIN is user:password@HOST if it needs a login. MAIL_FROM is the sender's address, and SITE_URL is where a mail's links lead.

**Anyone can join, and one account can store about 200 MB.** That's 10 studios of 250 chapters, each with 120 pages of the longest notes and all of the artist's check-ins. The server keeps it all in memory, where it takes about 250 MB, and its log takes more of the disk for a while. Past days off are kept too, which adds at most one date a day for each side. There's no admin and no limit on accounts, so a few could fill a small server. Watch its memory and its disk.

Back up the data before you upgrade. A release without the "No backgrounds" mark refuses a chapter that this one has saved, so going back to it takes the backup.

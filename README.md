# Which Page to Ink Next

A progress board for a comic chapter. The artist inks each page's characters, and the assistants then finish its backgrounds. Both sides estimate their hours and check in as they work. The board orders the remaining pages by Johnson's rule, and shows the projected finish and every stretch when the assistants will have nothing to do. The editor follows along, and can move the deadline.

    stet run --watch    # serves it at http://127.0.0.1:8081, with no settings, and prints the mail
    stet test           # checks the code and runs its tests, which need Node 22.15 or later and Chromium
    stet prove          # proves the claims

Create an account with the code that's printed, start a studio, and invite your assistants and your editor by their email addresses. Anyone can join, and sees only the studios that they're in. [NOTES.md](NOTES.md) says who may do what, and lists the rules.

## What's proved
**Of the plan,** in working minutes, given how much work each page has left:
- The pages that are reordered are just those that the artist hasn't started. They follow Johnson's rule, and no other order of them would finish the chapter sooner.
- The started pages stay ahead of them, in the order that the planner is given.
- Backgrounds never begin before the page's inking ends, and neither side has two pages at once.
- The idle stretches are exactly the minutes before the finish in which the assistants have no work.

**Of every change that the server saves,** whichever call makes it:
- Only the artist changes the inking's estimates and check-ins, and only an assistant the backgrounds'. So an editor can't mark work done.
- Only an editor moves a deadline, and only the artist edits or deletes a chapter.
- A page's backgrounds aren't started unless its inking is finished.
- A started page keeps its place and stays in its chapter, unless its start is undone within 15 minutes, or the whole chapter is deleted.
- Nobody joins a studio except by starting it or by its artist's invitation, and in the role that was offered.

## What's only tested
- Working out what's left of each page, the order that the started pages are given in, and turning working minutes into dates and times. These are tried on generated histories, and against plans that were worked by hand.
- That outsiders see nothing of a studio. Its chapters are private rows, and the compiler limits which functions can open one, but what each query sends is tested.
- That a fair change is accepted and saved, through races, lost replies, crashes and restarts.
- Everything that the page shows.

## The code
- src/ is the server. Start with state.stet and chapter_rules.stet for the data and its rules, and access.stet for who sees what. A plan goes through workload, johnson, schedule, forecast and board, in that order, and optimality.stet is the proof that it's the soonest.
- site/ is the page, which starts in site/src/app.stet. share/ has what both need, such as the work clock.
- The page uses Stet's look, its data grid, dialogs, tabs, toasts, tooltips and icons. It leaves out extra/sortable, since the rule decides the order and nobody drags pages, and extra/zoomable, since the timeline wraps by day and fits a phone.

## Putting it online
Stet's pages are experimental, and `stet doc KNOWN.pages` lists their known bugs.

For a hosting service, run `stet release --verify --target x86_64-linux-gnu` and then `stet deploy docker`, which adds a Dockerfile and out/backup. Ship everything in out/, and give it these settings. `stet doc DEPLOY BACKUPS` has the rest.
- HOST=0.0.0.0 serves other machines, and PORT is 8080 by default. HOSTS lists the names that people call it by, separated by commas, such as notes.example.com or a router's nas.lan or nas.fritz.box. The server refuses any other, apart from an address or a local name such as localhost.
- STET_BEHIND_PROXY=https says that a proxy in front of it handles TLS. With no proxy, as on a local network, set it to `none`. Passwords and cookies then travel unencrypted.
- DATA is the folder that it saves in, which has to be on a disk that lasts. After the first start, set DATA_THERE=1, so that it won't start empty if that disk is missing. Back it up with `out/backup --from FOLDER --to NEW_FOLDER`, and never with cp.
- SMTP is the mail relay's HOST:PORT, and SMTP_LOGIN is user:password@HOST if it needs a login. MAIL_FROM is the sender's address, and SITE_URL is where a mail's links lead.

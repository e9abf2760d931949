# Who Covers the Valley

An ambulance standby board. It shows which districts have no free crew nearby, which rely on just one, and the single move that would cover the most of them. It plans around crews that are already on the way, so one move can be requested after another. It spares a crew that has just moved, unless only such a crew can make the best move. Crews report from a phone with one press, dispatchers request moves, and a supervisor lists the districts, posts, drive times and crews. It holds nothing about calls or patients. NOTES.md has its rules.

A crew only sees a request while its screen is open, and there's no sound or push message. So use the board beside the radio, and not in its place.

With no signal, a phone keeps trying "busy", "on a break" and "off duty", and says which presses haven't been sent. Closing, reloading or leaving the crew's screen loses what's waiting, and so does the end of the sign-in. A late press meets the same rules as any held-up report, so a late "busy" is saved even over a crewmate's newer report, and the crew then has to say again that it's free.

A "free" or an arrival gives up after 30 seconds without an answer, counted from its turn, and the phone says that it wasn't confirmed. It can't always know whether the press was saved, or stop one that's still on its way. If that reaches the server after all, it meets the rules for any held-up report: it's saved unless the crew has reported or been moved since.

## Starting it
    ADMIN_EMAIL=you@example.com ADMIN_PASSWORD=a-long-password stet run --watch

Open http://127.0.0.1:8081 and sign in with those, as the first supervisor. Fill in **Setup**, where a drive with no time counts as a guess of 15 minutes, and then invite people under **People** and put them on crews. To try a crew's side alone, put yourself on one. `stet run` prints the mail that it would send, and needs Node 22.15 or later.

Anyone can create an account, but sees nothing until a supervisor gives them a role. Supervisors can demote or disable each other.

A sign-in ends after 30 days without use, or 365 days after it began, whichever comes first. An open board or crew's screen counts as use, but the 365 days can still run out in the middle of a shift. Disabling someone signs them out at once.

## What's proved, and what's tested
The proofs are about the server: what it saves, and what it answers from that. They take Stet's word for its store, its clock and who is signed in, and say nothing of a call that panics or can't be saved. Three things that every rule below rests on are only tested:
- The page, both in what it draws and in whether a tap sends the report that was meant. NOTES.md's rule on "We're busy" has a case where it may not.
- That Setup and People save what the supervisor entered, such as the districts that a post reaches.
- That only a supervisor gives roles.

A supervisor counts as a dispatcher throughout.

### Proved of what people are shown
These are in src/board.stet and src/moves.stet.
- The board has each district once, marked as having no crew, one or more. Only crews that are free at a post which reaches it count, so one in transit doesn't, and one that has just moved does. The district names just those crews, and just the ones on the way.
- The board has each crew once, with its saved status. A crew's screen has its own status (src/reports.stet).
- A crew in transit is due when its drive ends, and overdue from five minutes later. Until then it's *expected*. While any crew is expected, the board counts the districts that have neither a free crew nor an expected one.
- A crew is marked as having *just moved* exactly when its status began with an arrival, under 30 minutes ago.
- A move's benefit is the uncovered districts that it would cover, less those that it would leave uncovered. It gets no credit for a district that an expected crew will reach.
- A move's lists of districts are exact: those that it would gain, share with an expected crew, leave uncovered, leave uncovered during the drive, and leave on one crew. Its drive is the saved time, or else 15 minutes marked as a guess.
- If any move has a benefit above zero, there's a suggestion. No move has a greater benefit than the first one, or the same benefit and a shorter drive.
- Each suggested move leaves fewer districts uncovered than not making it, whether all, some or none of the expected crews arrive.
- No suggestion is for a crew that has just moved while another that hasn't is free at the same post.
- A free crew's own list has a move to every other post.

Only tested:
- The choice between moves with the same benefit and drive, and that the second and third suggestions are the next best, with crews that have just moved last.
- Which crews a move names as on the way or overdue, and the reason given for suggesting nothing.
- That an open board keeps up with the clock.
- The order of names, Setup's count of pairs with no time, the flag for a crew with nobody on it, and the districts on a crew's screen.

### Proved of reports and requests
These are in src/reports.stet and src/moves.stet. Each report, request and call-back raises a crew's *revision*, even a report that repeats its status. A screen is *up to date* if it sends back the latest revision, and *old* otherwise. That it sends the one that the person really saw is only tested (src/phone/reading.tests, src/dispatcher_marks.tests), and so is the wait after a supervisor moves a phone's buttons.
- A "busy" from anyone on the crew is saved if it reaches the server, however old the screen is.
- Any other report by the crew is saved if the screen is up to date, unless it names a post that has gone.
- Apart from the crew's own "busy", nothing from an old screen changes a crew's status.
- A dispatcher can mark a crew busy or off duty if their screen is up to date, or if that repeats the status.
- A request is refused unless the crew is free, the screen is up to date, and the benefit, the drive and the lists of districts are still true.
- A request for a move that's on the crew's list now is accepted. It sends that crew to that post, with that drive, and moves no other crew. It's only tested that a request is still accepted when all that has changed is that a crew it names is overdue (src/planning.tests).
- A call-back is accepted just when it's for the move that the dispatcher saw, and the crew is still on its way out.
- A report counts as an arrival just when the crew says that it's free at the post that it was sent or called back to. Repeating "free" there neither ends nor restarts its 30 minutes.
- Each change is saved in the log with what happened, to which crew and by whom. Listing, searching and wording those lines is only tested, and so is dropping them after a week.

### Proved of every change to the data, even by code that's added later
These are in src/rules.stet, and are checked on every save as well.
- Only a supervisor changes the districts, the posts, the drive times, the crews, who is on them, or someone else's name.
- Only someone on a crew can make it free or put it on a break. Only they or a dispatcher can make it busy or off duty.
- Only a dispatcher sends a crew, and only from the post where it's free, or back to the post that it left. A move under way keeps its minutes, and the way back has the same.
- Every change of status has a line in the log, under the account that made it. No line is edited, or removed before it's a week old.
- No crew is put at or sent to a post that doesn't exist, and nobody is put on a crew that doesn't.

These are checked on every save, and not proved: a post or a crew that's in use isn't removed, a post reaches only districts that exist, and a drive time is only kept for two posts that exist.

### Proved of who can see what
- Only a crew's own people and dispatchers can read its status, and only dispatchers can read the log (src/access.stet).
- Nobody else can work out a crew's status from what the server answers, even in a refusal, when they ask for the board, moves or their own crew, or send a report, a request or a call-back (src/privacy.stet). That proof leaves out the other routes, the log's lines, and how long an answer takes.

Every route is tested for leaks of a crew's status and of email addresses, and against each role (src/access.tests).

### Also tested
Races, held-up and lost requests, that a crew's last press stands on a poor signal and after an outage (src/phone/sending.tests), names that read the same, restarts, accounts, how long a sign-in lasts, and that someone who is disabled stays off every crew.

On a crew's phone, that no outage or change of status moves a button, that no message covers one, and that a request comes into view (src/phone/layout.tests). What it says of presses that get no answer is compared with a plain model (src/phone/giving_up.tests), and screens are checked for turning gray along generated paths between them (src/outages.tests).

Generated shifts are played against two plain models, in src/shift.tests and src/old_screens.tests, and the order of suggestions is compared with a third, in src/suggesting.tests. `stet test --scripts` also runs 300 districts, 60 posts, 60 crews and every drive time through the built server, takes all its advice, and has those crews arrive.

## Reading the code
- src/ is the server. Start with status.stet and state.stet for the data, rules.stet and access.stet for what's allowed, coverage.stet for the arithmetic, suggesting.stet for which moves are suggested, and then reports.stet, moves.stet and drives.stet.
- saved_spec.stet says what the saved rows mean, in the words that the claims use. Neither it nor any other `_spec` or `_proofs` file ever runs.
- site/src/ is the page, with a `_screen` file for each address. sending.stet sends a crew's presses, and contact.stet notices that the server is lost. share/ has what both sides use.
- The page uses Stet's data tables, dialogs, menus, tabs, toasts and MultiSelect. The board's tiles and crew list aren't data tables, since they have one fixed order and no columns. Nor is the board in resizable panes, since it has to stack on a phone. A crew's phone has its messages in a bar, and not in toasts, which would lie over its buttons.

## Putting it online
Stet's pages are experimental.

For a hosting service, run `stet release --verify --target x86_64-linux-gnu` and then `stet deploy docker`, which adds a Dockerfile and out/backup. Ship everything in out/, and give it these settings. `stet doc DEPLOY BACKUPS` has the rest.
- HOST=0.0.0.0 serves other machines, and PORT is 8080 by default. HOSTS lists the names that people call it by, separated by commas, such as notes.example.com or a router's nas.lan or nas.fritz.box. The server refuses any other, apart from an address or a local name such as localhost.
- STET_BEHIND_PROXY=https says that a proxy in front of it handles TLS. With no proxy, as on a local network, set it to `none`. Passwords and cookies then travel unencrypted.
- DATA is the folder that it saves in, which has to be on a disk that lasts. After the first start, set DATA_THERE=1, so that it won't start empty if that disk is missing. Back it up with `out/backup --from FOLDER --to NEW_FOLDER`, and never with cp. A release from before "Just moved" refuses this one's data, so going back to one takes a backup.
- ADMIN_EMAIL and ADMIN_PASSWORD add the first supervisor. Use an address that's yours, since its mail can reset the password. If no supervisor can sign in, a new address adds another.
- SMTP is the mail relay's HOST:PORT, and SMTP_LOGIN is user:password@HOST if it needs a login. MAIL_FROM is the sender's address, and SITE_URL is where a mail's links lead.

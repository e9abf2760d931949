# Who Covers the Valley

An ambulance standby board. It shows which districts have no free crew nearby, which rely on just one, and the single move that would cover the most of them. It plans around crews that are already on the way, so one move can be requested after another. It spares a crew that has just moved, unless only such a crew can make the best move. Crews report from a phone with one press, dispatchers request moves, and a supervisor lists the districts, posts, drive times and crews. It holds nothing about calls or patients. NOTES.md has its rules.

A crew only sees a request while its screen is open, and there's no sound or push message. So use the board beside the radio, and not in its place.

With no signal, a phone keeps trying "busy", "on a break" and "off duty", and says which presses haven't been sent. Closing, reloading or leaving the crew's screen loses what's waiting, and so does the end of the sign-in. A late press meets the same rules as any held-up report, so a late "busy" is saved even over a crewmate's newer report, and the crew then has to say again that it's free.

## Starting it
    ADMIN_EMAIL=you@example.com ADMIN_PASSWORD=a-long-password stet run --watch

Open http://127.0.0.1:8081 and sign in with those, as the first supervisor. Fill in **Setup**, where a drive with no time counts as a guess of 15 minutes, and then invite people under **People** and put them on crews. To try a crew's side alone, put yourself on one. `stet run` prints the mail that it would send, and needs Node 22.15 or later.

Anyone can create an account, but sees nothing until a supervisor gives them a role. Supervisors can demote or disable each other.

A sign-in ends after 30 days without use, or 365 days after it began, whichever comes first. An open board or crew's screen counts as use, but the 365 days can still run out in the middle of a shift. Disabling someone signs them out at once.

## What's proved, and what's tested
The proofs run from the saved rows to what a query or a mutation returns. They take Stet's word for its store, its clock and who is signed in, and say nothing of a call that panics or can't be saved. The page is only tested, both in what it draws and in what it sends back.

### Proved of what people are shown
- The board has each district once. It's marked uncovered, one crew or more by the number of crews that are free at a post which reaches it, so a crew in transit counts for nothing. It names just those crews, and just the ones that are on the way (src/board.stet).
- The board has each crew once, with its saved status. A crew member's screen has their own crew's (src/reports.stet).
- Each crew in transit is shown as due when the drive that was saved with its move ends, and as overdue from five minutes later. Until then it's *expected*. While any crew is, the board has the number of districts that have neither a free crew nor an expected one (src/board_spec.stet).
- The board lists a crew as having *just moved* exactly when its saved status began with an arrival, under 30 minutes ago (src/board_spec.stet). The claims on cover and on requests make no exception for such a crew.
- A move's benefit is how many more districts would be covered once the crew has arrived, less those of them that an expected crew will reach. Its lists have just the districts that it would gain, share with an expected crew, leave uncovered, leave uncovered during the drive, and leave on one crew. Its drive is the saved one, or else 15 minutes marked as a guess (src/plans_spec.stet).
- Each suggested move leaves fewer districts uncovered than not making it, whether all, some or none of the expected crews arrive. If any move has a benefit above zero, there's a suggestion. No move of any free crew has a greater benefit than the first one, or the same benefit and a shorter drive. A free crew's own list has a move to every other post (src/moves.stet).
- No suggestion is for a crew that has just moved while another that hasn't is free at the same post (src/plans_spec.stet).

Only tested: the order of names, the choice between moves with the same benefit and drive, that the second and third suggestions are the next best, with crews that have just moved last, which crews a move names as on the way or overdue, the reason given for suggesting nothing, that an open board keeps up with the clock, Setup's count of pairs with no time, the flag for a crew with nobody on it, and the districts on a crew's screen.

### Proved of reports and requests
These are in src/reports.stet and src/moves.stet. Each screen is given the crew's saved revision, and a revision only goes up. That a phone sends back the one that the crew has had time to read is only tested (src/presses.tests), and so is the wait after a supervisor moves its buttons (src/moved_buttons.tests).
- A "busy" from anyone on the crew that reaches the server is accepted and saved, however old the screen is. From a screen that's up to date, so is any other report by the crew, unless it names a post that has gone.
- Once a report, a request or a call-back has been accepted, no report or mark from an earlier screen can change the status, except a "busy" from someone on the crew. That holds even if the accepted report was a repeat.
- A dispatcher's mark is accepted if their screen is up to date, or if it repeats the status. That the board sends the revision from when they chose it is only tested (src/marks.tests).
- A request is refused unless the crew is free and hasn't reported or been moved since the dispatcher looked, and the benefit, the drive and the five lists of districts are still true. A move that's on the crew's list now is accepted, and sends that crew to that post, with that drive, and no other crew anywhere. That time alone refuses nothing else is only tested (src/planning.tests).
- A call-back is accepted just when it's for the move that the dispatcher saw, and that's still on its way out.
- A change of status is saved as an arrival just when the crew says that it's free at the post that it was sent or called back to. A repeat changes neither that nor its time.
- Each change's line in the log says what happened, to which crew and by whom. Putting that into words is only tested, and so is dropping it after a week.

### Proved of every mutation, including any that's added later
These are in src/rules.stet, and are checked on every save as well.
- Only a supervisor changes the districts, the posts, the drive times, the crews, who is on them, or someone else's name.
- Only someone on a crew can make it free or put it on a break. Only they or a dispatcher can make it busy or off duty.
- Only a dispatcher sends a crew, and only from the post where it's free, or back to the post that it left. A move under way keeps its minutes, and the way back has the same.
- Every change of status has a line in the log, under the account that made it. No line is edited, or removed before it's a week old.
- No crew is put at or sent to a post that doesn't exist, and nobody is put on a crew that doesn't.

These are checked on every save, and not proved: a post or a crew that's in use isn't removed, a post reaches only districts that exist, and a drive time is only kept for two posts that exist.

### Proved of who can see what
- A crew's status can only be read for its own people and for dispatchers, and the log only for dispatchers (src/access.stet).
- For anyone else, a crew's saved status makes no difference to the reply or the refusal from the board, the moves, their own crew's screen or a report (src/privacy.stet). That leaves out the other routes, the log's rows, and how long a reply takes.

Every route is tested for leaks of a crew's status and of email addresses, and against each role (src/access.tests).

### Also tested
Races, held-up and lost requests, that a crew's last press stands on a poor signal and after an outage (src/no_signal.tests), names that read the same, restarts, accounts, how long a sign-in lasts, and that someone who is disabled stays off every crew. Generated shifts are played against two plain models, in src/shift.tests and src/old_screens.tests, and the order of suggestions is compared with a third, in src/suggesting.tests. `stet test --scripts` also runs 300 districts, 60 posts, 60 crews and every drive time through the built server, takes all its advice, and has those crews arrive.

## Reading the code
- src/ is the server. Start with status.stet and state.stet for the data, rules.stet and access.stet for what's allowed, coverage.stet for the arithmetic, suggesting.stet for which moves are suggested, and then reports.stet, moves.stet and drives.stet.
- saved_spec.stet says what the saved rows mean, in the words that the claims use. Neither it nor any other `_spec` or `_proofs` file ever runs.
- site/src/ is the page, with a `_screen` file for each address. share/ has what both sides use.
- The page uses Stet's data tables, dialogs, menus, tabs, toasts and MultiSelect. The board's tiles and crew list aren't data tables, since they have one fixed order and no columns. Nor is the board in resizable panes, since it has to stack on a phone.

## Putting it online
Stet's pages are experimental.

For a hosting service, run `stet release --verify --target x86_64-linux-gnu` and then `stet deploy docker`, which adds a Dockerfile and out/backup. Ship everything in out/, and give it these settings. `stet doc DEPLOY BACKUPS` has the rest.
- HOST=0.0.0.0 serves other machines, and PORT is 8080 by default. HOSTS lists the names that people call it by, separated by commas, such as notes.example.com or a router's nas.lan or nas.fritz.box. The server refuses any other, apart from an address or a local name such as localhost.
- STET_BEHIND_PROXY=https says that a proxy in front of it handles TLS. With no proxy, as on a local network, set it to `none`. Passwords and cookies then travel unencrypted.
- DATA is the folder that it saves in, which has to be on a disk that lasts. After the first start, set DATA_THERE=1, so that it won't start empty if that disk is missing. Back it up with `out/backup --from FOLDER --to NEW_FOLDER`, and never with cp. A release from before "Just moved" refuses this one's data, so going back to one takes a backup.
- ADMIN_EMAIL and ADMIN_PASSWORD add the first supervisor. Use an address that's yours, since its mail can reset the password. If no supervisor can sign in, a new address adds another.
- SMTP is the mail relay's HOST:PORT, and SMTP_LOGIN is user:password@HOST if it needs a login. MAIL_FROM is the sender's address, and SITE_URL is where a mail's links lead.

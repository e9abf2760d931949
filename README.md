# Who Covers the Valley

This is a web app for an ambulance service's control room. Its board shows which districts have no free crew nearby, which rely on just one, and the single move of a free crew that would cover the most of them. It plans around crews that are already on the way, and spares a crew that has just moved unless only such a crew can make the best move. It holds nothing about calls or patients.

Three kinds of people use it:
- A **supervisor** lists the districts, the standby posts that reach them, the drive times and the crews, and gives people their roles. Supervisors can demote or disable each other.
- A **crew member** reports from a phone, with one press, that the crew is free at a post, busy, on a break or off duty.
- A **dispatcher** watches the board and requests moves, which the crew confirms when it arrives.

Read [Limits](#limits) before you rely on it. NOTES.md has its rules in full.

## Trying it
You need Stet, and Node 22.15 or later. Run this in the project's folder:

    ADMIN_EMAIL=you@example.com ADMIN_PASSWORD=a-long-password stet run --watch

In this example you play all three parts.

1. Open http://127.0.0.1:8081 and sign in with that address and password, as the first supervisor. The board says "The board isn't set up yet".
2. Press **Set it up**. Under **Districts**, add Abbey, Dale and Edge. Under **Posts**, add Depot, which reaches Abbey, and Summit, which reaches Dale and Edge. Under **Crews**, add Medic 1.
3. Open **People**, press the pencil on your own row, choose Medic 1 as your crew, and save. The **Board** now says "3 districts have no free crew" and "There's no free crew to move."
4. Open **My crew**, and press **Depot** under "We're free at". It says "Free at Depot" and "You're covering Abbey."
5. Open the **Board**. It says "2 districts have no free crew", and its best move is "Medic 1 from Depot to Summit". That's worth +1, since it covers Dale and Edge but leaves Abbey uncovered. The drive is "15 minutes (a guess)", because you haven't given it a time in **Setup**.
6. Press **Request this move**, and then **Request the move**. A crew in transit covers nothing, so the board says "3 districts have no free crew". It adds "Once all the expected crews arrive, 1 district will still have no free crew."
7. Open **My crew**, which says "Move to Summit", and press **We've arrived at Summit**.
8. Open the **Board**. It says "1 district has no free crew", and Medic 1 is "Free at Summit" and "Just moved". In place of a move, it says "No single move would cover more districts than it would leave uncovered."

To bring others in, invite them under **People** and put them on crews. `stet run` prints the mail that it would send. Anyone can also create an account, but sees nothing until a supervisor gives them a role.

## Limits
A crew only sees a request while its screen is open, and there's no sound or push message. So use the board beside the radio, and not in its place.

With no signal, a phone keeps trying "busy", "on a break" and "off duty" until the server answers, and lists the presses that haven't been sent. But:
- Closing, reloading or leaving the crew's screen loses what's waiting, and so does the end of the sign-in.
- Putting someone on another crew loses their waiting "busy".
- With no signal, an off-duty crew can't take back a waiting "busy".
- A late "busy" is saved even over a crewmate's newer report, and the crew then has to say again that it's free.
- A "free" or an arrival gives up after 30 seconds without an answer, counted from its turn, and the phone says that it wasn't confirmed. It can't always know whether the press was saved, or stop one that's still on its way. If that reaches the server after all, it's saved unless the crew has reported or been moved since.

A tap can go astray:
- A tap while the page is first loading is lost.
- With no signal, a tap on the app's name, or on a message that lies over it, takes a crew's buttons away until the signal is back.
- Just after a request has scrolled a crew's screen, a tap that was meant for a post may land on "We're busy", and counts.

Whoever runs the server should also know these:
- A sign-in ends after 30 days without use, or 365 days after it began, whichever comes first. An open board or crew's screen counts as use, but the 365 days can still run out in the middle of a shift. Disabling someone signs them out at once.
- After going back to a backup, an open phone may have its "free" refused until it's reloaded.
- A board left open through a release may keep an old "Best move" until it's reloaded.
- A release from before "Just moved" refuses this one's data, so going back to one takes a backup.
- The app is built on Stet's pages, which are experimental.

## What's proved, and what's tested
A rule that's *proved* holds for every input, and `stet prove --thorough` checks that. One that's only *tested* held in the cases that `stet test --thorough --scripts` tries.

The proofs are about the server: what it saves, and what it answers from that. They take Stet's word for its store, its clock and who is signed in, and say nothing of a call that panics or can't be saved. Every rule below rests on three things that are only tested:
- The page draws what the server said, and a tap sends the report that was meant, except as [Limits](#limits) says.
- Setup and People save what the supervisor entered, such as the districts that a post reaches.
- Only a supervisor gives roles.

A supervisor counts as a dispatcher throughout.

### Proved of what people are shown
These are in src/board.stet and src/moves.stet.
- The board has each district once, marked as having no crew, one or more. Only crews that are free at a post which reaches it count, so one in transit doesn't, and one that has just moved does. The district names just those crews, and just the ones on the way.
- The board has each crew once, with its saved status. A crew's screen has its own status (src/reports.stet).
- A crew in transit is due when its drive ends, and overdue from five minutes later. Until then it's *expected*. While any crew is expected, the board counts the districts that have neither a free crew nor an expected one.
- A crew is shown as having *just moved* exactly when its status began with an arrival, under 30 minutes ago.
- A move's benefit is the uncovered districts that it would cover, less those that it would leave uncovered. It gets no credit for a district that an expected crew will reach.
- A move's lists of districts are exact: those that it would gain, share with an expected crew, leave uncovered, leave uncovered during the drive, and leave on one crew. Its drive is the saved time, or else 15 minutes marked as a guess.
- If any move has a benefit above zero, there's a suggestion. No move has a greater benefit than the first one, or the same benefit and a shorter drive.
- Each suggested move leaves fewer districts uncovered than not making it, whether all, some or none of the expected crews arrive.
- There are at most three suggestions, each to a different post (src/suggesting.stet).
- No suggestion is for a crew that has just moved while another that hasn't is free at the same post.
- A free crew's own list has a move to every other post.

These are only tested:
- Ties between moves with the same benefit and drive are broken as NOTES.md says. The second and third suggestions are the next best, with crews that have just moved last.
- A move names the right crews as on the way or overdue, and the board gives the right reason for suggesting nothing.
- An open board keeps up with the clock.
- Names are in order, Setup counts the pairs with no time, a crew with nobody on it is flagged, and a crew's screen lists the right districts.

### Proved of reports and requests
These are in src/reports.stet and src/moves.stet. Each report, request and call-back raises a crew's *revision*, even a report that repeats its status. A screen is *up to date* if it sends back the latest revision, and *old* otherwise. It's only tested that a screen sends the one that the person really saw, and that a phone waits after a supervisor moves its buttons (src/phone/reading.tests, src/dispatcher_marks.tests).
- A "busy" from anyone on the crew is saved if it reaches the server, however old the screen is.
- Any other report by the crew is saved if the screen is up to date, unless it names a post that has gone.
- Apart from the crew's own "busy", nothing from an old screen changes a crew's status.
- A dispatcher can mark a crew busy or off duty if their screen is up to date, or if that repeats the status.
- A request is refused unless the crew is free, the screen is up to date, and the benefit, the drive and the lists of districts are still true.
- A request for a move that's on the crew's list now is accepted. It sends that crew to that post, with that drive, and moves no other crew. It's only tested that a request is still accepted when all that has changed is that a crew it names is overdue (src/planning.tests).
- A call-back is accepted just when it's for the move that the dispatcher saw, and the crew is still on its way out.
- A report counts as an arrival just when the crew says that it's free at the post that it was sent or called back to. Repeating "free" there neither ends nor restarts its 30 minutes.
- Each change is saved in the log with what happened, to which crew and by whom. Listing, searching and wording those lines is only tested, and so is dropping them after a week.

### Proved of every change to the data, even by code that's added later
These are in src/rules.stet, and are checked on every save as well.
- Only a supervisor changes the districts, the posts, the drive times, the crews, who is on them, or someone else's name.
- Only someone on a crew can make it free or put it on a break. Only they or a dispatcher can make it busy or off duty.
- Only a dispatcher sends a crew, and only from the post where it's free, or back to the post that it left. A move under way keeps its minutes, and the way back has the same.
- Every change of status has a line in the log, under the account that made it. No line is edited, or removed before it's a week old.
- No crew is put at or sent to a post that doesn't exist, and nobody is put on a crew that doesn't.

These are checked on every save, and not proved: a post or a crew that's in use isn't removed, a post reaches only districts that exist, and a drive time is only kept for two posts that exist.

### Proved of who can see what
- Only a crew's own people and dispatchers can read its status, and only dispatchers can read the log (src/access.stet).
- Nobody else can work out a crew's status from what the server answers, even in a refusal, when they ask for the board, moves or their own crew, or send a report, a request or a call-back (src/privacy.stet). That proof leaves out the other routes, the log's lines, and how long an answer takes.

Every route is tested for leaks of a crew's status and of email addresses, and against each role (src/access.tests).

### Also tested
Tests cover the example above (src/example.tests), races, held-up and lost requests, names that read the same, restarts, accounts and how long a sign-in lasts. They check that someone who is disabled stays off every crew, and that screens turn gray in an outage, along generated paths between them (src/outages.tests).

The tests in src/phone/ check that a crew's last press stands on a poor signal and after an outage. They also check that no outage or change of status moves a button, that no message covers one, and that a request comes into view. What a phone says of presses that get no answer is compared with a plain model.

Generated shifts are played against two plain models, in src/shift.tests and src/old_screens.tests, and the order of suggestions is compared with a third, in src/suggesting.tests. `stet test --scripts` also runs 300 districts, 60 posts, 60 crews and every drive time through the built server, takes all its advice, and has those crews arrive.

## Reading the code
- src/ is the server. Start with status.stet and state.stet for the data, rules.stet and access.stet for what's allowed, coverage.stet for the arithmetic, suggesting.stet for which moves are suggested, and then reports.stet, moves.stet and drives.stet.
- saved_spec.stet says what the saved rows mean, in the words that the claims use. Neither it nor any other `_spec` or `_proofs` file ever runs.
- site/src/ is the page, with a `_screen` file for each address. contact.stet keeps in touch with the server, and notices when it's lost. share/ has what both sides use.
- On a crew's phone, sending.stet queues the presses and delivery.stet gets each to the server. reading.stet gives the crew time to read news, and crew_notices.stet says which of Stet's notices it sees.
- The page uses Stet's data tables, dialogs, menus, tabs, toasts and MultiSelect. The board's tiles and crew list aren't data tables, since they have one fixed order and no columns. Nor is the board in resizable panes, since it has to stack on a phone. A crew's phone has its messages in a bar, and not in toasts, which would lie over its buttons.

## Putting it online
For a hosting service, run `stet release --verify --target x86_64-linux-gnu` and then `stet deploy docker`, which adds a Dockerfile and out/backup. Ship everything in out/, and give it these settings. `stet doc DEPLOY BACKUPS` has the rest.
- HOST=0.0.0.0 serves other machines, and PORT is 8080 by default. HOSTS lists the names that people call it by, separated by commas, such as notes.example.com or a router's nas.lan or nas.fritz.box. The server refuses any other, apart from an address or a local name such as localhost.
- STET_BEHIND_PROXY=https says that a proxy in front of it handles TLS. With no proxy, as on a local network, set it to `none`. Passwords and cookies then travel unencrypted.
- DATA is the folder that it saves in, which has to be on a disk that lasts. After the first start, set DATA_THERE=1, so that it won't start empty if that disk is missing. Back it up with `out/backup --from FOLDER --to NEW_FOLDER`, and never with cp.
- ADMIN_EMAIL and ADMIN_PASSWORD add the first supervisor. Use an address that's yours, since its mail can reset the password. If no supervisor can sign in, a new address adds another.
- SMTP is the mail relay's HOST:PORT, and SMTP_LOGIN is user:password@HOST if it needs a login. MAIL_FROM is the sender's address, and SITE_URL is where a mail's links lead.

# Who Covers the Valley

An ambulance standby board. It shows which districts have no free crew nearby, which rely on just one, and the single move that would cover the most of them. Crews report from a phone with one press, dispatchers request moves, and a supervisor lists the districts, posts and crews. It holds nothing about calls or patients. NOTES.md has its rules.

A crew only sees a request while its screen is open, and there's no sound or push message. So use the board beside the radio, and not in its place.

## Starting it
    ADMIN_EMAIL=you@example.com ADMIN_PASSWORD=a-long-password stet run --watch

Open http://127.0.0.1:8081 and sign in with those, as the first supervisor. Fill in **Setup**, and then invite people under **People** and put them on crews. To try a crew's side alone, put yourself on one. `stet run` prints the mail that it would send, and needs Node 22.15 or later.

Anyone can create an account, but sees nothing until a supervisor gives them a role. Supervisors can demote or disable each other.

## What's proved, and what's tested
`stet prove` shows these for every valley (src/coverage.stet). Reading the valley from the store, picking the three moves to show from the ranked list, and drawing the answers are only tested.
- A district's count of crews is the number that are free at a post which reaches it, so a crew in transit counts for nothing.
- A move's benefit is how many more districts would be covered once the crew has arrived.
- Each suggested move would cover more districts than are covered now. If any move would, there's a suggestion, and no move beats the first one.

It shows these for every mutation (src/rules.stet).
- Only a supervisor changes the districts, the posts, the crews or who is on them.
- Only someone on a crew can make it free or put it on a break. Only they or a dispatcher can make it busy or off duty.
- Only a dispatcher sends a crew, and only from the post where it's free, or back to the post that it left.
- Every change of status has a line in the log. What the line says is only tested.

It also shows that a crew's status can only be read for its own people and for dispatchers, and the log only for dispatchers (src/access.stet). That no reply gives them away by another route is tested.

These are checked on every save, and not proved: the log names the right account and isn't rewritten, and nothing refers to a district, a post or a crew that has gone.

These are tested: that an out-of-date request or report is refused while a fresh one or a "busy" is accepted, the choice between equal moves, races, lost replies, restarts, accounts, and all that the page shows. `stet test --scripts` also runs 300 districts, 60 posts and 60 crews through the built server.

## Reading the code
- src/ is the server. Start with status.stet and state.stet for the data, rules.stet and access.stet for what's allowed, coverage.stet for the arithmetic, and then reports.stet and moves.stet.
- site/src/ is the page, with a `_screen` file for each address. share/ has what both sides use.
- The page uses Stet's data tables, dialogs, menus, tabs, toasts and MultiSelect. The board's tiles and crew list aren't data tables, since they have one fixed order and no columns. Nor is the board in resizable panes, since it has to stack on a phone.

## Putting it online
Stet's pages are experimental.

For a hosting service, run `stet release --verify --target x86_64-linux-gnu` and then `stet deploy docker`, which adds a Dockerfile and out/backup. Ship everything in out/, and give it these settings. `stet doc DEPLOY BACKUPS` has the rest.
- HOST=0.0.0.0 serves other machines, and PORT is 8080 by default. HOSTS lists the names that people call it by, separated by commas, such as notes.example.com or a router's nas.lan or nas.fritz.box. The server refuses any other, apart from an address or a local name such as localhost.
- STET_BEHIND_PROXY=https says that a proxy in front of it handles TLS. With no proxy, as on a local network, set it to `none`. Passwords and cookies then travel unencrypted.
- DATA is the folder that it saves in, which has to be on a disk that lasts. After the first start, set DATA_THERE=1, so that it won't start empty if that disk is missing. Back it up with `out/backup --from FOLDER --to NEW_FOLDER`, and never with cp.
- ADMIN_EMAIL and ADMIN_PASSWORD add the first supervisor. Use an address that's yours, since its mail can reset the password. If no supervisor can sign in, a new address adds another.
- SMTP is the mail relay's HOST:PORT, and SMTP_LOGIN is user:password@HOST if it needs a login. MAIL_FROM is the sender's address, and SITE_URL is where a mail's links lead.

# Reviews

## 2027-01-09, at 4a5791e

Three bugs, all on a crew's phone. Each was seen with the built server and Chromium, by touch on a 390 by 800 screen, in the valley of src/fixture.tests. I found no wrong answer in cover, suggestions, requests or who may do what.

### Bugs, worst first

**1. As the signal comes or goes, a tap on "We're busy" is saved as "free" at some post, or is lost.**
- Input: Medic 1 is free at Ford, and its phone is offline until the screen turns gray. Bring the signal back. A quarter of a second after the warning goes, tap where "We're busy" was, 15 pixels below its middle.
- Right answer: the crew is busy, or the press is refused with a reason. NOTES.md says that a crew can always say that it's busy, and guards against buttons that move under a finger for a report, a request or a supervisor's change.
- What it did: every button jumped up 83 pixels, and the tap was saved as "Medic 1 became free at Depot", with no warning. So a crew that has gone on a call counts as cover, at a post where it has never been.
- The buttons jump down as the screen turns gray. A quarter of a second after that, a tap on the middle of where "We're busy" had been did nothing, and Medic 1 stayed free at Ford. A tap where "Summit" had been was saved as "free at Depot".

**2. On a dead signal, "free" and "We've arrived" say "Still trying" for as long as it lasts, and then aren't sent.**
- Input: the phone seems to be online, but its requests get no answer. In a scene, that's `cab.set_network(:lost_request(test_server.every_time), only: "/_calls/")`. A busy crew presses "We're free at Ford". Wait ten minutes, and bring the signal back.
- Right answer: NOTES.md says that "free" gives up after 30 seconds with no signal, and says so. It does when the phone knows that it's offline.
- What it did: at 45 seconds and at ten minutes the phone said "Not sent yet: free at Ford. Still trying. Keep this screen open." Only once the signal was back did it say "That didn't get through, and wasn't saved", and the crew stayed busy. Chromium did the same after three minutes, and after two with "We've arrived at Summit", which left the crew in transit. A crew that trusts those words and puts the phone down isn't counted as cover.

**3. After the server goes back to a backup, an open phone can't say that it's free.**
- Input: Medic 1 is free at Depot, with its screen open. Stop the server, copy its data folder, and start it. Press "busy", "free at Ford" and "on a break". Stop the server, put the copy back, and start it. Once the phone shows "Free at Depot" again, press "We're free at Ford".
- Right answer: it's saved, since the screen is up to date and nobody has reported since.
- What it did: "That wasn't saved, because Medic 1 is now free at Depot. Check, and try again." Trying again got the same. "Busy" was saved, and then "free" was refused twice more, which left the crew out of cover. A reload ended it, but nothing says to reload.
- I restored a copy of the stopped server's folder, as a disk's snapshot would. I didn't try one made by out/backup, which takes a release.

### For the owner to decide
- **A second tap on "We've arrived" can put the crew on a break.** With replies a second and a half late, I tapped it again 0.2 seconds after the screen changed. "We're on a break" had taken its place, and was saved. NOTES.md lets a phone's own presses through. Should they get time to be read too?
- **A "busy" that meets a request has to be pressed again.** A quarter of a second after "Move to Summit" showed, a tap where "We're busy" had been got "That changed just as you pressed it, so nothing was done", and the crew stayed in transit.
- **Tapping the app's name with no signal takes the crew's buttons away,** so it can't press "busy" there. A "busy" that was already waiting still went.
- **A reload with no signal loses a waiting "busy",** as README.md says, and the crew stays on the board as cover. Chromium asked first, and the next page said that the change wasn't saved.
- **A late "busy" undoes a crewmate's newer "free", and ends a move that was requested since,** as README.md and NOTES.md allow. The log says that it did.
- **A crew that has just moved stays first if only it can make the best move,** which is the open question in NOTES.md. In the random steps below, that put it ahead of another crew's helpful move in 267 of the 3,070 states that had a suggestion.
- **A few odd characters still get past the rule on names.** "Medic 1" followed by U+0001 or U+2800 (a blank Braille cell) is accepted beside "Medic 1", and so is a name that's only U+3164. It takes a supervisor pasting one.

### Tried, and found right
- 4,000 random reports, requests, call-backs and arrivals, with many ties. After each, the suggestions and the crews that had just moved matched a model written for this review. No time passed in those, so overdue crews and the 30 minutes were only read.
- 100 races of two requests, a third of them with a "busy" too, and a restart after a kill.
- A visitor, a newcomer, another crew and a dispatcher, on ten calls. Inviting or withdrawing someone who has an account, and a second ADMIN_EMAIL.
- A "busy" through 75 seconds of a proxy's 404, 500, 502, 503 or 504, with its reply lost, and held up for 90 seconds. Each was saved once.
- Two supervisors on one drive time, a district removed under an open post, drives of 0, 1.5, 180 and 181 minutes, and odd pages of the log.
- 600 districts, 100 posts and 100 crews, with names of 40 characters and 30,000 lines of log. Suggestions took 132 ms, and the other calls that I timed 30 ms or less.

## 2027-01-09, a second look, at da6a5d8

Two more bugs, both on the page. Each was seen with the built server and Chromium, in the valley of src/fixture.tests. The code hasn't changed since the review above, and I didn't repeat its cases.

### Bugs, worst first

**1. With many posts, a request doesn't show on an open phone, and the crew can end the move without having seen it.**
- Input: add posts until there are 20, with names that sort before Summit. On a 390 by 800 screen, Medic 1 scrolls down just far enough to tap "Summit", and leaves the screen open. Dee sends it to Depot. A minute later, the crew taps "Summit" again.
- Right answer: the phone shows "Move to Depot". README.md asks only that the screen be open for a crew to see a request. NOTES.md says that a report other than "busy" is refused until the screen has shown the move.
- What it did: the request was drawn wholly above the top of the screen, and stayed there. The phone showed just the posts' buttons, and the only sign was that Summit's was no longer marked, which invites another tap. The crew was in transit and covered nothing. The tap was saved with no warning, as "Medic 1 became free at Summit, before reaching Depot". "We're busy" was off the screen too.
- On a 390 by 660 screen, 16 posts hid all of the request, and 12 hid the words "Move to Depot" but left "We've arrived at Depot".

**2. In an outage, Back shows an old board in full color, with no warning.**
- Input: Medic 1 is free at Depot and Medic 2 at Ford. Dee goes from Board to Log, where she sees both become busy. Her browser then goes offline. Two minutes later, she dismisses "This page couldn't be brought up to date" and presses Back.
- Right answer: the board is gray, with its warning. NOTES.md says that it is within 25 seconds of losing the server, which was lost two minutes ago.
- What it did: for 25 seconds it showed "Crews free: 2 of 2", with Abbey, Bridge and Cross covered and a best move for Medic 1, and no warning of any kind. No crew was free, and the board was older than the log that she had just read. It did the same when the server had stopped answering. If she didn't dismiss the notice, the offline board was gray at once.

### For the owner to decide
- **A board that's left open through a release can keep an old "Best move", and doesn't turn gray.** I opened it on afb20f6, from before drive times, and then started today's server. The tiles and crews kept up, but it went on suggesting a crew that had become busy. A notice that can be dismissed said to reload. A board from 89341f5, the release before this one, kept up.
- **Putting someone on another crew loses their waiting "busy".** The phone was offline when the supervisor moved them. Once the signal was back it said only "You aren't on that crew", and Medic 1 stayed free. NOTES.md says that a press from before the change still goes, and also that nobody reports for another crew.
- **A tap on "We're busy" does nothing while the page is first loading, and nothing says so.** The buttons are faded meanwhile. With an empty cache at 12 KB a second, a tap five seconds after they showed was lost, and one at nine was saved. With the page cached, each tap was saved.
- **In a post's form, typing "Dale" and Enter picks Abbeydale,** if there's such a district. Its name does show before the post is saved.
- **"Since" goes by the reader's clock.** On a phone that's three hours fast, a new "busy" says "3 hours ago".
- **"Ｍedic １", in full-width characters, is accepted beside "Medic 1".**

### Tried, and found right
- Time passing, which the review above only read. Four valleys ran for 34 minutes on the real clock, with random reports, requests and call-backs, and a kill and a restart. In 5,631 checks, the suggestions, each crew's list of moves, the marks and the count under the headline matched a model written for this review. A crew was overdue in 3,307 of them, and one's 30 minutes had run out in 664. One open board agreed on the best move and its marks throughout.
- Today's server on the data of both earlier releases, with a crew in transit and a "busy" waiting on an open phone. The release before this one refuses today's data, as README.md says.
- A release on plain http by a name in HOSTS, with an invitation through a mail relay on this machine and capitals in its address. DATA_THERE with no data.
- A waiting "busy" through a change of role, "Go off duty" followed at once by "Sign out" on a slow or briefly lost signal, signing in again under an open screen, and Back after signing out.
- A phone's clock that's hours or days out, and 22 more sign-ins to an account whose phone is open.
- A crew that arrives while its call-back is being confirmed, a dispatcher demoted with a dialog open, and a crew removed under an open form in People.
- 50 races of two supervisors demoting each other, and a restart with ADMIN_EMAIL's account disabled.
- One report that drops 30,000 old lines of the log took 68 ms, in a copy that keeps lines for 100 seconds.

I couldn't try out/backup or the Dockerfile, since `stet deploy docker` needs a tool that this copy of Stet doesn't have.

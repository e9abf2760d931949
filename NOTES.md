# Notes

## Open questions about the spec
- Should "We're busy" count in the instant after a request has scrolled the screen? That button may then be where a post's was, so a tap that was meant for the post makes the crew busy and ends the move. If the request arrived with the signal, that's also the signal changing what a tap reports. It counts, since a crew can always say that it's busy, and that errs toward less cover. Any other tap is refused then.

## Rules that always hold

### Who may see and do what
- A visitor can only sign in, join or reset a password.
- Someone who has joined sees only their own account, until a supervisor gives them a role.
- A crew member sees their own crew, the posts, and the districts that their own post or move is for. They report for their own crew, and for no other.
- A dispatcher also sees the board and its log, requests moves and calls them back, and can mark a crew busy or off duty.
- A supervisor can do all that a dispatcher can. Only a supervisor lists districts, posts and crews, sets or clears drive times, gives roles, puts people on crews, or sees email addresses.

### Cover
- A district is covered only by crews that are free at a post which reaches it.
- A crew that is busy, on a break, off duty or in transit covers nothing. One in transit covers nothing until it confirms, however long ago it was due.
- No board or crew's screen looks up to date once the server has been lost for 25 seconds. Going between screens never restarts them.
- Only a crew itself can say that it's free, that it's on a break, or that it has arrived.
- A crew can always say that it's busy, however old its screen is.
- If a crew's last press is "busy" and its screen stays open, it becomes busy once the signal is back.
- The signal coming or going never changes what a tap on a crew's phone reports.
- A report that was held up on the way never undoes a newer one, unless it's the crew's own "busy".
- A dispatcher's mark never ends a move or undoes a report that they hadn't seen. A "busy" from someone on that crew is the crew's own, whatever their role and whichever screen it's from.

### Moves
- A crew is *expected* while it's in transit, out or back, and isn't overdue.
- A crew has *just moved* for 30 minutes after it confirms its arrival at the post that it was sent to, or called back to. Repeating "free" there neither ends nor restarts that time, and any change of its status ends it.
- A move's benefit is the uncovered districts it would cover that no expected crew's destination reaches, less the districts it would leave uncovered, even if a crew is on the way to those.
- No move of a free crew has a greater benefit than the one that the board suggests first, or the same benefit and a shorter drive.
- Sparing a crew that has just moved never costs the board its best move, which stays first with its mark.
- The board never suggests a crew that has just moved while another crew that hasn't is free at the same post.
- A crew that has just moved covers its districts like any other free crew, and a dispatcher can still send it anywhere.
- A suggested move leaves fewer districts uncovered than not making it, whether all, some or none of the expected crews arrive.
- Only a dispatcher moves a crew, and only a crew that is free.
- A request is refused if the crew has since become busy, or another dispatcher has already moved it.
- A request is refused if its benefit, its lists of districts or its drive time have changed since the dispatcher saw them, even if that's because another crew has become overdue. Otherwise, time passing doesn't refuse it.

### Drive times
- A drive time is a whole number of minutes from 1 to 180, between two different posts that exist, and is the same both ways. Removing a post removes its times.
- A pair with no time counts as 15 minutes, and is marked as a guess wherever those minutes show.
- A crew is due at the time of the request plus the drive. If it's called back, it's due at the time of the call-back plus the same minutes as its way out. It's overdue from five minutes after it's due.
- Changing a drive time alters no move that's under way.

### What's kept
- The board holds nothing about calls or patients. A report is a choice from a list, and has nowhere to type.
- Every change of a crew's status is in the log, with who made it. Nobody can rewrite the log.
- A post can't be removed while a crew is at it, or is moving to or from it.

## Other rules
- A crew starts off duty. A person reports for at most one crew, which may have any number of people, so all its shifts can be on it. A dispatcher or a supervisor can be on a crew too.
- A crew confirms its arrival by saying that it's free at the post that it was sent to. Any other report ends the move, and the log says which post it never reached.
- A report other than busy is refused if the crew has reported or been moved since the screen showed it, unless it repeats the current status. News counts as shown once it has been on a crew's screen for a second and a half, since it can change a button just as that's pressed.
- A supervisor's change that may move or rename a crew's buttons is news too. For a second and a half after it shows, the phone refuses any press but "busy", and says why. That covers adding, renaming or removing a post, changing the districts that the screen lists, renaming the crew, and changing the person's crew or role. A press that was made before the change still goes.
- A mark's confirmation says what the crew was when the dispatcher chose it. The mark is refused if the crew has reported or been moved since, unless it repeats the current status, and the refusal says what the crew is now.
- A crew's phone shows its warnings and refusals in a bar that stays at the top, in place of the crew's name, so they move and hide none of its buttons. They can't be dismissed while they're about the signal.
- No change of status moves a crew's buttons, and nothing takes the place of "We've arrived" or "Go off duty", so a second tap there does nothing. The status card has one height, and a list of districts that's too long for it scrolls inside it.
- A request or a call-back scrolls a crew's screen to the top, once, as it arrives. The time for reading any news only runs while the screen is showing.
- Presses on one phone are sent in order, and don't count against each other, so a crew can correct one that's still on its way.
- A phone keeps trying "busy", "on a break" and "off duty" until the server answers, and lists the presses that haven't been sent. A refusal is an answer. It goes at the next press, and isn't shown if one is already waiting.
- "Free" or an arrival waits its turn, and then gives up after 30 seconds with no answer, however the signal was lost. The phone names the last such press, says that it wasn't confirmed, and asks the crew to check and press again. Those words go once a later press is saved, or the screen shows that status and the server has said so since. So a repeat of what a gray screen shows stays unconfirmed until the signal is back.
- A repeat adds no line to the log and doesn't restart the crew's clock. But it counts as a report, so a report or a request that was made from an earlier screen is then refused. A crew that repeats "free" therefore voids a request that's being confirmed, and the dispatcher has to pick the move again.
- Transit begins at the request, so the board doesn't count a crew that has been sent and hasn't left its post yet.
- A move's benefit compares now with the moment of arrival. Districts that are uncovered only during the drive are shown beside the move, and not subtracted.
- A move lists the uncovered districts that an expected crew will reach apart from those it gains, and names the crews. If it gains a district that an overdue crew's destination reaches, it warns that the crew is overdue.
- Suggestions, a crew's own list of moves and the confirmation show the benefit and the drive's minutes.
- A moving crew's row, and each tile that names it, show when it's due, in the reader's time zone, or that it's overdue. A due time that rests on a guess is marked as one. A move from before drive times counts as a guess of 15 minutes.
- While any crew is expected, a line under the headline says how many districts will still have no free crew once all the expected crews arrive. The headline and the tiles' groups show cover now.
- A crew that ends a move at some other post hasn't just moved, and nor has one that arrived before the board kept track of that.
- A crew that has just moved is marked "Just moved" on its row of the board, on any suggestion that names it, and in the confirmation of a request for it. An open confirmation drops the mark when the crew's row does.
- The server's clock decides who is overdue and who has just moved, and an open board shows it within 15 seconds, in its suggestions too.
- The board says that nothing is suggested because of crews on the way when some move would be suggested if no crew were expected.
- Setup shows one post's drives at a time, and says how many pairs have no time. A change to a time is refused if someone else has changed it since it was shown.
- A move can be called back once. The crew then stays in transit until it confirms that it's back.
- The board flags a crew that's on duty with nobody on it. Someone who is invited doesn't count for that flag until they accept. No status ever expires by itself.
- Of moves with the same benefit, the best has the shortest drive, and then doubles up least with crews in transit, overdue or not. After that, it's the one that leaves the fewest districts uncovered, then the fewest uncovered during the drive, and then the most with a second crew. A last tie goes by the crew's name, and then the post's.
- Among the suggestions, a helpful move by a crew that hasn't just moved goes ahead of one by a crew that has, and otherwise the better move does. The one exception is that the best move stays first if no other crew's move matches its benefit and its drive. A crew's own list goes by the better move alone.
- The board suggests up to three moves, each to a different post. A crew that has just moved is still suggested for a post where no other crew would help, if there's room among the three. A dispatcher may request any other move, even one that does harm.
- A request is also refused if anything else that its confirmation showed has changed, such as which crews are on the way, or whether the drive is a guess. It's accepted if all that has changed is that one of the crews that it names has become overdue, or that its own crew's 30 minutes are up.
- A district that no post reaches counts as uncovered.
- Two districts, two posts or two crews can't share a name, even with other capitals, extra spaces or invisible characters. A name has up to 40 characters.
- A crew can only be removed while it's off duty. Someone who is disabled is taken off their crew, and can't be put on one until they're enabled.
- The log keeps the names that crews, posts and people had at the time. A line that's over a week old is dropped at the next change of any crew's status.
- The board's "Latest" gives a line's date as well as its time, unless it's from today by the reader's own clock and time zone.
- An old board or crew's screen is gray, with a warning, even if it's empty. The 25 seconds count from the server's last answer, whichever screen was open then, and include any time for which the device was asleep.

# Notes

## Open questions about the spec
There are none.

## Rules that always hold
README.md's "Limits" has the known cases where a phone or an open board falls short of these.

### Who may see and do what
- A visitor can only sign in, join or reset a password.
- Someone who has joined sees only their own account, until a supervisor gives them a role.
- A crew member sees their own crew, the posts, and the districts that their own post or move is for. They report for their own crew, and for no other.
- A dispatcher also sees the board and its log, requests moves and calls them back, and can mark a crew busy or off duty.
- A supervisor can do all that a dispatcher can. Only a supervisor lists districts, posts and crews, sets or clears drive times, gives roles, puts people on crews, or sees email addresses.

### Cover
- A district is covered by just the crews that are free at a post which reaches it. A crew in transit covers nothing from the request until it confirms, however long ago it was due.
- A board or a crew's screen, even an empty one, is gray and has a warning once the server has been lost for 25 seconds. They count from the server's last answer, whichever screen was open then, and include any time for which the device was asleep.

### Reports
- Only a crew itself can say that it's free, that it's on a break, or that it has arrived.
- A crew can always say that it's busy, however old its screen is. A "busy" from someone on that crew is the crew's own, whatever their role and whichever screen it's from.
- Any other report, and a dispatcher's mark, is refused if the crew has reported or been moved since the screen showed it, unless it repeats the current status. So one that was held up on the way never ends a move or undoes a newer report.
- If a crew's last press is "busy" and its screen stays open, it becomes busy once the signal is back.
- The signal coming or going never changes what a tap on a crew's phone reports. One rule outranks this: "We're busy" counts even just after a request has scrolled the screen, when that button may be where a post's was.

### Moves
- A crew is *expected* while it's in transit, out or back, and isn't overdue.
- A crew has *just moved* for 30 minutes after it confirms its arrival at the post that it was sent to, or called back to. Repeating "free" there neither ends nor restarts that time, and any change of its status ends it.
- A move's benefit is the uncovered districts it would cover that no expected crew's destination reaches, less the districts it would leave uncovered, even if a crew is on the way to those. Districts that are uncovered only during the drive aren't subtracted.
- No move of a free crew has a greater benefit than the one that the board suggests first, or the same benefit and a shorter drive.
- A suggested move leaves fewer districts uncovered than not making it, whether all, some or none of the expected crews arrive.
- The suggestions spare a crew that has just moved: its moves go after every other crew's helpful move, and it's never suggested while a crew that hasn't is free at the same post. But the best move stays first if no other crew's move matches its benefit and its drive.
- Only a dispatcher moves a crew, and only a crew that is free. They may request any move of any free crew, even one that does harm.
- A request is refused if the crew has reported or been moved since the dispatcher saw it, or if anything that its confirmation showed has changed: its benefit, its lists of districts, its drive and whether that's a guess, or which crews are on the way. That's so even if the cause is that another crew has become overdue. But it's accepted if all that has changed is that a crew which it names has become overdue, or that its own crew's 30 minutes are up.

### Drive times
- A drive time is a whole number of minutes from 1 to 180, between two different posts that exist, and is the same both ways. Removing a post removes its times.
- A pair with no time counts as 15 minutes, and is marked as a guess wherever those minutes show, or a due time that rests on them.
- A crew is due at the time of the request plus the drive. If it's called back, it's due at the time of the call-back plus the same minutes as its way out. It's overdue from five minutes after it's due.
- Changing a drive time alters no move that's under way.

### What's kept
- The board holds nothing about calls or patients. A report is a choice from a list, and has nowhere to type.
- Every change of a crew's status is in the log, with who made it. Nobody can rewrite the log.
- A post can't be removed while a crew is at it, or is moving to or from it.

## Other rules

### Crews and their reports
- A crew starts off duty, and no status ever expires by itself.
- A person reports for at most one crew, which may have any number of people, so all its shifts can be on it. A dispatcher or a supervisor can be on a crew too.
- Any report but an arrival ends a move, and the log says which post the crew never reached.
- A repeat adds no line to the log and doesn't restart the crew's clock. But it counts as a report, so a crew that repeats "free" voids a request that's being confirmed.
- A move can be called back once. The crew then stays in transit until it confirms that it's back.
- A mark's confirmation says what the crew was when the dispatcher chose it, and its refusal says what the crew is now.

### A crew's phone
- News takes a second and a half to read, since it can change a button just as that's pressed. Until then, the phone hasn't shown it:
  - For a report, a request or a call-back, that time stops while the screen is hidden, and starts over when it's shown.
  - For a supervisor's change, it runs on in a hidden screen. Any press but "busy" in that time is refused, with the reason. The changes that count are adding, renaming or removing a post, changing the districts that the screen lists, renaming the crew, and changing the person's crew or role.
- Warnings and refusals are in a bar that stays at the top, in place of the crew's name, so they move and hide none of its buttons. They can't be dismissed while they're about the signal.
- No change of status moves a button, and nothing takes the place of "We've arrived" or "Go off duty", so a second tap there does nothing. The status card has one height, and a list of districts that's too long for it scrolls inside it.
- A request or a call-back scrolls the screen to the top, once, as it arrives.
- Presses are sent in order, and don't count against each other, so a crew can correct one that's still on its way.
- A refusal ends the tries at a press. It goes at the next press, and isn't shown if one is already waiting.
- Of the presses that it gave up on, the phone names the last, and asks the crew to check and press again. Those words go once a later press is saved, or the screen shows that status and the server has said so since. So a repeat of what a gray screen shows stays unconfirmed until the signal is back.

### The board
- It suggests up to three moves, each to a different post. It says that nothing is suggested because of crews on the way when some move would be suggested if no crew were expected.
- Of moves with the same benefit, the best has the shortest drive, and then doubles up least with crews in transit, overdue or not. After that, it's the one that leaves the fewest districts uncovered, then the fewest uncovered during the drive, and then the most with a second crew. A last tie goes by the crew's name, and then the post's. A crew's own list of moves is in that order.
- Suggestions, a crew's own list and the confirmation show a move's benefit, its drive's minutes, and the districts that are uncovered only during the drive.
- A move lists the uncovered districts that an expected crew will reach apart from those it gains, and names the crews. If it gains a district that an overdue crew's destination reaches, it warns that the crew is overdue.
- A moving crew's row, and each tile that names it, show when it's due, in the reader's time zone, or that it's overdue.
- "Just moved" shows on such a crew's row, on any suggestion that names it, and in the confirmation of a request for it. An open confirmation drops it when the row does.
- The server's clock decides who is overdue and who has just moved, and an open board shows it within 15 seconds, in its suggestions too.
- A move that was saved before there were drive times counts as a guess of 15 minutes. A crew whose arrival was saved before there was "Just moved" hasn't just moved.
- A district that no post reaches counts as uncovered.
- A crew that's on duty with nobody on it is flagged. Someone who is invited doesn't count until they accept.
- "Latest" gives a line's date as well as its time, unless it's from today by the reader's own clock and time zone.

### Setup, people and the log
- Setup shows one post's drives at a time, and says how many pairs have no time. A change to a time is refused if someone else has changed it since it was shown.
- Two districts, two posts or two crews can't share a name, even with other capitals, extra spaces or invisible characters. A name has up to 40 characters.
- A crew can only be removed while it's off duty. Someone who is disabled is taken off their crew, and can't be put on one until they're enabled.
- The log keeps the names that crews, posts and people had at the time. A line that's over a week old is dropped at the next change of any crew's status.

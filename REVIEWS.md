# Reviews

## 2027-01-08, at 25ba5dc
I found three small bugs. None loses saved data, breaks a rule of the game, or shows one family anything of another's.

### What I tried
- **The built server.** 2,500 random moves on a 5 × 5 board, by a parent, three children and another family's parent, against a model of the rules. The 229 that should be accepted were, once each, whether repeated or sent four times at once. The squares, wins, highlighted lines, tallies, History and Treats agreed after every move, and through five kills. With its journal cut in half, the server refuses to start and says why.
- **Sending back.** A note of 200 characters, one of 201, one of emoji and HTML, a late request, a square from 56 weeks ago, and one on a board that a new time zone had made next week's. Also a note or a Reopen question that was left open while the square changed hands.
- **The planner.** Two parents at once, on a saved board and on a week's first, and resizing and shuffling while a child claims.
- **The rest.** Midnight in Kathmandu, old names of time zones, odd addresses, names and usernames, removing people whose screens are open, the longest text on a phone, and 1,200 random steps in Chromium.

### Bugs, worst first
1. **The planner drops some typed chores without listing them.**
   - Input: this week's board has Dishes. In next week's planner, choose 4 × 4, type "Paint", "Walk the dog" and "Dishes" in row 4, and choose 3 × 3.
   - Right answer: all three are listed. NOTES.md says that when a new size or a claim "displaces words that a parent has typed and not saved, the planner lists them".
   - What it did: it said "No longer on the board: “Paint”", and the other two were gone with no mention. Likewise, type "Walk the dog" over this week's Dishes, and have Mia claim Dishes before it's saved: nothing is listed. If that's wanted for a built-in idea or a chore of the last board, NOTES.md should say so.
2. **A parent is told to bring back a child who can't be brought back.**
   - Input: an approved square of Mia's, whose account the first release deleted. A parent asks to send it back. I saw this by calling `moves.refusal`, whose words the page shows, and not with that release's data.
   - Right answer: a reason that doesn't offer that, since NOTES.md says that such a child "can't be brought back".
   - What it did: "Mia was removed, so this can't be sent back until you bring them back."
3. **A long name makes the page too wide for a phone.**
   - Input: a child named "Maximiliana Alexandrina Parker", which is the 30 characters allowed, opens the board on a screen 390 pixels wide.
   - Right answer: the page fits, as README.md says it does.
   - What it did: her name ran off the top bar, and the page was 417 pixels wide. "Maximiliana Alexandrina" fits.

### For the owner to decide
These are known gaps or look deliberate, but each could hurt someone. I saw each happen.
- **Sending back is refused in the case that the ticket describes, once Mia has claimed her next chore.** If her next one was for Monday only and it's now Tuesday, freeing it to send Toys back makes it missed. A square in a winning line can't be sent back or reopened at all, so a treat that was won on a false word stays owed. Both are open questions in NOTES.md.
- **One child can win a line alone, if she's removed and added under another name.** Mia does Dishes and Beds, is removed, is added as "Mia.P" and does Cat. Pizza is won, for good. README.md warns of this. Names that look alike count as different too, such as "Mary Ann" with one space or two, and "D'Arcy" with a straight or a curly apostrophe.
- **Two parents who edit different chores can't both keep their changes.** Mom makes Dishes Mia's on Friday and saves, while Dad retypes Sweep. He's only told "Chores: This changed while you were editing", and isn't shown her change. "Keep mine" then removes her limit, and she isn't told.
- **Saved chores can drop out of the planner with no mention.** On a saved 3 × 3, choose 4 × 4, fill the blanks and shuffle. When a child claims a square, the planner goes back to 3 × 3, in my run without Dishes, Cat and Plants, and Save then removes them. On a saved 4 × 4, choosing 3 × 3 and then 4 × 4 leaves seven chores blank. Cancel gets them back in both cases.
- **A child's sign-in outlasts a parent's removal.** So a parent who has left, and is signed in as a child, sees the family's boards until that child's password is set. Family warns of this.
- **A stranger can create an account, start a family and take usernames,** as README.md says. I didn't try to fill the server.

## 2027-01-08, second review, at b7fe67c
I looked where the review above didn't, and found two more bugs. The first stops a release, and the second is small. Neither loses data, breaks a rule of the game, or shows one family anything of another's.

### What I tried
- **An upgrade.** The first release's built server (d6159fc) saved a won and given treat, held squares, a note, an invitation and a removed child. This one took over that data with three pages open, and kept all of it and the sign-ins. Bug 2 above also happens with that real data.
- **Running it.** README.md's steps for a release. A mail relay that refuses some addresses, or is down across a restart. A stranger with 40 accounts, each making its 2,000 saves with the largest plan, didn't stop a family from saving on a server with 256 MB. I didn't try backups, since there was no release to make them with.
- **Time.** Three years of full 5 × 5 boards, whose History and Treats added up. Today's weekday in each of the 598 time zones, and the Sunday midnight after New York's clocks change.
- **Accounts.** Lost, late and repeated requests for adding a child, inviting, joining, leaving, planning and changing a password. Signing out on a shared tablet, a session that ends under an open dialog, and odd email addresses and passwords.
- **The page, in Chromium.** Double taps, Back and reloads, a claim while a parent is typing, eight widths from 320 to 1,024 pixels, the print layout, and browsers in other languages and time zones.

### Bugs, worst first
1. **The app can't be released, so sending back an approved square can't be put online as README.md says.**
   - Input: in a clean clone, run `stet release --verify --target x86_64-linux-gnu`, from "Putting it online".
   - Right answer: a release in out/, for `stet deploy docker`. The same command makes one at 3abed06, just before that ticket.
   - What it did: "release: FAILED at src/access.tests:20: a release needs each route tested, or listed as :untested". It names `POST /_calls/squares/send_back`, and says that the access test "can't tell if the wrong person can use it". Plain `stet release` fails in the same way, and `stet deploy docker` then says that out/ has no release. The gate doesn't catch this.
2. **A win's cheer is hidden from someone who has a square open.**
   - Input: Mia does Dishes and Beds. Leo marks Cat ready, and taps it to watch. Mom approves it.
   - Right answer: Leo sees "Bingo! Pizza". NOTES.md says that a win is cheered "with its treats, for anyone who is looking at its board".
   - What it did: the cheer was drawn behind Cat's dialog, which covered all of its words, at both 390 and 1,200 pixels wide. Only its edge and dimmed confetti showed, and the dialog said just "Leo did it". When he closed that six seconds later, the cheer was over.

### For the owner to decide
These look deliberate or fall outside the written rules, but each could hurt someone. I saw each happen.
- **Removing a child throws away a chore that's waiting to be checked, with no warning.** Leo marks Cat ready, which would win Pizza. The next Monday, Mom removes him, and is told only that "The chores that they finished still count". Cat is freed on a board where nobody can claim it, so Pizza can't be won, even once he's brought back. "Free it" does warn of that.
- **Leaving the planner loses its unsaved limits, and doesn't say so.** Make Beds Saturday's, tap Family and go Back, or reload. Beds is for any day again. Typed words aren't put back either, though they're quoted in a notice. A parent who goes to Family to add a child, partway through a new board, comes back to a blank one.
- **A slow double tap on Approve also approves the next child's chore.** With Mia's Dishes and Leo's Socks under Ready to check, his button moves to where hers was. On a phone, a second tap after 0.4 seconds was dropped, but one after 0.53 approved Socks.

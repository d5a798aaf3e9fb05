# Notes

## Open questions
None.

## Who may do what
- **A visitor** can sign in, or create an account. Anyone with an email address may, and there's no limit on how many accounts there are. They see nothing of any family.
- **A grown-up with no family** can start one, or join one by a parent's invitation.
- **A parent** sees all of their family. They plan boards, approve squares, send them back, reopen them, hand out treats, and add or remove people. They never claim a square.
- **A child** sees their family's boards, treats and past weeks. They claim a square, mark it ready or give it back.

## Rules that always hold
1. Each child holds at most one unfinished square, counting every week's board. A square that's waiting for a parent is unfinished.
2. No square has two holders, and no child can take a square from another.
3. Only a child claims a square, for themselves and on this week's board, and only its holder marks it ready. They only ever claim one that's for them, on one of its days in the family's time zone.
4. Only a parent approves a square, and only once it's ready. It counts for the child who held it.
5. A row, column or diagonal wins when all its squares are approved and at least two different children did them, and not otherwise.
6. A line wins once. It then stays won, and keeps its treat.
7. A treat is only handed out for a line that has won, and only by a parent.
8. Only a parent changes the chores, their limits and the treats, for this week or next. While a square is held or approved, its chore, its limits and its board's size don't change. No limit changes which lines have won.
9. A highlighted square would finish a line, and names the children who would win it, out of those whom it's for. If it would finish several, it names those of them who would win the most. It never names a child whom it isn't for.
10. Nobody sees or changes anything of a family that they aren't in. An invitation shows only its name.
11. A family always has a parent, and only its parents decide who is in it. Nobody is in two families.
12. A family starts with just its founder. A grown-up only ever joins by their own act, and a child only as a new account, or by being brought back to the family that removed them.
13. Nobody changes another person's account, except a parent for a child of their own family.
14. Removing a child, bringing them back or changing their username never changes which lines have won, and never makes one child count as two.
15. Only a parent sends a square back, once it's ready or approved, and only ever to the child who did it.
16. Sending a square back changes no other square.
17. The page never removes a child who holds a square without first telling the parent about that square.
18. A parent's save never undoes another parent's saved change that they weren't shown.

## Other rules that a user would notice
- A week runs from Monday to Sunday in the family's time zone, which starts as the first parent's browser's.
- A new time zone applies at once. So moving it west early on Monday reopens last week's board until midnight there.
- After Sunday, nothing more can be claimed on that board. A square that's already held can still be finished, approved or given back, and is that child's one square until then.
- A child may claim the last square of a line that they've done alone, after a warning. That line then doesn't win, unless a parent reopens a square and another child does it.
- A parent can plan this week and next. Children can look at next week's board, which opens by itself on Monday.
- A square is for anyone, including children added later, or for chosen children of its family. It can be claimed on any day, or on chosen days. Those are its limits, and a new square or an older board has none. A plan with a square for no child or no day is refused, so in the planner, clearing the last choice goes back to Anyone or Any day.
- Limits go with their chore through Shuffle, a new size and Copy the last board, and stay when it's retyped.
- A chosen child stays chosen through renaming, removal and bringing back. A square whose children are all removed says so, and stays closed to the others.
- A refused claim says who the square is for, or else when. The days only limit claiming, so a held square can be finished on any day. Open screens keep up at midnight.
- On this week's board, a free square whose last day has passed says "Missed", until a parent gives it another day.
- A square shows its children's mascots and its days, and says them in full when it's tapped. An approved square shows them only when it's tapped. On a child's screen, a free square is gray and has a lock if it isn't for them, or if it's this week's and isn't for today.
- An unfinished line can still win if each of its unapproved squares could be done so that two children share the line. A square could be done by its holder, or by a present child whom it's for if it has a day left, even while another child holds it, since they could give it back. What else they hold is ignored.
- Every other unfinished line is listed with its treat and the reason, in the planner as it's edited, and for parents beside this week's and next week's boards. The plan still saves. Nothing is listed with fewer than two present children, when the board has its own warning.
- If a new size, a copied board or a child's claim displaces words that a parent has typed and not saved, the planner lists them until it's closed. It leaves out words that are still at hand, among the ideas or on the saved or the last board.
- While the planner has unsaved changes of this parent's, a link, Back, a reload or signing out asks first, in the browser's own pop-up. Save and Cancel don't. A change that has been taken back, or displaced by a claim, doesn't count.
- Another parent's saved changes come into an open planner as they're made. If this parent has changes of their own, their next press of Save only lists the other's.
- Both sets are kept if neither changed the size, and no square or treat was changed in two different ways. A square is its chore and its limits, and a shuffle changes each square that it moves.
- Otherwise the parent is asked about the chores as a whole, or the treats, or each in turn, and is shown every saved change that "Keep mine" would undo. "Use theirs" also takes the saved size.
- A parent can send back an approved square on any week's board, with a note that may be empty. It's then like any square that was sent back: it keeps its chore and its limits, isn't missed whatever its days, and doesn't count as done until it's approved again.
- That's refused if the square is in a winning line (rule 6), while its child is removed (rule 15), and while they hold another square in any week (rule 1). Tapping it then gives a parent the first of those reasons, in place of the button.
- A parent can free a square that a child holds, and reopen an approved one unless it's in a winning line. The page first warns that it will be missed if its last day has passed, or after its week that nobody can claim it again, as it does for a child who gives one back.
- A square that's for every present child, and by which they'd all win as many lines, says "Anyone wins!" if those are the same lines, and "Pick a treat!" if not. Each line still names who would win it, and only says "anyone" for such a square. If none of a square's children would win, it says "Needs another child".
- A held square says "Bingo next!" in place of names, if its holder would win any line by it.
- A square whose day is still to come is highlighted as usual. After its last day or its week, it's highlighted only while it's held, and only for the lines that its holder would win.
- A win is cheered once, with its treats, for anyone who is looking at its board, and for the parent who approved it, whichever screen they're on. It's drawn over whatever is open, and leaves the focus and any typing alone. Over a dialog it's at the top of the window.
- A treat stays owed, however long, until a parent marks it given, which they can undo. Treats lists the 12 given ones from the latest weeks, and a button shows the rest.
- A chore's or a treat's picture comes from English words in it. On a phone, where a ticket only has room for the picture, the treats are named under the board.
- All of a family's parents are equal. Any can remove another, or set a child's password and so sign in as them.
- When a parent leaves or is removed, the children can still sign in, but Family marks each present one "Needs a new password", and says why. The confirmation warns of that, if there are any. Only a password that a parent sets clears a mark, as in bringing a child back, since a child's own change could be the leaver's. Children see none of it.
- An invitation works once, for a week. A newer one ends it, and so does any parent's leaving. A link that has stopped working gives way to the invite button on its maker's screen.
- Children in a family have different names, counting those who can be brought back. A username is unique on the whole server, so a parent can tell that one is taken.
- A parent can change a present child's username, under the rules for a new one, which frees the old one. The child keeps their password, their sign-ins, their square and their record.
- Removing a child closes their account, and frees their square and their username. What they finished still counts, under their name.
- The question before a removal names the child's square, with its week if that isn't this one. It says that the square will be freed and won't count, what Free it would say of it once they've gone, and, if it's ready, that it can be approved first. If any of that changes while it's open, agreeing only asks it again, as things now are.
- A parent can bring a removed child back, with a username and a new password. They're the same child in every week, and hold nothing. Their old password and sign-ins stay dead.
- A child whose account was deleted, as the first release did on removal, can't be brought back, and their name is free.
- A family has up to 30 people, counting children who have left, so one who comes back takes no second place. Its last member can delete it, with all its boards and its removed children's accounts.
- An account can save 2,000 changes in a day.

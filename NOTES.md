# Notes

## Rules that always hold
1. Each child holds at most one unfinished square, counting every week's board. A square that's waiting for a parent is unfinished.
2. No square has two holders, and no child can take a square from another.
3. Only a child claims a square, and only for themselves. It has to be on this week's board, for them, and for that day in the family's time zone. Only its holder marks it ready.
4. Only a parent approves a square, and only once it's ready. It counts for the child who held it.
5. Only a parent sends a square back, once it's ready or approved, in any week. It only goes to the child who did it, and no other square changes. So an approved one isn't sent back out of a winning line, or while its child is removed or holds another square.
6. A row, column or diagonal wins when all its squares are approved and at least two different children did them, and not otherwise. It wins once, and then stays won and keeps its treat.
7. A treat is only handed out for a line that has won, and only by a parent.
8. Only a parent changes the chores, their limits and the treats, for this week or next. While a square is held or approved, its chore, its limits and its board's size don't change. No limit changes which lines have won.
9. A parent's save never undoes another parent's saved change that they weren't shown.
10. A highlighted square would finish a line. Of the children whom it's for, and no others, it names those who would win the most of its lines.
11. Nobody sees or changes anything of a family that they aren't in. An invitation shows only its name.
12. A family starts with just its founder, and always has a parent. Only its parents decide who is in it, and nobody is in two families. A grown-up only joins by their own act, and a child only as a new account, or by being brought back to the family that removed them.
13. Nobody changes another person's account, except a parent for a child of their own family.
14. Removing a child, bringing them back or changing their username never changes which lines have won, and never makes one child count as two.
15. The page never removes a child who holds a square without first telling the parent about that square.

## Other rules that a user would notice

### Weeks
- A week runs from Monday to Sunday in the family's time zone, which starts as the first parent's browser's. Open screens keep up at midnight.
- A new time zone applies at once. So moving it west early on Monday reopens last week's board until midnight there.
- Children can look at next week's board, which opens by itself on Monday.

### Squares
- A square that's held can be finished, approved or given back on any day, even after its week.
- A child may claim the last square of a line that they've done alone, after a warning. That line then doesn't win, unless a square of it is freed and another child does it.
- A child can give back their square. A parent can free any square that's held, and reopen an approved one unless it's in a winning line. The page first says who can then claim it, or that it will be missed, or after its week that nobody can.
- A square that's sent back has a note, which may be empty. It isn't missed whatever its days, and doesn't count as done until it's approved again. If rule 5 stops an approved one from being sent back, tapping it gives a parent the first of that rule's reasons, in place of the button.

### Limits
- A square is for anyone, including children added later, or for chosen children of its family. It's for any day, or for chosen days. Those are its limits, and a new square or an older board has none.
- A plan with a square for no child or no day is refused. So in the planner, clearing the last choice goes back to Anyone or Any day.
- Limits go with their chore through retyping, Shuffle, a new size and Copy the last board.
- A chosen child stays chosen through renaming, removal and bringing back. A square whose children are all removed says so, and is closed to the others.
- A refused claim says who the square is for, or else when.
- On this week's board, a free square whose last day has passed says "Missed", until a parent gives it another day.
- A square shows its children's mascots and its days until it's approved, and always says them in full when it's tapped. On a child's screen, a free square is gray and has a lock if it isn't for them, or if it's this week's and isn't for today.
- An unfinished line can still win if each of its unapproved squares could be done so that two children share the line. A square could be done by its holder, or by a present child whom it's for if it has a day left, even while another child holds it. What else they hold is ignored.
- Every other unfinished line is listed with its treat and the reason, in the planner as it's edited, and for parents beside this week's and next week's boards. The plan still saves. Nothing is listed with fewer than two present children, when the board has its own warning.

### The planner
- If a new size, a copied board or a child's claim displaces words that a parent has typed and not saved, the planner lists them until it's closed. It leaves out words that are still at hand, among the ideas or on the saved or the last board.
- While the planner has unsaved changes of this parent's, a link, Back, a reload or signing out asks first, in the browser's own pop-up. Save and Cancel don't. A change that has been taken back, or displaced by a claim, doesn't count.
- Another parent's saved changes come into an open planner as they're made. If this parent has changes of their own, their next press of Save only lists the other's.
- Both sets are kept if neither changed the size, and no square or treat was changed in two different ways. A square is its chore and its limits, and a shuffle changes each square that it moves.
- Otherwise the parent is asked about the chores as a whole, or the treats, or each in turn, and is shown every saved change that "Keep mine" would undo. "Use theirs" also takes the saved size.

### Highlights and treats
- A square that's for every present child, and by which they'd all win as many lines, says "Anyone wins!" if those are the same lines, and "Pick a treat!" if not. Each line names who would win it, and only says "anyone" for such a square. If none of a square's children would win, it says "Needs another child".
- A held square says "Bingo next!" in place of names, if its holder would win any line by it.
- A square is highlighted even before its first day. After its last day or its week, it's highlighted only while it's held, and only for the lines that its holder would win.
- A win is cheered once, with its treats, for anyone who is looking at its board, and for the parent who approved it, whichever screen they're on. It's drawn over whatever is open, and doesn't disturb the focus or any typing. Over a dialog it's at the top of the window.
- A treat is owed, however long, until a parent marks it given, which they can undo. Treats lists the 12 given ones from the latest weeks, and a button shows the rest.
- A chore's or a treat's picture comes from English words in it. On a phone, where a ticket only has room for the picture, the treats are named under the board.

### People
- A child sees their family's boards, treats and past weeks. Only parents see Family.
- All of a family's parents are equal. Any can remove another, or set a child's password and so sign in as them.
- When a parent leaves or is removed, the children can still sign in, but Family marks each present one "Needs a new password", and says why. The confirmation warns of that, if there are any. Only a password that a parent sets clears a mark, as in bringing a child back, since a child's own change could be the leaver's. Children see none of it.
- An invitation works once, for a week. A newer one ends it, and so does any parent's leaving. A link that has stopped working gives way to the invite button on its maker's screen.
- A parent can change a present child's username to any that's free on the whole server, which frees the old one. The child keeps their password and their sign-ins.
- Removing a child closes their account, and frees their square and their username. What they finished still counts, under their name.
- The question before a removal names the child's square, with its week if that isn't this one. It says that the square will be freed and won't count, what Free it would say of it once they've gone, and, if it's ready, that it can be approved first. If any of that changes while it's open, agreeing only asks it again, as things now are.
- A parent brings a removed child back with a username and a new password. They hold nothing, and their old password and sign-ins no longer work.
- A family has up to 30 people, counting children who have left, so one who comes back takes no second place. Deleting a family also deletes its removed children's accounts.

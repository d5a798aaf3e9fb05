# Family Chore Bingo

A weekly chore grid that nobody wins alone. A parent fills a board of 3 × 3 to 5 × 5 with chores, and names a treat for each line. Children claim a square, do the chore and mark it ready, and a parent approves it or sends it back. A row, column or diagonal wins only if at least two children helped. Squares that would finish a line glow, and say who has to do them.

A parent can also send a square back after approving it, in any week. That's refused if its line has won, or if its child holds another square or has been removed.

A parent can make a square for chosen children, or for chosen days. The planner and the board then warn parents of any line that can no longer win.

One server holds any number of families. NOTES.md has the rules.

A parent can change a child's username, or remove a child and later bring them back, and they stay the same child. **The app only recognizes a removed child by their name.** One who is added again under a different name counts as a second child, and can finish their own line, so use Bring back under Family. The same goes for a child whom the first release removed, since they can't be brought back.

## Starting it
    stet run --watch    # then open http://127.0.0.1:8081
    stet test           # this and `run --watch` need Node 22.15 or later, and some tests need Chromium and Python 3
    stet prove
    slow/release.sh     # checks that the last commit can be released, which takes minutes

It needs no settings. Create an account with the code that it prints in place of a mail, and start your family. Under Family, give each child a username and a password, and invite another parent. Then plan the board.

## What's proved
The proofs trust the store to keep what's saved and to say who is signed in, and they say nothing of a call that panics. To them a child is an account, so one child with two accounts counts as two. Working out which day and week it is for a family is only tested.

### Whatever request is made
These hold for every change that the server saves, including any kind that's added later (src/state.stet, src/fair_play.stet and src/membership.stet). They're also checked on each save. They don't vouch for data that another release saved.
- No square has two holders, and no child comes to hold two unfinished squares, counting all of their family's weeks.
- A child claims only a free square, only for themselves, and only on this week's board. It has to be for them, and today has to be one of its days.
- Only a square's holder marks it ready. Only a parent approves it, once it's ready, and it counts for the child who held it.
- Only a parent sends a square back, once it's ready or approved, and only to the child who did it. No other square on its board changes with it.
- A line that has won stays won, with the same children and the same treat, until its family is deleted. So it can't win twice.
- A treat is only marked as given for a line that has won, and only by a parent.
- Only a parent in the family changes its chores, limits and treats, and only for this week or next. While a square is held or approved, its chore, its limits and its board's size don't change.
- A new family has nobody but its founder, and nobody is made a parent by someone else.
- Only its parents change a family, except that a newcomer may add themselves by using up its unexpired invitation. That they need the invitation's code is under Access, below.
- A child stays in their family's list as the same child, and one who is removed stays listed as able to return.
- No child is given the name of one who is present or can be brought back. A name that only looks the same, as with an extra space in the middle, counts as different.
- When a parent leaves or is removed, each present child is marked as needing a new password. What clears a mark is only tested.
- Only its last member deletes a family, and its boards go with it.

### Other people's accounts
Only one function, `child_accounts.change`, can set the password of someone else's account, or rename, close, reopen or delete it. `stet check` refuses any other way, in code that's added later too (src/main.stet and package.stet), and test/planted_exports.sh tries some. That function is proved to act only for a parent, on a child of the family that it's given.

It isn't proved that this family is the saved one, so code that made one up on purpose could reach another family's child. A grown-up's account would still be refused, which is checked on every call. Changing your own password, and resetting it by mail, are left to Stet's library.

### How the server decides
Each of these is proved of the function that makes the decision. **The code around those functions is only tested,** except where a rule says otherwise. That code hands each one the right board, children, move and note, refuses a screen that's out of date, and saves or shows the answer. So where a rule says that something is accepted, only tests show that nothing else turns it away.
- **Lines.** Each row, column and diagonal has just the squares that it should, at every size.
- **Wins.** A line wins if all its squares are approved and two different children did them, and not otherwise. A board lists each such line once, and no other is marked as won.
- **Moves.** Claiming, marking ready, giving back or freeing, approving, sending back and reopening are each accepted just when the rules in NOTES.md allow it. It's also proved that an accepted move is saved, takes its square to the right stage, and changes nothing else on any board. It never hands a square to someone who has left the family.
- **Sending back.** An approved square can be sent back whatever its week or its days, unless it's in a winning line, or its child holds another square or has been removed.
- **Plans.** A plan is accepted just when it leaves each claimed chore, with its limits, and each won treat in place, doesn't resize a begun board, and names only that family's children. The new board has the plan's words and limits, all of the children's progress and the same wins. A treat that was given stays given.
- **Two parents' plans.** Merging two lists of chores or treats keeps every change in each, and adds none. Lists of the same length are only refused if one place was changed in two different ways. This runs in the page. When it's used, and what a parent is then shown, are only tested.
- **Treats.** Any won treat that's still owed can be given, and that changes nothing else on the board. Each won line that's found is listed as owed or as given. Finding them in each week is only tested.
- **Which squares glow.** A square lists just the lines that it would finish, each with its treat. Outside its week or after its last day, it lists only those that its holder would win. Approving it wins exactly the lines that it said its holder would.
- **Whom they name.** Of the present children whom a square is for, each line names just those who would win it, and the square names those who would win the most. A square is only anyone's if it's for every present child and they'd all win the same lines. It's a pick of treats if they'd win as many, but not the same ones.
- **Lines that can't win.** An unfinished line is reported just when its squares couldn't all be done so that two children share it. That supposes that any held square may be given back. The reason that's given is only tested.
- **Access.** Apart from the store's own rules and indexes, no code can open a family's saved data except for one of its members, or for someone with the code of its unexpired invitation. How much of it a child or an invited person is then shown is only tested.
- **Removal.** A child who holds a square is only removed by a request that has that square's week and chore, and says truly whether it's ready. That the page sends the square that its question named is only tested.
- **The same child.** Removing a child doesn't change which lines have won. Bringing them back or changing their username changes no board at all. These are proved of the whole saved change.

## What's only checked on each save
- Nobody is in two families, by a unique index.
- A family always has a parent, by the row's type.
- A child who is added, brought back or given a new username is the account that has that username, by a `guard_rule`. So a parent can't list a grown-up's account as a child's, and then set its password.

## What's only tested
- That no reply to an outsider depends on a family's plan, limits, children's names, progress, notes or treats, and that an invitation shows just the family's name (src/access.tests and src/privacy.tests). They don't compare how long a reply takes. Any parent can tell that a username is taken.
- Which day and week it is in a family's time zone, and that an open screen keeps up at midnight. The proofs share `Family.weekday`, `Family.this_week` and `Family.can_plan` with the code.
- That the planner keeps each chore's limits with it, what it does when two parents edit at once, that it asks before unsaved changes are left (which a phone may skip at a reload), and that a board from before limits opens with none.
- The order of the treats, the history and each child's tally, and that a square that's sent back drops out of those counts.
- The rest of accounts and passwords, such as that removal frees a username and ends the old password and sign-ins, and the limit on one account's saves.
- That the question before a removal is true of the child's square. That removing a child frees it, and keeps their name on those that they finished.
- Which lines an approval is cheered for, that nothing covers the cheer, and that an invitation link is only shown while it works.
- Races, screens that are out of date, lost replies, crashes and restarts.
- Everything that the page draws, including each count, highlight, treat, limit, lock and “Missed”, the words of each refusal and warning, and that it fits a phone.

## Reading the code
Start with src/board.stet and src/moves.stet, which are the game, and src/access.stet, which says who may see what. src/routes.stet lists the files whose exports the page calls. The page starts in site/src/app.stet, and share/ has what both sides need, including a square's limits and which lines can't win.

The page uses Stet's look, dialogs, menus, toasts, comboboxes, icons and data table. It leaves these parts:
- extra/sortable, in the planner. A drop shifts every chore in between, where a claimed one has to stay put, so there's a Shuffle button.
- A form's own merging and its "Keep mine" question, in the planner, which has site/src/plan_merge.stet instead. A form takes a whole list for one change, and doesn't show it. With keyed rows, it would merge a chore apart from its limits.
- extra/data_table, for the bingo card, whose squares have fixed places and aren't rows to sort.
- MultiSelect, for a square's children and days. There are only a few of each, so they're all on show as buttons, with nothing to type.
- Tooltips, since children play by touch. A treat's ticket opens a popover.
- Toasts, for a cheer, which is meant to fill the window and not wait in a corner.
- Tabs and shortcuts, since each screen has an address and only a few buttons.

## Putting it online
Stet's pages are experimental.

**Anyone who can reach the server may create an account,** with any email address that they can read, and start a family. They can't see other families, but they use your memory, your disk and your mail relay, and can take usernames. Each account gets 2,000 saves a day, but nothing limits the number of accounts, and a parent can add children's with no more addresses. So a determined stranger could fill a small server, and then nobody could save. If it's just for people that you know, keep it on a private network or behind a proxy that admits only them.

For a hosting service, run `stet release --verify --target x86_64-linux-gnu` and then `stet deploy docker`, which adds a Dockerfile and out/backup. Ship everything in out/, and give it these settings. `stet doc DEPLOY BACKUPS` has the rest.
- HOST=0.0.0.0 serves other machines, and PORT is 8080 by default. HOSTS lists the names that people call it by, separated by commas, such as notes.example.com or a router's nas.lan or nas.fritz.box. The server refuses any other, apart from an address or a local name such as localhost.
- STET_BEHIND_PROXY=https says that a proxy in front of it handles TLS. With no proxy, as on a local network, set it to `none`. Passwords and cookies then travel unencrypted.
- DATA is the folder that it saves in, which has to be on a disk that lasts. After the first start, set DATA_THERE=1, so that it won't start empty if that disk is missing. Back it up with `out/backup --from FOLDER --to NEW_FOLDER`, and never with cp. Do that before an upgrade, since an earlier release can't read what later ones save.
- SMTP is the mail relay's HOST:PORT, and SMTP_LOGIN is user:password@HOST if it needs a login. MAIL_FROM is the sender's address, and SITE_URL is where a mail's links lead.

# Family Chore Bingo

This is a web app that gets children to do their chores together. Each week, a parent fills a bingo board with chores, and names a treat for each row, column and diagonal. A child claims a square, does the chore and marks it ready, and a parent approves it or sends it back. A line wins its treat only if at least two children helped, so nobody wins alone. Squares that would finish a line glow, and say who has to do them.

A board has 3 × 3 to 5 × 5 squares, and a parent can limit a square to chosen children or chosen days. Children don't need an email address, and one server holds any number of families. [NOTES.md](NOTES.md) has the full rules.

## Running it
You need Stet, and Node 22.15 or later. Run this in the project's folder:

    stet run --watch

It needs no settings, and saves everything in the folder data/. The first build takes a minute or two. When it prints `Open http://127.0.0.1:8081`, open that address in a browser.

### Winning a first treat
You can play everyone's part in one browser. To become someone else, press your name at the top of the page, choose **Sign out**, and sign in again.

1. Press **Create an account**. Enter `mom@example.com` and the password `purple pancake`, and press **Join**.
2. No mail is sent, so look in the terminal for "Your code to join". Enter the code that's printed there, and press **Join** again.
3. Enter `The Parkers` as the family's name and `Mom` as yours, and press **Start**.
4. Open **Family**, and press **Add a child**. Enter the name `Mia`, the username `mia` and the password `purple pancake`, and press **Add**. Add `Leo` in the same way, with the username `leo`.
5. Open **Board**, and press **Plan the board**. Type `Dishes`, `Beds` and `Cat` in the top row, and `Pizza` as the treat for Row 1. Press **Fill the blanks with ideas**, and then **Save the board**.
6. Sign in as `mia`. Tap Dishes, press **I'll do it!**, and then press **It's ready!** Sign in as `leo`, and do the same with Beds.
7. Sign in as `mom@example.com`, and press **Approve** for each of the two chores. Cat now glows and says "Anyone wins!", since two children have already helped with its row.
8. Sign in as `mia`, claim Cat and mark it ready.
9. Sign in as `mom@example.com`, and approve it. The page cheers "Bingo! Pizza", and Pizza waits under **Treats** until you press **Mark given**.

To bring in a second parent, open **Family** and press **Invite another parent**.

## What's proved and what's only tested
A proof covers every possible input, where a test only covers the ones that it tries. In short, the rules about who may do what to a square are proved for every save. The functions that work out wins and highlights are proved too. The calendar, and everything that the page shows, are only tested.

The proofs trust Stet's store to keep what's saved and to say who is signed in. They say nothing of a call that panics, or of data that another release saved. To them a child is an account, so one child with two accounts counts as two.

### Proved of every change that's saved
These rules hold whatever request is made, including any kind that's added later. They're also checked on each save.
- No square has two holders, and no child comes to hold two unfinished squares, counting all of their family's weeks.
- A child claims only a free square, only for themselves, and only on this week's board. It has to be for them, and today has to be one of its days.
- Only a square's holder marks it ready. Only a parent approves it, once it's ready, and it counts for the child who held it.
- Only a parent sends a square back, once it's ready or approved, and only to the child who did it. No other square on its board changes with it.
- A line that has won stays won, with the same children and the same treat, until its family is deleted. So it can't win twice.
- A treat is only marked as given for a line that has won, and only by a parent.
- Only a parent in the family changes its chores, limits and treats, and only for this week or next. While a square is held or approved, its chore, its limits and its board's size don't change.
- A new family has nobody but its founder, and nobody is made a parent by someone else.
- Only its parents change a family, except that a newcomer may add themselves by using up its unexpired invitation. That they also need its code is under Access, below.
- A child stays in their family's list as the same child, and one who is removed stays listed as able to return.
- No child is given the name of one who is present or can be brought back.
- When a parent leaves or is removed, each present child is marked as needing a new password. What clears a mark is only tested.
- Only its last member deletes a family, and its boards go with it.

### Proved of the function that decides
Each of these is proved of one function. **The code around that function is only tested,** unless the entry says otherwise. That code hands it the right board, children, move and note, refuses a screen that's out of date, and saves or shows the answer. So only tests show that nothing else turns away what the function accepts.
- **Lines.** Each row, column and diagonal has just the squares that it should, at every size.
- **Wins.** A line wins if all its squares are approved and two different children did them, and not otherwise. A board lists each such line once, and no other is marked as won.
- **Moves.** Claiming, marking ready, giving back or freeing, approving, sending back and reopening are each accepted just when the rules in NOTES.md allow it. It's also proved that an accepted move is saved, takes its square to the right stage, and changes nothing else on any board. It never hands a square to someone who has left the family.
- **Sending back.** An approved square can be sent back whatever its week or its days, unless it's in a winning line, or its child holds another square or has been removed.
- **Plans.** A plan is accepted just when it leaves each claimed chore, with its limits, and each won treat in place, doesn't resize a begun board, and names only that family's children. The new board has the plan's words and limits, all of the children's progress and the same wins. A treat that was given stays given.
- **Two parents' plans.** Merging two lists of chores or treats keeps every change in each, and adds none. Lists of the same length are only refused if one place was changed in two different ways. This runs in the page. When it's used, and what a parent is then shown, are only tested.
- **Treats.** Any won treat that's still owed can be given, and that changes nothing else on the board. Each won line that's found is listed as owed or as given. Finding them in each week is only tested.
- **Which squares glow.** A square lists just the lines that it would finish, each with its treat. Outside its week or after its last day, it lists only those that its holder would win. Approving it wins exactly the lines that it said its holder would.
- **Whom they name.** Of the present children whom a square is for, each line names just those who would win it, and the square names those who would win the most. A square is only anyone's if it's for every present child and they'd all win the same lines. It's a pick of treats if they'd win as many, but not the same ones.
- **Lines that can't win.** An unfinished line is reported just when its squares couldn't all be done so that two children share it. That supposes that any held square may be given back. The reason that's given is only tested.
- **Access.** Apart from the store's own rules and indexes, no code can open a family's saved data except for one of its members, or for someone with the code of its unexpired invitation. How much of it a child or an invited person is then shown is only tested.
- **Removal.** A child who holds a square is only removed by a request that has that square's week and chore, and says truly whether it's ready. That the page sends the square that its question named is only tested.
- **The same child.** Removing a child doesn't change which lines have won. Bringing them back or changing their username changes no board at all. These are proved of the whole saved change.
- **Other people's accounts.** Only one function can set the password of someone else's account, or rename, close, reopen or delete it, and `stet check` refuses any other way. That function only acts for a parent, on a child of the family that it's given. It isn't proved that this is the saved family, so code that made one up on purpose could reach another family's child. A grown-up's account would still be refused, which is checked on every call. Changing your own password, and resetting it by mail, are left to Stet's library.

### Checked on each save, but not proved
- Nobody is in two families, and a family always has a parent.
- A child who is added, brought back or given a new username is the account that has that username. So a parent can't list a grown-up's account as a child's, and then set its password.

### Only tested
- **Privacy.** No reply to an outsider depends on a family's plan, limits, children's names, progress, notes or treats, and an invitation shows just the family's name.
- **Dates.** The app knows which day and week it is in a family's time zone, and an open screen keeps up at midnight. The proofs use the same functions for the day and the week, so they wouldn't notice a mistake there.
- **The planner.** It keeps each chore's limits with it, copes with two parents who edit at once, and asks before unsaved changes are left. A board from before there were limits opens with none.
- **Counts.** The treats are in order, the history and each child's tally add up, and a square that's sent back drops out of them.
- **Accounts.** Signing in, passwords and the limit on one account's saves all work. An invitation link is only shown while it works.
- **Removal.** The question before it is true of the child's square. It frees that square and their username, ends their password and sign-ins, and keeps their name on what they finished.
- **Cheers.** An approval is cheered for just the lines that it won, and nothing covers the cheer.
- **Mishaps.** The app copes with races, screens that are out of date, lost replies, crashes and restarts.
- **The page.** Everything that it draws is only tested, including each count, highlight, treat, limit, lock and “Missed”, the words of each refusal and warning, and its fit on a phone.

## Putting it online
Read the first of the known limits below before you let strangers reach the server. If it's just for people that you know, keep it on a private network, or behind a proxy that admits only them.

For a hosting service, run `stet release --verify --target x86_64-linux-gnu` and then `stet deploy docker`, which adds a Dockerfile and out/backup. Ship everything in out/, and give it these settings. `stet doc DEPLOY BACKUPS` has the rest.
- HOST=0.0.0.0 serves other machines, and PORT is 8080 by default. HOSTS lists the names that people call it by, separated by commas, such as notes.example.com or a router's nas.lan or nas.fritz.box. The server refuses any other, apart from an address or a local name such as localhost.
- STET_BEHIND_PROXY=https says that a proxy in front of it handles TLS. With no proxy, as on a local network, set it to `none`. Passwords and cookies then travel unencrypted.
- DATA is the folder that it saves in, which has to be on a disk that lasts. After the first start, set DATA_THERE=1, so that it won't start empty if that disk is missing. Back it up with `out/backup --from FOLDER --to NEW_FOLDER`, and never with cp. Do that before an upgrade, so that you can go back.
- SMTP is the mail relay's HOST:PORT, and SMTP_LOGIN is user:password@HOST if it needs a login. MAIL_FROM is the sender's address, and SITE_URL is where a mail's links lead.

## Known limits

### Running a server
- **Anyone who can reach the server may create an account,** with any email address that they can read, and start a family. They can't see other families, but they use your memory, your disk and your mail relay, and can take usernames. Each account gets 2,000 saves a day, but nothing limits the number of accounts, and a parent can add children's with no more addresses. So a determined stranger could fill a small server, and then nobody could save.
- Any parent can tell that a username is taken, even in another family.
- An earlier release can't read what later ones save.
- Stet's pages are experimental.

### Children
- **The app only recognizes a removed child by their name.** One who is added again under a different name counts as a second child, and can finish their own line, so use Bring back under Family. A name that only looks the same, as with an extra space in the middle, counts as different.
- The first release deleted a removed child's account, so such a child can't be brought back, and counts as a second child if they're added again. A parent who tries to send back one of their squares is still told to bring them back.
- A child's name of 30 characters can make the page too wide for a phone.

### Planning
- Saved chores can leave the planner without being listed. That happens after shrinking the board and growing it again, or when a child's claim undoes a new size after a shuffle. Cancel gets them back.
- "Use theirs" drops all of this parent's changes to that list, and not only the one that clashed.
- A phone may not ask before a reload loses unsaved changes.

### Checking chores
- A slow double tap on Approve can approve the next child's chore.
- When a square can't be sent back, "Mia already has another square" names neither the chore nor its week.

### The tests
- The request search never gets a square's move to save, and the access test doesn't try several once-only routes as a child.
- The privacy tests don't compare how long a reply takes.

## Working on the code
These commands check it. Some of the tests need Chromium and Python 3, as well as Node.

    stet test           # runs the tests
    stet prove          # proves the claims
    slow/release.sh     # checks that the last commit can be released, which takes minutes

Start with src/board.stet and src/moves.stet, which are the game, and src/access.stet, which says who may see what. src/state.stet lists the rules for every save, and src/routes.stet lists the files whose exports the page calls. The page starts in site/src/app.stet, and site/src/plan_state.stet says when the planner stops a save. share/ has what both sides need, and src/helpers/ has what the tests share.

The page uses Stet's look, dialogs, menus, toasts, comboboxes, icons and data table. It does without some of its other parts.
- The planner doesn't use extra/sortable. A drop shifts every chore in between, where a claimed one has to stay put, so there's a Shuffle button.
- The planner doesn't use a form's own merging, or its "Keep mine" question. A form takes a whole list for one change, and doesn't show it. With keyed rows, it would merge a chore apart from its limits.
- The bingo card doesn't use extra/data_table, since its squares have fixed places and aren't rows to sort.
- A square's children and days don't use MultiSelect. There are only a few of each, so they're all on show as buttons, with nothing to type.
- There are no tooltips, since children play by touch. A treat's ticket opens a popover.
- A cheer isn't a toast, since it's meant to fill the window and not wait in a corner.
- There are no tabs or keyboard shortcuts, since each screen has an address and only a few buttons.

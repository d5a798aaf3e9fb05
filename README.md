# Family Chore Bingo

A weekly chore grid that nobody wins alone. A parent fills a board of 3 × 3 to 5 × 5 with chores, and names a treat for each line. Children claim a square, do the chore and mark it ready, and a parent approves it or sends it back. A row, column or diagonal wins only if at least two children helped. Squares that would finish a line glow, and say who has to do them.

One server holds any number of families. NOTES.md has the rules, and the questions that the brief left open.

## Starting it
    stet run --watch    # then open http://127.0.0.1:8081
    stet test           # this and `run --watch` need Node 22.15 or later, and some tests need Chromium
    stet prove

It needs no settings. Create an account with the code that it prints in place of a mail, and start your family. Under Family, give each child a username and a password, and invite another parent. Then plan the board.

## What's proved
For every mutation, including any that's added later (src/state.stet and src/fair_play.stet). These are also checked on each save.
- No child comes to hold two unfinished squares on a board.
- A child claims only a free square, and only for themselves, so none is taken from another. Only its holder marks it ready. Only a parent approves it or sends it back, and it stays that child's.
- A line that has won stays won, with the same children and the same treat, until its family is deleted. So it can't win twice.
- A treat is only marked as given for a line that has won.
- Only a parent in the family changes its chores and treats, and a chore doesn't change while it's held or approved.
- Only its parents change a family, except that someone may use up its invitation to add themselves.

For the functions that decide:
- No line wins before all its squares are approved, or by one child's work alone.
- Approving a square wins exactly the lines that the hints say it would for its holder. Turning that into highlights and names is only tested.
- A child who holds nothing can claim any free square on this week's board, and a parent can approve any that's ready. Working out which week it is, and what a child holds on other boards, is only tested.
- Apart from the store's own rules and indexes, a family's saved rows are only opened for one of its members, or for someone with its unexpired invitation. That the latter is shown just its name is only tested.

A square has room for only one holder, by its type.

## What's only tested
- That a child holds one square across different weeks' boards, that nobody is in two families, and that a family always has a parent. The store or the row's type checks these on each save.
- Which squares make up each line, and who counts as a square's holder or a family's parent. The proofs share those definitions with the code.
- Accounts, passwords, dates and time zones.
- Races, screens that are out of date, lost replies, crashes and restarts.
- Everything on the page, including each count, highlight and treat.

## Reading the code
Start with src/board.stet and src/moves.stet, which are the game, and src/access.stet, which says who may see what. src/routes.stet lists the files whose exports the page calls. The page starts in site/src/app.stet, and share/ has what both sides need.

The page uses Stet's look, dialogs, menus, toasts, comboboxes, icons and data table. It leaves these parts:
- extra/sortable, in the planner. A drop shifts every chore in between, where a claimed one has to stay put, so there's a Shuffle button.
- extra/data_table, for the bingo card, whose squares have fixed places and aren't rows to sort.
- Tooltips, since children play by touch. A treat's ticket opens a popover.
- Tabs and shortcuts, since each screen has an address and only a few buttons.

## Putting it online
Stet's pages are experimental.

For a hosting service, run `stet release --verify --target x86_64-linux-gnu` and then `stet deploy docker`, which adds a Dockerfile and out/backup. Ship everything in out/, and give it these settings. `stet doc DEPLOY BACKUPS` has the rest.
- HOST=0.0.0.0 serves other machines, and PORT is 8080 by default. HOSTS lists the names that people call it by, separated by commas, such as notes.example.com or a router's nas.lan or nas.fritz.box. The server refuses any other, apart from an address or a local name such as localhost.
- STET_BEHIND_PROXY=https says that a proxy in front of it handles TLS. With no proxy, as on a local network, set it to `none`. Passwords and cookies then travel unencrypted.
- DATA is the folder that it saves in, which has to be on a disk that lasts. After the first start, set DATA_THERE=1, so that it won't start empty if that disk is missing. Back it up with `out/backup --from FOLDER --to NEW_FOLDER`, and never with cp.
- SMTP is the mail relay's HOST:PORT, and SMTP_LOGIN is user:password@HOST if it needs a login. MAIL_FROM is the sender's address, and SITE_URL is where a mail's links lead.

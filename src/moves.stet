// What each person can do to a square, and what that makes of it.
import calls
import ../share/chore_limits { Day, Limits }
import ./board { Board, Note, Progress, Square }
import ./fair_play { BoardChange }
import ./family { Child, Role }

pub type Move = claim | mark_ready | release | approve | send_back | reopen

// Who is making a move, with what the board itself can't tell about them, their family or the date.
pub data Turn {
  user_id: Text,
  role: Role,
  children: List<Child>,
  now: Moment,
  today: Day,
  is_this_week: Bool,
  busy_elsewhere: List<Text>,  // the ids of those who hold a square on another week's board
}

// What someone is to one square.
type Standing = parent | holder | sibling

// The first row that matches wins.
table step_refusal(move: Move, standing: Standing, progress: Progress) -> Str? {
  :claim or :mark_ready             | :parent             | _                => "The chores are for the children to do."
  :approve or :send_back or :reopen | :holder or :sibling | _                => "Only a parent can do that."
  :send_back or :reopen             | _                   | :approved(_, _)  => none
  :send_back                        | _                   | :sent_back(_, _) => "That square has already been sent back."
  :reopen                           | _                   | _                => "That square isn't approved."
  _                                 | _                   | :approved(_, _)  => "That square is already done."
  :claim                            | _                   | :open            => none
  _                                 | _                   | :open            => "Nobody has that square now."
  :claim                            | :holder             | _                => "That square is already yours."
  :claim                            | _                   | _                => "Someone else got that square first."
  _                                 | :sibling            | _                => "That's someone else's square."
  :mark_ready                       | _                   | :ready(_, _)     => "That square is already waiting for a parent."
  :mark_ready or :release           | _                   | _                => none
  _                                 | _                   | :ready(_, _)     => none
  _                                 | _                   | _                => "That square isn't ready to be checked."
}

// Returns why a move can't be made, or none if it can. The page offers just the moves that can.
pub fn refusal(current: Board, position: Size, move: Move, turn: Turn) -> Text? {
  Square { limits, progress, .. } = current.squares[position]
  if step_refusal(move, standing(progress, turn), progress) is some(reason) { return reason }
  match move {
    :claim if not turn.is_this_week => "You can only claim a square on this week's board."
    :claim if not limits.is_for(turn.user_id) => who_it_is_for(limits, turn.children)
    :claim if not limits.is_on(turn.today) => when_it_is_for(limits)
    :claim if has_a_square(current, turn.user_id, turn) =>
      "You already have a square. You can claim another once it's approved, or if you give it back."
    :send_back | :reopen if current.is_in_won_line(position) =>
      "That square is in a winning line, so it stays."
    :send_back if progress is :approved(child, _) => why_not_back_to(current, child, turn)
    else => none
  }
}

fn has_a_square(current: Board, child: Text, turn: Turn) -> Bool {
  turn.busy_elsewhere.has(child) or current.held_by(child) is not none
}

// Since a square was approved, its child may have taken another, or been removed.
fn why_not_back_to(current: Board, id: Text, turn: Turn) -> Text? {
  name = names_of(turn.children.filter(child => child.id == id))
  if not turn.children.any(child => child.id == id and not child.has_left) {
    return "{name} was removed, so this can't be sent back until you bring them back."
  }

  if not has_a_square(current, id, turn) { return none }
  "{name} already has another square. Once that's approved or freed, you can send this one back."
}

fn who_it_is_for(limits: Limits, children: [Child]) -> Text {
  chosen = children.filter(child => limits.is_for(child.id))
  present = chosen.filter(child => not child.has_left)
  if not present.is_empty() { return "That square is for {names_of(present)}." }
  "That square is for {names_of(chosen)}, who {if chosen.size == 1 { "was" } else { "were" }} removed."
}

fn names_of(children: [Child]) -> Text {
  children.map(child => Text(child.profile.name)).join(" and ")
}

fn when_it_is_for(limits: Limits) -> Text {
  days = Day.all.filter(day => limits.is_on(day)).map(day => Text(day.label))
  "That square can only be claimed on {days.join(" or ")}."
}

fn standing(progress: Progress, turn: Turn) -> Standing {
  if turn.role is :parent { return :parent }
  if progress.holder() == turn.user_id { :holder } else { :sibling }
}

// Returns the board after a move. The note is for a square that's sent back.
pub fn make(current: Board, position: Size, move: Move, turn: Turn, note: Note = "") -> Board {
  require position < current.squares.size

  spec was = current.squares[position].progress
  spec by_parent = turn.role is :parent
  spec by_holder = turn.role is :child and was.holder() == turn.user_id
  spec has_won = any line in 0..current.prizes.size {
    current.crosses(line, position) and current.is_won(line)
  }

  claim if succeeds {
    fair_play.is_fair(BoardChange {
      before: current,
      after: result,
      user_id: turn.user_id,
      role: turn.role,
    })
  }

  claim if succeeds { not fair_play.changes_the_plan(current, result) }
  claim if succeeds { fair_play.claims_are_on(turn.today, current, result) }
  claim if succeeds and move is not :claim { not fair_play.takes_a_square(current, result) }

  // The store's rules would all hold if every move were refused, so these say when one is accepted.
  claim if move is :claim {
    succeeds
      == (turn.role is :child
        and turn.is_this_week
        and current.squares[position].limits.is_for(turn.user_id)
        and current.squares[position].limits.is_on(turn.today)
        and was is :open
        and holds_nothing(turn.user_id, current, turn))
  }

  claim if move is :mark_ready { succeeds == (by_holder and was is not :ready(_, _)) }
  claim if move is :release {
    succeeds == (by_holder or (by_parent and was.holder() is not none))
  }

  claim if move is :approve { succeeds == (by_parent and was is :ready(_, _)) }
  claim if move is :send_back {
    succeeds
      == (by_parent and match was {
        :ready(_, _) => true
        :approved(doer, _) => not has_won
          and holds_nothing(doer, current, turn)
          and any child in turn.children { child.id == doer and not child.has_left }
        else => false
      })
  }

  claim if move is :reopen {
    succeeds == (by_parent and was is :approved(_, _) and not has_won)
  }

  // They'd also hold if a move did nothing, or freed some other square too.
  claim if succeeds {
    leads_to(move, was, result.squares[position].progress, turn.user_id, turn.now, note)
  }

  claim if succeeds { only_progress_differs(current, result, position) }

  if refusal(current, position, move, turn) is some(reason) { fail calls.forbidden(reason) }

  // No move touches a winning line.
  prove every line in 0..current.prizes.size {
    not (current.crosses(line, position) and current.is_won(line))
  }

  child =
    current.squares[position].progress.holder() else current.done_by(position) else turn.user_id
  var next = copy current
  next.squares[position].progress = match move {
    :claim => :claimed(child)
    :mark_ready => :ready(child, turn.now)
    :approve => :approved(child, turn.now)
    :send_back => :sent_back(child, note)
    :release | :reopen => :open
  }

  next
}

spec fn holds_nothing(child: Text, current: Board, turn: Turn) -> Bool {
  not turn.busy_elsewhere.has(child)
    and every square in current.squares { square.progress.holder() != child }
}

pub spec fn leads_to(
  move: Move,
  was: Progress,
  next: Progress,
  user_id: Text,
  now: Moment,
  note: Note,
) -> Bool {
  opaque
  match move {
    :claim => next == :claimed(user_id)
    :mark_ready => next == :ready(user_id, now)
    :approve => was is :ready(child, _) and next == :approved(child, now)
    :send_back => was is :ready(child, _) | :approved(child, _) and next == :sent_back(child, note)
    :release | :reopen => next is :open
  }
}

// Whether two boards are the same, apart from the progress of one square.
pub spec fn only_progress_differs(was: Board, now: Board, position: Size) -> Bool {
  opaque
  now.side == was.side and now.prizes == was.prizes and every at, square in was.squares {
    now.squares[at].chore == square.chore
      and now.squares[at].limits == square.limits
      and (at == position or now.squares[at] == square)
  }
}

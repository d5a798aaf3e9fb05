// The rules of the game, each as a test of one change to a saved board. `State.rules` holds every
// mutation to them. They say nothing of how a change was made, so they don't share its mistakes.
import ../share/chore_limits { Day }
import ../share/grid { max_squares }
import ./board { Board, Progress, Square }
import ./family { Role }

pub data BoardChange {
  before: Board?,  // none if the board is new
  after: Board?,   // none if it has been removed
  user_id: Text,
  role: Role?,  // in the board's family
}

pub spec fn is_fair(change: BoardChange) -> Bool {
  only_parents_plan(change)
    and claimed_chores_stay(change)
    and one_square_each(change)
    and squares_move_fairly(change)
    and sending_back_changes_one_square(change)
    and squares_go_to_their_children(change)
    and wins_last(change)
    and only_won_treats_are_given(change)
}

fn square_at(saved: Board?, position: Size) -> Square? { saved?.squares.get(position) }

fn progress_at(saved: Board?, position: Size) -> Progress {
  square_at(saved, position)?.progress else :open
}

// Whether a square has the same chore and the same limits on both boards.
fn has_same_chore(before: Board?, after: Board?, position: Size) -> Bool {
  (was, now) = (square_at(before, position), square_at(after, position))
  was?.chore == now?.chore and was?.limits == now?.limits
}

pub fn only_parents_plan(change: BoardChange) -> Bool {
  BoardChange { before, after, role, .. } = change
  role == :parent
    or (role == :child
      and before?.prizes == after?.prizes
      and every position in 0..max_squares { has_same_chore(before, after, position) })
}

// The size counts too, since the same position is in other lines on a board of another size.
pub fn claimed_chores_stay(change: BoardChange) -> Bool {
  BoardChange { before, after, .. } = change
  every position in 0..max_squares {
    progress_at(before, position) is :open
      or (before?.side == after?.side and has_same_chore(before, after, position))
  }
}

// Whether a square that was free no longer is. That may only happen in the board's own week.
pub fn takes_a_square(before: Board?, after: Board?) -> Bool {
  any position in 0..max_squares {
    progress_at(before, position) is :open and progress_at(after, position) is not :open
  }
}

// Whether each square that has just been taken may be claimed on this day.
pub fn claims_are_on(day: Day, before: Board?, after: Board?) -> Bool {
  every position in 0..max_squares {
    progress_at(before, position) is not :open
      or progress_at(after, position) is :open
      or square_at(before, position)?.limits.is_on(day) == true
  }
}

pub fn squares_go_to_their_children(change: BoardChange) -> Bool {
  every position in 0..max_squares {
    progress_at(change.before, position) is not :open
      or progress_at(change.after, position).holder() is not some(child)
      or square_at(change.before, position)?.limits.is_for(child) == true
  }
}

// Whether any chore, limit or treat is added, changed or removed. That has to stop once its week is
// over.
pub fn changes_the_plan(before: Board?, after: Board?) -> Bool {
  any at in 0..max_squares {
    not has_same_chore(before, after, at)
      or before?.prizes.get(at)?.treat != after?.prizes.get(at)?.treat
  }
}

pub fn one_square_each(change: BoardChange) -> Bool {
  // A new board has nobody with two, so no later one has.
  not someone_holds_two(change.after) or someone_holds_two(change.before)
}

fn someone_holds_two(saved: Board?) -> Bool {
  any one in 0..max_squares {
    any other in 0..one {
      progress_at(saved, one).holder() is some(child)
        and progress_at(saved, other).holder() == child
    }
  }
}

pub fn squares_move_fairly(change: BoardChange) -> Bool {
  every position in 0..max_squares {
    is_fair_step(progress_at(change.before, position), progress_at(change.after, position), change)
  }
}

fn is_fair_step(was: Progress, now: Progress, change: BoardChange) -> Bool {
  if now == was { return true }
  (by_parent, by_child) = (change.role == :parent, change.role == :child)
  by_holder = by_child and was.holder() == change.user_id
  match now {
    :claimed(child) => was is :open and by_child and child == change.user_id
    :ready(child, _) => by_holder and child == change.user_id
    :approved(child, _) => by_parent and was is :ready(holder, _) and holder == child
    :sent_back(child, _) =>
      by_parent and was is :ready(doer, _) | :approved(doer, _) and doer == child
    :open => by_parent or by_holder
  }
}

pub fn sending_back_changes_one_square(change: BoardChange) -> Bool {
  BoardChange { before, after, .. } = change
  every position in 0..max_squares {
    progress_at(after, position) is not :sent_back(_, _)
      or progress_at(after, position) == progress_at(before, position)
      or every other in 0..max_squares {
        other == position or square_at(before, other) == square_at(after, other)
      }
  }
}

pub fn only_won_treats_are_given(change: BoardChange) -> Bool {
  now = change.after else return true
  every line, prize in now.prizes {
    not prize.is_given
      or (change.before is some(was)
        and (was.is_won(line) or was.prizes.get(line)?.is_given == true))
  }
}

// To win a second time, a line would first have to stop being won.
pub fn wins_last(change: BoardChange) -> Bool {
  was = change.before else return true
  every line in 0..was.prizes.size {
    not was.is_won(line) or (change.after is some(now) and keeps_win(was, now, line))
  }
}

fn keeps_win(was: Board, now: Board, line: Size) -> Bool {
  now.side == was.side
    and now.prizes[line].treat == was.prizes[line].treat
    and every position in 0..was.squares.size {
      not was.crosses(line, position) or now.squares[position] == was.squares[position]
    }
}

pub proof fn a_kept_line_is_still_won(was: Board, now: Board, line: Size) {
  require line < was.prizes.size and was.is_won(line) and keeps_win(was, now, line)
  claim now.is_won(line)
}

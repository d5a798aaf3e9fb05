// The rules of the game, each as a test of one change to a saved board. `State.rules` holds every
// mutation to them. They say nothing of how a change was made, so they don't share its mistakes.
import ../share/grid { max_squares }
import ./board { Board, Progress, Square }
import ./family { Role }

pub data BoardChange {
  before: Board?,  // none if the board is new
  after: Board?,   // none if it has been removed
  user_id: Text,
  role: Role?,  // in the board's family
}

fn square_at(saved: Board?, position: Size) -> Square? { saved?.squares.get(position) }

fn progress_at(saved: Board?, position: Size) -> Progress {
  square_at(saved, position)?.progress else :open
}

pub fn only_parents_plan(change: BoardChange) -> Bool {
  BoardChange { before, after, role, .. } = change
  role == :parent
    or (role == :child and before?.prizes == after?.prizes and every position in 0..max_squares {
      square_at(before, position)?.chore == square_at(after, position)?.chore
    })
}

pub fn claimed_chores_stay(change: BoardChange) -> Bool {
  BoardChange { before, after, .. } = change
  every position in 0..max_squares {
    progress_at(before, position) is :open
      or square_at(before, position)?.chore == square_at(after, position)?.chore
  }
}

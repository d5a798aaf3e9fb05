// The one unfinished square that a child holds, whichever week it's in, and freeing it when they're
// removed.
import time { Date }
import ./access { Viewer }
import ./fair_play { BoardChange }
import ./moves
import ./shown { ShownSquare }
import ./state { State }
import ./tiles { Terms, Tile }

pub fn tile_held_by(db: State, viewer: Viewer, now: Moment, child_id: Str) -> Tile? {
  claim if succeeds { names_the_square(result?.square, db, viewer, child_id) }

  week = try viewer.week_held_by(db, child_id)
  saved = viewer.board(db, week)
  tiles.tile(viewer.family, viewer.turn(db, week, now), week, saved, try saved.held_by(child_id))
}

// All that a parent is told of a square before they remove its child. They're asked again if any of
// it changes, so it isn't the whole Tile, which also changes with the squares around it.
pub data HeldSquare { square: ShownSquare, terms: Terms }

pub fn held_by(db: State, viewer: Viewer, now: Moment, child_id: Str) -> HeldSquare? {
  Tile { square, terms, .. } = try tile_held_by(db, viewer, now, child_id)
  HeldSquare { square, terms }
}

// If a child holds a square, whether `told` has its week and its chore, and says if it's ready.
pub spec fn names_the_square(told: ShownSquare?, db: State, viewer: Viewer, child_id: Str) -> Bool {
  every week: Date {
    if db.board_at(viewer.family_id(), week) is some(saved)
        and saved.held_by(child_id) is some(at) {
      told is some(square)
        and square.week == week
        and square.chore == saved.squares[at].chore
        and (square.stage is :ready) == (saved.squares[at].progress is :ready(_, _))
    }
  }
}

pub fn free_square_of(edit db: State, viewer: Viewer, child_id: Str, week: Date, now: Moment) {
  claim if succeeds { db.has_same_wins(old db) }

  // These spare the proofs of `State.rules` from looking inside.
  claim identical(db.families, (old db).families)
  claim if succeeds {
    db.has_harmless_move(old db, viewer.family_id(), week, viewer.id, viewer.role)
  }

  saved = viewer.board(db, week)
  position = saved.held_by(child_id) else panic("the index says that they hold one")
  freed = moves.make(saved, position, :release, viewer.turn(db, week, now))
  prove fair_play.is_fair(BoardChange {
    before: saved,
    after: freed,
    user_id: viewer.id,
    role: viewer.role,
  })

  prove every child: Text {
    if state.has_holder(freed.squares, child) { state.has_holder(saved.squares, child) }
  }

  prove every at in 0..saved.squares.size { freed.done_by(at) == saved.done_by(at) }
  prove every line: Int { freed.is_won(line) == saved.is_won(line) }
  viewer.save_board(edit db, week, freed)
}

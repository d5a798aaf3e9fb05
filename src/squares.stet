// Playing a square. moves.stet says who may make each move.
import calls { Seen }
import time { Date }
import server/backend { Tx, User }
import ./access
import ./board { Note }
import ./moves { Move }
import ./shown { ShownLine, ShownSquare }
import ./state { State }

export mutation claim(user: User, edit db: State, edit tx: Tx, seen: Seen<ShownSquare>) {
  make_move(user, edit db, tx.now, seen, :claim)
}

export mutation mark_ready(user: User, edit db: State, edit tx: Tx, seen: Seen<ShownSquare>) {
  make_move(user, edit db, tx.now, seen, :mark_ready)
}

export mutation release(user: User, edit db: State, edit tx: Tx, seen: Seen<ShownSquare>) {
  make_move(user, edit db, tx.now, seen, :release)
}

// Returns the lines that this has won, since the parent may be looking at another week's board.
export mutation approve(
  user: User,
  edit db: State,
  edit tx: Tx,
  seen: Seen<ShownSquare>,
) -> List<ShownLine> {
  make_move(user, edit db, tx.now, seen, :approve)
  viewer = access.member(db, user)
  ShownSquare { week, position, .. } = seen.value
  saved = viewer.board(db, week)
  won = saved.won_lines().filter(line => saved.crosses(line, position))
  won.map(line => shown.line(viewer.family, week, saved, line))
}

export mutation send_back(
  user: User,
  edit db: State,
  edit tx: Tx,
  seen: Seen<ShownSquare>,
  note: Note,
) {
  make_move(user, edit db, tx.now, seen, :send_back, note)
}

export mutation reopen(user: User, edit db: State, edit tx: Tx, seen: Seen<ShownSquare>) {
  make_move(user, edit db, tx.now, seen, :reopen)
}

fn make_move(
  user: User,
  edit db: State,
  now: Moment,
  seen: Seen<ShownSquare>,
  move: Move,
  note: Note = "",
) {
  // A move that's accepted is saved, on just the square that was asked for.
  spec at = seen.value.position
  claim if succeeds {
    access.find_viewer(old db, user) is some(mover)
      and mover.find_board(old db, seen.value.week) is some(before)
      and mover.find_board(db, seen.value.week) is some(after)
      and db.boards.differs_only_at((old db).boards, (mover.family_id(), seen.value.week))
      and moves.only_progress_differs(before, after, at)
      and moves.leads_to(
        move,
        before.squares[at].progress,
        after.squares[at].progress,
        user.id,
        now,
        note,
      )
  }

  // No square is handed to a child who has been removed, and so could never finish it.
  claim if succeeds {
    access.find_viewer(old db, user) is some(mover) and every child: Text {
      (old db).holds_in(mover.family_id(), seen.value.week, child)
        or not db.holds_in(mover.family_id(), seen.value.week, child)
        or mover.family.role_of(child) is not none
    }
  }

  viewer = access.member(db, user)
  ShownSquare { week, position, .. } = seen.value
  saved = viewer.board(db, week)
  if position >= saved.squares.size {
    fail calls.not_found("That square is no longer on the board.")
  }

  // This comes first, since its refusals say more than that the square has changed.
  next = moves.make(saved, position, move, viewer.turn(db, week, now), note)
  seen.check_unchanged(shown.square(viewer.family, week, saved, position))

  spec kept = next
  viewer.save_board(edit db, week, next)
  prove identical(viewer.find_board(db, week), some(kept))  // for the first claim above

  // Whoever gains a square by this move, which may not be the mover, holds none in another week.
  prove every child: Text {
    if state.has_holder(kept.squares, child) and not state.has_holder(saved.squares, child) {
      every other: Date {
        other == week or not (old db).holds_in(viewer.family_id(), other, child)
      }
    }
  }
}

// The treats that have been won, and handing them out.
import calls { Seen }
import server/backend { User }
import ./access
import ./board { Board }
import ./fair_play { BoardChange }
import ./shown { ShownLine }
import ./state { State }

pub data Shelf {
  owed: List<ShownLine>,     // oldest first
  enjoyed: List<ShownLine>,  // newest first
  may_give: Bool,
}

export query shelf(user: User, db: State) -> Shelf {
  viewer = access.member(db, user)
  won = viewer.weeks(db).flat_map(week => {
    saved = viewer.board(db, week)
    saved.won_lines().map(line => shown.line(viewer.family, week, saved, line))
  })

  Shelf(won, viewer.role is :parent)
}

fn Shelf.new(won: [ShownLine], may_give: Bool) -> Shelf {
  // Only the shelf has a treat's Mark given and Undo, so none may be left out.
  claim every line in won {
    result.owed.has(line) == not line.is_given and result.enjoyed.has(line) == line.is_given
  }

  enjoyed = won.filter(line => line.is_given).reversed()
  Shelf { owed: won.filter(line => not line.is_given), enjoyed, may_give }
}

export mutation set_given(user: User, edit db: State, seen: Seen<ShownLine>, is_given: Bool) {
  viewer = access.parent(db, user)
  ShownLine { week, number, .. } = seen.value
  saved = viewer.board(db, week)
  next = with_given(saved, number, is_given)
  seen.check_unchanged(shown.line(viewer.family, week, saved, number))

  viewer.save_board(edit db, week, next)
}

fn with_given(saved: Board, line: Size, is_given: Bool) -> Board {
  claim if succeeds {
    every user_id: Text {
      fair_play.is_fair(BoardChange { before: saved, after: result, user_id, role: :parent })
    }
  }

  claim if succeeds {
    not fair_play.changes_the_plan(saved, result) and not fair_play.takes_a_square(saved, result)
  }

  claim succeeds
    == (line < saved.prizes.size
      and saved.is_won(line)
      and not (is_given and saved.prizes[line].is_given))

  claim if succeeds {
    result.side == saved.side
      and result.squares == saved.squares
      and every at, prize in saved.prizes {
        result.prizes[at].treat == prize.treat
          and result.prizes[at].is_given == if at == line { is_given } else { prize.is_given }
      }
  }

  if line >= saved.prizes.size or not saved.is_won(line) {
    fail calls.forbidden("That treat hasn't been won.")
  }

  if is_given and saved.prizes[line].is_given {
    fail calls.forbidden("That treat has already been given.")
  }

  var next = copy saved
  next.prizes[line].is_given = is_given
  next
}

// Filling in a week's chores and treats.
import calls { Edit }
import time { Date }
import server/backend { Now, User }
import ../share/chore_limits { Limits }
import ../share/grid { Side }
import ../share/prospects { Outlook }
import ./access
import ./board { Board, Chore, Prize, Square, Treat }
import ./fair_play { BoardChange }
import ./family { Family }
import ./shown { ShownChild }
import ./state { State }

// The limits aren't a list of their own, or a merge of two parents' edits could give them to
// another chore.
pub data PlannedChore { text: Chore, limits: Limits = Limits {} }

pub data Plan { side: Side, chores: List<PlannedChore>, treats: List<Treat> }
  where chores.size == grid.square_count(side) and treats.size == grid.line_count(side),
    "Give every square a chore, and every line a treat."

fn Plan.new(saved: Board) -> Plan {
  Plan {
    side: saved.side,
    chores: saved.squares.map(square => PlannedChore { text: square.chore, limits: square.limits }),
    treats: saved.prizes.map(prize => prize.treat),
  }
}

pub data Planning {
  plan: Plan?,
  previous: Plan?,                // the latest earlier board's, to start from
  fixed_chores: List<Size> = [],  // those that a child has claimed or done
  fixed_treats: List<Size> = [],  // those that have been won
  children: List<ShownChild> = [],
  outlook: Outlook,
}

export query planning(user: User, db: State, now: Now, week: Date) -> Planning {
  viewer = access.parent(db, user)
  check_can_plan(viewer.family, now, week)
  earlier = viewer.weeks(db).last_where(other => other < week)
  previous = earlier.map(other => Plan(viewer.board(db, other)))
  children = viewer.family.children.map(child => ShownChild(child))
  found = viewer.find_board(db, week)
  outlook = shown.outlook(viewer.family, now, week, found)
  saved = found else return Planning { plan: none, previous, children, outlook }
  Planning {
    plan: Plan(saved),
    previous,
    fixed_chores: grid.positions(saved.side).filter(at => saved.squares[at].progress is not :open),
    fixed_treats: saved.won_lines(),
    children,
    outlook,
  }
}

// The plan is none while the week has no board, so two parents can't both make the first one.
export mutation save(
  user: User,
  edit db: State,
  now: Now,
  week: Date,
  change: Edit<Plan?>,
) -> Plan? {
  viewer = access.parent(db, user)
  check_can_plan(viewer.family, now, week)
  saved = viewer.find_board(db, week)
  plan = change.over(saved.map(it => Plan(it))) else fail calls.invalid("Fill in the board first.")
  check_children(viewer.family, plan)
  next = planned(saved, plan)

  viewer.save_board(edit db, week, next)

  plan
}

fn check_can_plan(planners: Family, now: Moment, week: Date) {
  if not planners.can_plan(week, now) {
    fail calls.forbidden("You can only plan this week's board and next week's.")
  }
}

// A child who has been removed stays chosen, so they're accepted too.
fn check_children(planners: Family, plan: Plan) {
  claim succeeds == every chore in plan.chores {
    if chore.limits.children is some(ids) {
      every id in ids {
        any child in planners.children { child.id == id }
      }
    }
  }

  for chore in plan.chores {
    if chore.limits.children is some(ids) and ids.any(id => planners.profile_of(id) is none) {
      fail calls.invalid("“{chore.text}” can only be for children in your family.")
    }
  }
}

fn planned(saved: Board?, plan: Plan) -> Board {
  claim if succeeds {
    every user_id: Text {
      fair_play.is_fair(BoardChange { before: saved, after: result, user_id, role: :parent })
    }
  }

  claim if succeeds { not fair_play.takes_a_square(saved, result) }

  // A parent may free any square, so the rules alone would let a new plan wipe the children's work.
  claim if succeeds {
    result.side == plan.side and every position, square in result.squares {
      square.chore == plan.chores[position].text
        and square.limits == plan.chores[position].limits
        and square.progress == (saved?.squares.get(position)?.progress else :open)
    }
  }

  claim if succeeds {
    every line, prize in result.prizes { prize.treat == plan.treats[line] }
  }

  // Nor would they stop it from making a treat that has been given owed again.
  claim if succeeds and saved is some(begun) {
    every line, prize in begun.prizes {
      if begun.is_won(line) { result.prizes.get(line)?.is_given == prize.is_given }
    }
  }

  // Whatever its limits, a plan neither makes a line win nor takes a win away.
  claim if succeeds {
    every line in 0..result.prizes.size { result.is_won(line) == (saved?.is_won(line) == true) }
  }

  claim succeeds == (saved is not some(begun) or fits(plan, begun))

  if saved is some(begun) and not begun.is_untouched() { revised(begun, plan) } else { fresh(plan) }
}

// Whether a plan leaves each claimed chore, with its limits, and each won treat where it is.
spec fn fits(plan: Plan, begun: Board) -> Bool {
  every position, square in begun.squares {
    square.progress is :open
      or (plan.side == begun.side
        and plan.chores[position].text == square.chore
        and plan.chores[position].limits == square.limits)
  }
    and every line, prize in begun.prizes {
      not begun.is_won(line) or plan.treats.get(line) == prize.treat
    }
}

fn fresh(plan: Plan) -> Board {
  Board {
    side: plan.side,
    squares: plan.chores.map(chore => Square { chore: chore.text, limits: chore.limits }),
    prizes: plan.treats.map(treat => Prize { treat }),
  }
}

// Changes the words and limits on a board that's being played, and leaves the children's progress
// alone.
fn revised(begun: Board, plan: Plan) -> Board {
  claim if succeeds {
    result.side == begun.side and every position, square in begun.squares {
      result.squares[position].progress == square.progress
        and (square.progress is :open or result.squares[position] == square)
    }
  }

  claim if succeeds {
    every line, prize in begun.prizes {
      result.prizes[line].is_given == prize.is_given
        and (not begun.is_won(line) or result.prizes[line].treat == prize.treat)
    }
  }

  if plan.side != begun.side {
    fail calls.invalid("The children have begun this board, so its size can't change.")
  }

  Board {
    side: begun.side,
    squares: List.filled_by(
      begun.squares.size,
      at => with_chore(begun.squares[at], plan.chores[at]),
    ),
    prizes: List.filled_by(begun.prizes.size, line => with_treat(begun, line, plan.treats[line])),
  }
}

fn with_chore(square: Square, chore: PlannedChore) -> Square {
  if chore.text != square.chore and square.progress is not :open {
    fail calls.invalid("“{square.chore}” has been claimed, so it has to stay where it is.")
  }

  if chore.limits != square.limits and square.progress is not :open {
    fail calls.invalid("“{square.chore}” has been claimed, so its limits can't change.")
  }

  Square { ..square, chore: chore.text, limits: chore.limits }
}

fn with_treat(begun: Board, line: Size, treat: Treat) -> Prize {
  prize = begun.prizes[line]
  if treat != prize.treat and begun.is_won(line) {
    fail calls.invalid("“{prize.treat}” has been won, so it has to stay.")
  }

  Prize { ..prize, treat }
}

// A plan as the planner works on it, and fitting one to a size.
import ../../share/chore_limits { Limits }
import ../../share/grid { Direction, Side }
import ../../src/plans { Plan }

// Its words may be blank or too long. Its size and its two lists are merged separately, so a list's
// length needn't match the size.
pub data TypedPlan { side: Side, chores: List<TypedChore>, treats: List<Text> }
pub data TypedChore { text: Text, limits: Limits = Limits {} }

pub fn TypedPlan.new(plan: Plan) -> TypedPlan {
  TypedPlan {
    side: plan.side,
    chores: plan.chores.map(it => TypedChore { text: it.text, limits: it.limits }),
    treats: plan.treats.map(it => Text(it)),
  }
}

pub fn TypedPlan.words(self) -> List<Text> { @chores.map(chore => chore.text) + @treats }

pub fn TypedPlan.side_of_chores(self) -> Side? {
  grid.sides.first_where(side => grid.square_count(side) == @chores.size)
}

pub fn TypedPlan.side_of_treats(self) -> Side? {
  grid.sides.first_where(side => grid.line_count(side) == @treats.size)
}

// A list that can't be merged is asked about whole, since half of a shuffle would lose chores.
pub table Part | label: Str {
  chores       | "Chores"
  treats       | "Treats"
}

// This plan, with the other's size and one of its lists.
pub fn TypedPlan.with_part(take self, part: Part, other: TypedPlan) -> TypedPlan {
  match part {
    :chores => TypedPlan { ..self, side: other.side, chores: other.chores }
    :treats => TypedPlan { ..self, side: other.side, treats: other.treats }
  }
}

// Fills each square and line from the first of `sources` that has that place, or leaves it blank.
pub fn laid_out(side: Side, sources: [TypedPlan]) -> TypedPlan {
  TypedPlan {
    side,
    chores: grid.positions(side)
      .map(
        at => sources.filter_map(it => it.chore_at(at / side, at % side)).first()
          else TypedChore { text: "" }
      ),
    treats: grid.lines(side).map(
      line => Text(
        sources.filter_map(it => it.treat_for(grid.direction(side, line))).first() else ""
      )
    ),
  }
}

fn TypedPlan.chore_at(self, row: Int, column: Int) -> TypedChore? {
  side = try @side_of_chores()
  if row < side and column < side { @chores[row * side + column] } else { none }
}

fn TypedPlan.treat_for(self, direction: Direction) -> Text? {
  side = try @side_of_treats()
  @treats[try grid.lines(side).first_where(line => grid.direction(side, line) == direction)]
}

import ./helpers/sample_plans { monday }
import ./helpers/sketches { family_of, sketched, turn_of }

fn tile_for(user_id: Str, owners: Family, saved: Board, position: Size) -> Tile {
  tile(owners, turn_of(user_id), monday, saved, position)
}

fn words(winners: Winners) -> Text {
  match winners {
    :anyone => "anyone"
    :anyone_picks => "pick"
    :only(names) if names.is_empty() => "nobody"
    :only(names) => names.join(" ")
  }
}

// Each highlighted square and who should do it, and then who would win each of its lines.
fn highlights(children: Str, sketch: Str) -> List<Text> {
  saved = sketched(sketch)
  grid.positions(saved.side).filter_map(position => {
    sent = tile_for("mom", family_of(children), saved, position)
    best = try sent.best_winners
    lines = sent.finishes.map(it => "{grid.line_name(it.side, it.line)}: {words(it.winners)}")
    some("{position} {words(best)} ({lines.join(", ")})")
  })
}

test "a larger board highlights a line only when one square is left" {
  expect highlights("m l a", "M L . . / . . . . / . . . . / . . . .") == []
  expect highlights("m l a", ". . . M / . . M L / . M . L / . . . .")
    == ["12 Leo Ava (Up diagonal: Leo Ava)", "15 anyone (Column 4: anyone)"]
  expect highlights("m l a", "L . . . . / . L . . . / . . L . . / . . . L . / A A A . .")
    == ["24 Mia Ava (Down diagonal: Mia Ava)"]
}

test "a square that would finish four lines names those who would win the most" {
  star = "M . L . A / . M L A . / M M . M M / . A L M . / A . L . M"
  expect highlights("m l a", star) == [
    "12 Leo Ava (Row 3: Leo Ava, Column 3: Mia Ava, Down diagonal: Leo Ava, Up diagonal: Mia Leo)",
  ]
}

test "two children may each win a different line by the same square" {
  corner = "M M . / . . L / . . L"
  expect highlights("m l", corner)[0] == "2 pick (Row 1: Leo, Column 3: Mia)"
  expect highlights("m l a", corner)[0] == "2 Ava (Row 1: Leo Ava, Column 3: Mia Ava)"
  expect highlights("m l A", corner)[0] == "2 pick (Row 1: Leo, Column 3: Mia)"

  for (child, wins_row) in [("m", false), ("l", true)] {
    finishes = tile_for(child, family_of("m l"), sketched(corner), 2).finishes
    expect finishes.map(it => it.would_win) == [some(wins_row), some(not wins_row)]
  }
}

test "there's nothing to pick if no child could win the other line" {
  expect highlights("m L", "M M . / . . L / . . L")[0]
    == "2 anyone (Row 1: nobody, Column 3: anyone)"
}

test "there's still a treat to pick if a third line is anyone's" {
  expect highlights("m l", "M M . / . M L / L . L")[0]
    == "2 pick (Row 1: Leo, Column 3: Mia, Up diagonal: anyone)"
}

test "a child who has left is never asked for, but their work still counts" {
  expect highlights("M l", "M M . / . . . / . . .") == ["2 anyone (Row 1: anyone)"]
  expect highlights("m L a", "M M . / . . . / . . .") == ["2 Ava (Row 1: Ava)"]
  expect highlights(each("m L", "M L"), "M M . / . . . / . . .") == ["2 nobody (Row 1: nobody)"]
}

// ## Against a model, which tries each child on the square and sees what's won
// It shares nothing with grid.stet, board.stet or hints.stet.

fn model_lines(side: Side) -> List<List<Int>> {
  var lines = List<List<Int>>()
  for row in 0..side { lines.push(List.filled_by(side, i => row * side + i)) }
  for column in 0..side { lines.push(List.filled_by(side, i => i * side + column)) }
  lines.push(List.filled_by(side, i => i * side + i))
  lines.push(List.filled_by(side, i => i * side + side - 1 - i))
  lines
}

// The lines that would newly win if `child` did a square. A doer is "" if the square isn't done.
fn model_wins(side: Side, doers: [Text], position: Size, child: Str) -> List<Size> {
  var wins = List<Size>()
  if doers[position] != "" { return wins }
  for line, positions in model_lines(side) {
    team = Set.of(positions.map(at => if at == position { Text(child) } else { doers[at] }))
    if positions.has(position) and not team.has("") and team.size >= 2 { wins.push(line) }
  }

  wins
}

// Who wins the most lines of the chosen children who are still here, unless that's none.
fn model_best(owners: Family, chosen: Str, wins: fn(Str) -> List<Size>) -> Winners {
  present = owners.children.filter(child => not child.has_left)
  allowed = present.filter(child => chosen == "" or chosen.contains(child.id))
  best = allowed.filter(child => {
    score = wins(child.id).size
    score > 0 and allowed.all(other => wins(other.id).size <= score)
  })

  if best != present or best.is_empty() {
    return :only(best.map(child => Text(child.profile.name)))
  }

  if Set.of(best.map(child => wins(child.id))).size == 1 { :anyone } else { :anyone_picks }
}

type Mark = Int where 0 <= it <= 5
type Cell = Int where 0 <= it <= 24
type Roster = Int where 0 <= it <= 4
type Choice = Int where 0 <= it <= 7

// Lines that one child did alone are rare on a random board, so this gives them whole lines first.
fn painted(side: Side, strokes: [(Cell, Mark)], dots: [(Cell, Mark)]) -> List<Text> {
  (marks, lines) = (["M", "L", "A", ".", "m", "l?"], model_lines(side))
  var squares = List.filled(side * side, Text("."))
  for (line, mark) in strokes {
    for at in lines[line % lines.size] { squares[at] = marks[mark % 3] }
  }

  for (at, mark) in dots { squares[at % (side * side)] = marks[mark] }
  squares
}

test "a tile names the children who would really win" (
  side: Side,
  strokes: [(Cell, Mark); 6],
  dots: [(Cell, Mark); 3],
  roster: Roster,
  choice: Choice,
) {
  owners = family_of(["m l a", "m l A", "M l a", "m L A", "M L A"][roster])
  choices = [Text(""), ["m", "l", "a", "m l", "m a", "l a", "a l m", "l m"][choice]]
  for (position, chosen) in grid.positions(side).flat_map(at => choices.map(it => (at, it))) {
    // Each square gets a turn at being the free one.
    var marks = painted(side, strokes, dots)
    marks[position] = "."
    doers: List<Text> =
      marks.map(mark => if mark is "M" | "L" | "A" { mark.lower_ascii() } else { "" })
    var saved = sketched(marks.chunks(side).map(row => row.join(" ")).join(" / "))
    if chosen != "" {
      saved.squares[position].limits.children = chosen.words().list().map(id => Text(id))
    }

    sent = tile_for("mom", owners, saved, position)

    // Someone who has done nothing yet would win every line that the square finishes.
    expect sent.finishes.map(it => it.line) == model_wins(side, doers, position, "newcomer")
    for finish in sent.finishes {
      expect finish.winners == model_best(
        owners,
        chosen,
        id => model_wins(side, doers, position, id).filter(line => line == finish.line),
      )
    }

    best = model_best(owners, chosen, id => model_wins(side, doers, position, id))
    expect sent.best_winners == if sent.finishes.is_empty() { none } else { some(best) }
  }
}

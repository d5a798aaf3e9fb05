// Boards, families and turns for the tests that need no server.
import ../../share/grid { Side }
import ../board { Board, Prize, Progress, Square }
import ../family { Child, Family, Parent, Profile, Role, Settings }
import ../moves { Turn }

// Makes a board from a sketch such as "M l . / . m? . / . . .". A dot is an open square, and a
// letter is a child's id. A capital is approved, a small letter is claimed, and ? means ready.
pub fn sketched(sketch: Str) -> Board {
  marks = sketch.words().list().filter(mark => mark != "/")
  side = Side(sketch.split('/').list().size)
  Board {
    side,
    squares: List.filled_by(marks.size, i => Square {
      chore: "Chore {i}",
      progress: marked(marks[i]),
    }),
    prizes: List.filled_by(grid.line_count(side), line => Prize { treat: "Treat {line}" }),
  }
}

fn marked(mark: Str) -> Progress {
  child: Text = mark[..1].lower_ascii()
  if mark == "." { return :open }
  if mark.ends_with("?") { return :ready(child, Moment.epoch()) }
  if mark == child { :claimed(child) } else { :approved(child, Moment.epoch()) }
}

// A family with a child for each letter, such as "m l". A capital is a child who has left.
pub fn family_of(letters: Str) -> Family {
  Family {
    settings: Settings { name: "The Parkers", time_zone: "UTC" },
    parents: [Parent { id: "mom", name: "Mom" }],
    children: letters.words().list().map(letter => {
      id: Text = letter.lower_ascii()
      Child {
        id,
        profile: Profile { name: name_for(id), mascot: :fox },
        username: "kid",
        has_left: letter != id,
      }
    }),
  }
}

table name_for(id: Str) -> Str {
  "m"  => "Mia"
  "l"  => "Leo"
  else => "Ava"
}

pub fn turn_of(user_id: Str) -> Turn {
  role: Role = if user_id == "mom" { :parent } else { :child }
  Turn {
    user_id,
    role,
    children: family_of("m l A").children,
    now: Moment.epoch(),
    today: :wednesday,
    is_this_week: true,
    busy_elsewhere: [],
  }
}

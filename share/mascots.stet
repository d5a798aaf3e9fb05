// Each child has an animal, which marks their squares and gives them their color.
pub table Mascot | emoji: Str | label: Str {
  fox            | "🦊"       | "Fox"
  frog           | "🐸"       | "Frog"
  whale          | "🐳"       | "Whale"
  unicorn        | "🦄"       | "Unicorn"
  pig            | "🐷"       | "Pig"
  turtle         | "🐢"       | "Turtle"
  ladybug        | "🐞"       | "Ladybug"
  penguin        | "🐧"       | "Penguin"
}

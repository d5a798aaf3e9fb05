// Chores and treats to suggest. They also give each square a picture, for children who can't read
// yet, without a parent having to choose one.
import text_search

// A text gets the picture of the first idea that has one of its words as a cue.
pub data Idea { emoji: Text, text: Text, cues: Text }

fn Idea.new(emoji: Str, text: Str, cues: Str) -> Idea { Idea { emoji, text, cues } }

pub const chores: List<Idea> = [
  Idea("🐾", "Feed the pet", "pet hamster rabbit fish litter"),
  Idea("🐱", "Brush the cat", "cat kitten"),
  Idea("🐕", "Walk the dog", "dog puppy"),
  Idea("🚗", "Wash the car", "car"),
  Idea("🧦", "Match the socks", "sock"),
  Idea("👕", "Fold the laundry", "fold clothes shirt closet"),
  Idea("🧺", "Collect the towels", "laundry towel hamper"),
  Idea("🛏️", "Make the beds", "bed sheet pillow bedroom"),
  Idea("🍽️", "Empty the dishwasher", "dishwasher plate"),
  Idea("🧼", "Wash the dishes", "dishes wash"),
  Idea("🚿", "Scrub the sink", "sink bath bathroom shower toilet"),
  Idea("🪞", "Polish the mirrors", "mirror window"),
  Idea("🧽", "Wipe the counters", "wipe counter scrub"),
  Idea("🍴", "Set the table", "table"),
  Idea("♻️", "Sort the recycling", "recycling recycle compost"),
  Idea("🗑️", "Take out the trash", "trash bin garbage rubbish"),
  Idea("🪴", "Water the plants", "plant flower"),
  Idea("🌱", "Pull some weeds", "weed garden lawn"),
  Idea("🍂", "Rake the leaves", "rake leaves yard"),
  Idea("🧹", "Sweep the kitchen", "sweep mop floor"),
  Idea("🌀", "Vacuum the stairs", "vacuum hoover"),
  Idea("📚", "Tidy the books", "book bookshelf homework desk"),
  Idea("🪶", "Dust the shelves", "dust"),
  Idea("👟", "Line up the shoes", "shoe boot"),
  Idea("🧸", "Put the toys away", "toy playroom lego"),
  Idea("🛒", "Unpack the groceries", "groceries shopping"),
  Idea("🥪", "Pack the lunches", "lunch lunches"),
  Idea("🥕", "Help cook dinner", "cook dinner breakfast fridge"),
  Idea("📬", "Bring in the mail", "mail post"),
]

pub const treats: List<Idea> = [
  Idea("🍕", "Pizza night", "pizza"),
  Idea("🎬", "Movie night", "movie film cinema"),
  Idea("🍦", "Ice cream trip", "cream sundae"),
  Idea("🥞", "Pancake breakfast", "pancake waffle"),
  Idea("🍪", "Bake cookies", "bake cookie cake"),
  Idea("☕", "Hot chocolate", "chocolate cocoa"),
  Idea("🎮", "Extra screen time", "screen video tablet"),
  Idea("🎲", "Family game night", "game"),
  Idea("🏊", "Go swimming", "swim swimming pool"),
  Idea("🌳", "Picnic in the park", "picnic park playground"),
  Idea("🚲", "Bike ride", "bike"),
  Idea("⛺", "Blanket fort", "fort camp sleepover"),
  Idea("🌙", "Stay up late", "late bedtime"),
  Idea("🎶", "Kitchen disco", "disco dance music"),
  Idea("🦒", "Trip to the zoo", "zoo"),
]

pub fn chore_emoji(chore: Str) -> Text { emoji_for(chore, chores) else "🏠" }
pub fn treat_emoji(treat: Str) -> Text { emoji_for(treat, treats) else "🎁" }

fn emoji_for(text: Str, among: [Idea]) -> Text? {
  folded = text_search.fold(text)
  words = folded.words().list()
  among.first_where(
    idea => idea.cues.words().any(cue => words.any(word => is_form_of(word, cue)))
  )?.emoji
}

fn is_form_of(word: Str, cue: Str) -> Bool { word == cue or word.strip_suffix("s") == cue }

pub fn matching(typed: Str, among: [Idea]) -> List<Idea> {
  among.filter(idea => idea.text != typed and text_search.contains(idea.text, typed))
}

expect chores.all(idea => chore_emoji(idea.text) == idea.emoji)
expect treats.all(idea => treat_emoji(idea.text) == idea.emoji)
expect chore_emoji("Feed the CATS") == "🐱" and chore_emoji("Shake the carpet") == "🏠"

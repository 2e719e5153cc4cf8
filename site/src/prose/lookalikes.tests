// A hidden name is found whatever it's made of, and however a note types it.
import random
import unicode
import ./description { awaited, held_back }
import ./helpers { told, told_of_rug }
import ./random_names { one_of }
import ../rules/helpers as builders { hall_with_rug, rug, top_of, under }
import ../rules/thing { Thing }

test "a hidden name is found across a line break, or with its accents typed another way" {
  note = each("The café\nkey is here.", "The cafe\u{301} key is here.")
  expect told_of_rug(note, ["iron key"], ["café key"]) == "You can see a rug and an iron key."
}

test "a hidden name is found if it has no letters, or a note only types them another way" {
  (name, gossip) = each(
    ("🔑", "The 🔑 is under it."),
    ("the ???", "The ??? is under it."),
    ("🗝\u{fe0f}", "The 🗝 is under it."),
    ("key", "The 🗝\u{fe0f}key is under it."),
    ("lantern", "The lan\u{ad}tern is under it."),
    ("flask", "The \u{fb02}ask is under it."),
    ("Straße", "STRASSE is written under it."),
  )
  var world = hall_with_rug("I ❤\u{fe0f} it. {gossip}", [], [name])
  expect told(world)[2] == "You can see a rug. I ❤\u{fe0f} it."

  world.replace(rug, Thing { ..world.at(rug), is_lifted: true })
  expect told(world)[2].contains(gossip)
}

test "a hidden name is found though a byte order mark was pasted into it" {
  (name, note) = each(
    ("a\u{feff}x\0", "Beware: a\u{feff}x\0"),
    ("old lan\u{feff}tern", "The lanterns are under it."),
    ("a\u{feff}key", "The key is under it."),
  )
  expect told_of_rug(note, [], [name]) == "You can see a rug."
}

test "a hidden name is held back, whatever it's made of" (before: Text, letter: Char, after: Text) {
  name = "{before}x{letter}{after}"
  expect not held_back(hall_with_rug("Beware: {name}", [], [name]), rug).is_empty()
}

// Each row has ways to type what a reader would take for the same thing.
const lookalikes: List<List<Text>> = [
  ["key", "KEY", "k\u{ad}ey", "ke\u{2060}y"],
  ["café", "cafe\u{301}", "CAFÉ"],
  ["flask", "\u{fb02}ask"],
  ["straße", "STRASSE"],
  ["ναός", "ΝΑΌΣ"],
  ["🗝", "🗝\u{fe0f}"],
  ["🔑"],
  ["???"],
  ["#"],
]

const spaces: List<Text> = [" ", "  ", "\u{a0}", "\n"]
const borders: List<Text> = [" ", "\u{200b}", "_", "“", "—", "❤\u{fe0f}", "(", "/"]

test "a hidden name is held back however it's typed, and whatever sets it off" (seed: u64) {
  var rng = random.new(seed), name = "", said = ""
  for i, ways in rng.sample(lookalikes, rng.between(1, 3)) {
    name += " " + one_of(edit rng, ways)
    if i > 0 { said += one_of(edit rng, spaces) }
    said += one_of(edit rng, ways)
  }

  (before, after) = (one_of(edit rng, borders), one_of(edit rng, borders))
  note = "It is{before}dusty{after}here. Beware of{before}{said}{after}"
  var world = hall_with_rug(note, [], [])
  hidden = world.add(Thing { name }, under(rug))
  expect told(world)[2].starts_with("You can see a rug. It is{before}dusty{after}here.")
  expect held_back(world, rug).any(it => awaited(world, it).has(hidden))

  world.move(hidden, top_of(rug))
  expect held_back(world, rug).is_empty()
}

test "any one character that shows is held back, if it's a hidden name" (sign: Char) {
  if not unicode.is_printable(sign) or unicode.is_default_ignorable(sign) { return }
  if sign.is_space() { return }
  expect not held_back(hall_with_rug("Beware: {sign}", [], ["{sign}"]), rug).is_empty()
}

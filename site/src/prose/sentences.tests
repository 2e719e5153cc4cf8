// How a note is cut into sentences.
import random
import unicode
import ./helpers { house, told_of_rug }
import ./notes { Glossary }
import ./pieces { plain }
import ../rules/helpers as builders { hall }

fn split(note: Str) -> List<Text> { Glossary(house()).sentences(note, hall).map(it => plain(it)) }

expect split("") == []

expect split(`Ask Mrs. Pell. "Why?" It weighs 1.5 kg`)
  == ["Ask Mrs. Pell.", `"Why?"`, "It weighs 1.5 kg"]

expect split("Dust\n\nCobwebs…") == ["Dust", "Cobwebs…"]
expect split("Baker St.\nLondon") == ["Baker St.", "London"]

test "a sentence with Mr. or Dr. in it is held back whole" {
  note = "Mr. Brown hid the key. It is faded. The key was left by Dr. Pell on Sunday."
  expect told_of_rug(note, [], ["key"]) == "You can see a rug. It is faded."
}

test "a sentence keeps the space after a dash or a dot that it begins with" {
  expect told_of_rug("Wait . . . no. — It has:\n- moths", [], [])
    == "You can see a rug. Wait . . . no. — It has: - moths"
}

test "no word of a note is lost, added, split or run into the next" (note: Text) {
  expect unicode.words(split(note).join(" ")) == unicode.words(note)
}

const openings: List<Text> = ["", "— ", "- ", "“", "« ", "🔥 ", "Mr. ", "St. "]
const middles: List<Text> = ["Ivo left", "Ivo met Dr. Watt", "Ivo paid Ms. Fry 1.5 florins"]
const endings: List<Text> = [".", "!", "?", "?”", ".)", "...", " with the cellar."]

test "a note is cut into just the sentences that it was written from" (seed: u64) {
  var rng = random.new(seed), written = List<Text>()
  for _ in 0..4 {
    written.push([openings, middles, endings].map(it => it[rng.below(it.size)]).join(""))
  }

  for between in [" ", "  ", "\n\n"] { expect split(written.join(between)) == written }
}

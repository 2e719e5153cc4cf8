// What notes.stet promises: a hidden name in a note isn't taken for ordinary words.
part of notes

// Wherever a note has the name of something that the player can't perceive, with any article, case
// or spacing, some of it is marked as a mention.
pub proof fn hidden_names_are_marked(world: World, hidden: Id, note: Str, owner: Id) {
  require world.ids.has(hidden) and has_a_hidden_name(world, hidden)
  claim if Glossary(world) returns glossary {
    if glossary.pieces(note, owner) returns pieces {
      not has_unmarked(pieces, name_words(world.name_of(hidden)))
    }
  }
}

// A name that has no letters or digits is looked for as a `Sign`, which is only tested.
pub spec fn has_a_hidden_name(world: World, id: Id) -> Bool {
  id != player and not can_perceive(world, id) and not name_words(world.name_of(id)).is_empty()
}

pub spec fn has_unmarked(phrase: [Piece], name: [Text]) -> Bool {
  any start in 0..phrase.size { is_unmarked_at(phrase, start, name) }
}

// Words and gaps take turns in a note's pieces.
pub spec fn is_unmarked_at(phrase: [Piece], start: Int, name: [Text]) -> Bool {
  end = start + 2 * name.size - 1
  0 <= start < end <= phrase.size
    and (every at in start..end { phrase[at].thing is none })
    and every i, word in name { fold(phrase[start + 2 * i].text) == word }
}

// The piece is the run at this position, where no name begins.
spec fn Glossary.finds_nothing_at(self, runs: [Text], at: Int, piece: Piece) -> Bool {
  runs.get(at) == fold(piece.text) and every alias in @aliases {
    not (alias.is_loose() and has_words_at(runs, at, alias.words))
  }
}

spec fn Glossary.misses_nothing_at(self, phrase: [Piece], start: Int) -> Bool {
  every alias in @aliases {
    not (alias.is_loose() and is_unmarked_at(phrase, start, alias.words))
  }
}

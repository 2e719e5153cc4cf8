// Finds the things that a writer's own sentences name, so that a sentence can be held back until
// the player could know of them.
//
// A note is cut into words by passage.stet. aliases.stet lists the ways to name each thing,
// mentions.stet matches them to the words, and sentences.stet cuts the result into sentences.
import unicode
import ./aliases { Alias, Sign, aliases_of, name_words, signs_of }
import ./mentions { candidates_in, mention_at }
import ./passage { Passage, fold, has_words_at }
import ./pieces { Phrase, Piece, plain, quote }
import ./sentences { split_sentences }
import ../rules/nesting { Id }
import ../rules/senses { can_perceive }
import ../rules/world { World, player }

part proofs/notes

// Every way to name a world's things, and whether each is hidden as the world stands.
pub type Glossary { aliases: List<Alias>, hidden_signs: List<Sign> }

pub fn Glossary.new(world: World) -> Glossary {
  claim every id in world.ids {
    if has_a_hidden_name(world, id) {
      any alias in result.aliases { alias.finds(world.name_of(id)) }
    }
  }

  var aliases = List<Alias>()
  things = world.ids.filter(id => id != player)
  for done, thing in things {
    invariant every id in things[..done] {
      if has_a_hidden_name(world, id) {
        any alias in aliases { alias.finds(world.name_of(id)) }
      }
    }

    aliases += aliases_of(thing, world.name_of(thing), not can_perceive(world, thing))
  }

  Glossary { aliases, hidden_signs: hidden_signs(world, things) }
}

// A sign that's also the name of something perceived means that thing.
fn hidden_signs(world: World, things: [Id]) -> List<Sign> {
  signs = things.flat_map(thing => signs_of(thing, world.name_of(thing)))
  known = signs.filter(sign => can_perceive(world, sign.thing)).map(sign => sign.text)
  signs.filter(sign => not known.has(sign.text))
}

// `owner` is the thing whose note it is.
pub fn Glossary.sentences(self, note: Str, owner: Id) -> List<Phrase> {
  split_sentences(@pieces(unicode.trim(note), owner), @hidden_signs.map(sign => sign.text))
    .map(said => said + @signs_in(plain(said)))
}

// A sign isn't a word of the sentence, so its mark is an empty piece at the end.
fn Glossary.signs_in(self, said: Str) -> Phrase {
  @hidden_signs
    .filter(sign => fold(said).contains(sign.text))
    .map(sign => quote("", thing: sign.thing))
}

fn Glossary.pieces(self, text: Str, owner: Id) -> Phrase {
  claim every alias in @aliases {
    if alias.is_loose() { not has_unmarked(result, alias.words) }
  }

  passage = Passage(text)
  candidates = candidates_in(passage, @aliases, owner)
  var pieces = Phrase(), at = 0

  // Where the pieces since the last mention begin. Each of them is one run.
  spec var plain_from = 0
  while at < passage.runs.size {
    invariant 0 <= plain_from <= pieces.size and pieces.size - plain_from <= at
    invariant plain_from == 0 or pieces[plain_from - 1].thing is not none
    invariant every i in plain_from..pieces.size {
      @finds_nothing_at(passage.folded, at - pieces.size + i, pieces[i])
    }

    invariant every start in 0..plain_from { @misses_nothing_at(pieces, start) }

    if mention_at(candidates, passage, at) is some(found) {
      name = passage.runs[at..found.end].join("")
      pieces.push(quote(name, thing: found.thing, namesakes: found.namesakes))
      spec plain_from = pieces.size
      at = found.end
    } else {
      pieces.push(quote(passage.runs[at]))
      at += 1
    }
  }

  pieces
}

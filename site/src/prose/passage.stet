// Cuts text into words and the gaps between them, and folds them so that they can be compared.
import unicode

// A *run* is a word or a gap, and a position counts runs. `folded` has each run after `fold`.
pub type Passage { pub readonly runs: List<Str>, pub readonly folded: List<Text> }

pub fn Passage.new(text: Str) -> Passage {
  runs = runs_of(text)
  Passage { runs, folded: runs.map(run => fold(run)) }
}

// The position of the word that's `count` words on from the one at `at`. Words and gaps take turns,
// and no other code has to know that.
pub fn skip_words(at: Int, count: Int) -> Int { at + 2 * count }

// The position of the gap after `count` words that begin at `at`.
pub fn end_of_words(at: Int, count: Int) -> Int { skip_words(at, count) - 1 }

pub fn Passage.has_words(self, at: Int, words: [Text]) -> Bool {
  claim result == has_words_at(@folded, at, words)

  for i, word in words {
    if @folded.get(skip_words(at, i)) != word { return false }
  }

  true
}

// This has its own stride, so that a slip in `skip_words` isn't in the claims too.
pub spec fn has_words_at(runs: [Text], at: Int, name: [Text]) -> Bool {
  every i, word in name { runs.get(at + 2 * i) == word }
}

pub fn Passage.follows(self, at: Int, word: Str) -> Bool { @folded.get(skip_words(at, -1)) == word }

// Whether any of `count` words that begin at `at` is followed by a pause, apart from those given.
pub fn Passage.has_pause(self, at: Int, count: Int, except: [Char] = []) -> Bool {
  for done in 1..=count {
    gap = @folded.get(end_of_words(at, done)) else break
    if gap.chars.any(c => is_pause(c) and not except.has(c)) { return true }
  }

  false
}

pub fn pauses_in(text: Str) -> List<Char> { text.chars.filter(c => is_pause(c)) }

fn is_pause(c: Char) -> Bool { ".,;:!?…–—()\n".chars.has(c) }

pub fn words_of(name: Str) -> List<Text> {
  runs_of(name).filter(run => starts_with_a_word(run)).map(run => fold(run))
}

// Text is compared without its case, the way that its accents were typed, or what's invisible.
// `unicode.name_key` would also trim a gap, and so lose a line break's pause.
pub fn fold(text: Str) -> Text {
  shown = unicode.split_where(text, c => unicode.is_default_ignorable(c)).join("")
  unicode.nfc(unicode.fold_full(unicode.nfd(shown)))
}

fn runs_of(text: Str) -> List<Str> {
  var runs = List<Str>(), rest = text
  while not rest.is_empty() {
    is_word = starts_with_a_word(rest)
    (run, after) = unicode.split_prefix_where(rest, c => if is_word {
      can_continue_a_word(c)
    } else {
      not can_begin_a_word(c)
    })

    runs.push(run)
    rest = after
  }

  runs
}

fn starts_with_a_word(text: Str) -> Bool {
  text.chars.first() is some(first) and can_begin_a_word(first)
}

// A mark goes with what's before it, and many emoji end in one.
fn can_begin_a_word(c: Char) -> Bool {
  unicode.is_word_char(c)
    and unicode.mark_category(c) is none
    and not unicode.is_default_ignorable(c)
}

// A soft hyphen doesn't end a word, but a zero-width space does.
fn can_continue_a_word(c: Char) -> Bool {
  unicode.is_word_char(c) or (unicode.is_default_ignorable(c) and c != '\u{200b}')
}

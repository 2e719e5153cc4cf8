// The article that a writer may have typed at the start of a name.
import unicode

// The articles that a writer can begin a name with.
pub table Article | word: Literal {
  a               | "a"
  an              | "an"
  partitive       | "some"
  the             | "the"
  your            | "your"
}

// Splits "a brass key" into its article and its bare name, "brass key". Only a word in lower case
// that has another after it is an article.
pub fn split_article(name: Str) -> (Article?, Str) {
  [first, _, ..] = unicode.words(name) else return (none, name)
  article = Article.all.first_where(it => it.word == first) else return (none, name)
  (article, unicode.trim(unicode.trim(name)[first.size..]))
}

// A rule's words, and what a listener hears of them.

import unicode

pub type Style = brief | detailed

// A brief count or coefficient may be just its number, and then its `brief` words are empty.
pub data Wording { brief: Text, detailed: Text }

pub fn Wording.in_style(self, style: Style) -> Str {
  match style {
    :brief => @brief
    :detailed => @detailed
  }
}

// Returns the words without what can't be heard, which is case, punctuation and marks that have no
// letter.
pub fn heard(words: Str) -> List<Text> {
  var plain = ""
  for c in unicode.nfkc(words).chars {
    if c is '-' | ',' { plain.push(' ') } else if not is_apostrophe(c) { plain.push_char(c) }
  }

  // Case is dropped last, since a bold or italic capital has no small letter until it's made plain.
  unicode.words(plain)
    .filter(word => word.chars.any(is_sounded))
    .map(word => unicode.nfkc(unicode.fold_full(word)))
}

// Unicode counts primes and tone marks as letters, but they have no sound of their own.
fn is_sounded(c: Char) -> Bool {
  unicode.is_letter(c) and unicode.category(c) is not :modifier_letter
}

// Returns the first character that isn't part of a word. One voice would skip it, and another
// would say something that no rule accounts for.
pub fn find_unspeakable(words: Str) -> Char? {
  words.chars.first_where(c => not (is_in_word(c) or is_apostrophe(c) or c is ' ' | '-' | ','))
}

// Many scripts write vowels and accents as marks on a letter.
fn is_in_word(c: Char) -> Bool {
  unicode.category(c).label.bytes.first() is some('L' | 'M') and not unicode.is_default_ignorable(c)
}

fn is_apostrophe(c: Char) -> Bool { c is '\'' | '’' | 'ʼ' }

// Voices read Roman numerals as numbers too, apart from those that are a single letter.
const number_words = """
  zero one two three four five six seven eight nine ten eleven twelve thirteen fourteen fifteen
  sixteen seventeen eighteen nineteen twenty thirty forty fifty sixty seventy eighty ninety
  hundred thousand million billion trillion ii iii iv vi vii viii ix
  """

// These are fine among other words, as in "reacts to give", but alone they're heard as numbers.
const number_sounds = "won to too for fore ate"

// Returns the first word that sounds like a number.
pub fn find_number(words: Str) -> Text? {
  sounds = heard(words)
  if sounds.all(word => number_sounds.words().has(word)) { return sounds.first() }
  sounds.first_where(word => number_words.words().has(word))
}

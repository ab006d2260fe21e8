// Chooses how to say an n or an x that stands for a number.
//
// No rule's words can have a number in them, but they can have these letters. If nitrogen is "N",
// then a brief `nO2` would sound like `NO2`.

part of rules

// A letter that's `labeled` has a count's or a coefficient's detailed words before it wherever
// digits would stand alone.
type Manner = like_digits | labeled

// The words that go with a symbol's number. Returns none if its subject has no words, or its letter
// can't be said.
pub fn Rules.symbol_wording(self, symbol: Symbol) -> Wording? {
  // Only a letter changes a subject's words, and only by filling in brief ones that are empty.
  claim if not is_letter(symbol.number) { result == @wording(symbol.subject) }
  claim if result is some(said) {
    @wording(symbol.subject) is some(given)
      and said.detailed == given.detailed
      and (said.brief == given.brief or (given.brief.is_empty() and said.brief == given.detailed))
  }

  wording = try @wording(symbol.subject)
  letter = symbol.letter() else return wording
  manner = try @manners.get(letter)
  if manner is :like_digits or not wording.brief.is_empty() { return wording }
  Wording { ..wording, brief: wording.detailed }
}

// Whether no letter can be misheard. Either none is ever said, or it's a word that no other phrase
// has, or else two strings of phrases and their numbers sound the same only if they mean the same.
// That holds even if just the numbers of counts and coefficients are heard.
pub spec fn Rules.tells_letters_apart(self, style: Style) -> Bool {
  @manners.is_empty()
    or @has_no_letters(style)
    or (@tells_phrases_apart(style, :all) and @tells_phrases_apart(style, :amounts))
}

spec fn Rules.has_no_letters(self, style: Style) -> Bool {
  every meaning: Meaning {
    if meaning.is_included(:left_out) and @words_for(meaning, style) is some(words) {
      not has_letter(words)
    }
  }
}

const manners_by_preference: List<Manner?> = [Manner.like_digits, Manner.labeled, none]

// Takes the first manners that can't be misheard. The last that's tried says neither letter.
fn Rules.choose_manners(edit self) {
  claim @tells_letters_apart(:brief) and @tells_letters_apart(:detailed)

  for for_n in manners_by_preference {
    for for_x in manners_by_preference {
      @manners = Map()
      if for_n is some(manner) { @manners[:n] = manner }
      if for_x is some(manner) { @manners[:x] = manner }
      if @are_letters_clear(:brief) and @are_letters_clear(:detailed) { return }
    }
  }
}

fn Rules.are_letters_clear(self, style: Style) -> Bool {
  claim if result { @tells_letters_apart(style) }

  // A letter that's in no phrase is as distinct as a digit, and needs no search.
  phrases = @vocabulary(style, Map())
  if not phrases.any(entry => has_letter(entry.words)) { return true }

  // A count's or a coefficient's words are never said without a number, so "count n" can't be taken
  // for "count" and then "N".
  others = phrases.filter(entry => entry.meaning is not :symbol(:mark(:count | :coefficient)))
  entries = @amounts(style) + others
  prove every meaning: Meaning {
    if meaning.is_included(:amounts) { @has_entry(entries, meaning, style) }
  }

  // Neither search finds all that the other does. Without their digits, a charge's words can be a
  // letter's. With them, a charge can sound like a letter and then a count.
  @are_distinct(entries, style, :amounts)
    and @are_distinct(@add_digits(entries, style), style, :all)
}

fn Rules.are_distinct(self, entries: [Entry], style: Style, numbers: Numbers) -> Bool {
  proved require @is_listed_in(entries, style, numbers)
  claim if result { @tells_phrases_apart(style, numbers) }

  sounds = entries.map(entry => sound(entry.words))
  if ambiguity.find_clash(sounds) is not none { return false }

  proof search_covers_all(self, entries, sounds, style, numbers)
  true
}

fn Rules.add_digits(self, entries: [Entry], style: Style) -> List<Entry> {
  proved require @is_listed_in(entries, style, :amounts)
  claim @is_listed_in(result, style, :all)

  numbered = entries.map(entry => {
    :symbol(subject) = entry.meaning else return entry
    words = @words_with_digits(subject, style) else return entry
    Entry { words, meaning: :with_digits(subject), line: entry.line }
  })

  prove every subject: Subject { @has_entry(numbered, :with_digits(subject), style) } by {
    prove if has_digits(subject) { @has_entry(entries, :symbol(subject), style) }
  }

  numbered
}

fn has_letter(words: Str) -> Bool { heard(words).any(word => Letter.from_name(word) is not none) }

fn Rules.amounts(self, style: Style) -> List<Entry> {
  claim every mark: Mark, letter: Letter? { @has_entry(result, :amount(mark, letter), style) }

  var entries = List<Entry>()
  for mark in [Mark.count, Mark.coefficient] {
    for letter in [none, some(Letter.n), some(Letter.x)] {
      if @amount_words(mark, letter, style) is some(words) {
        entries.push(Entry { words, meaning: :amount(mark, letter), line: 0 })
      }
    }
  }

  entries
}

// "One" stands in for any digits, since no rule can have it. Where a count and a coefficient are
// both just their number, only its place says which it is, and the phrase is listed as the count.
fn Rules.amount_words(self, mark: Mark, letter: Letter?, style: Style) -> Text? {
  number = letter?.name else "one"
  count = try @symbol_wording(Symbol { subject: :mark(:count), number })
  coefficient = try @symbol_wording(Symbol { subject: :mark(:coefficient), number })
  are_bare = count.in_style(style).is_empty() and coefficient.in_style(style).is_empty()
  match mark {
    :count => "{count.in_style(style)} {number}"
    :coefficient if not are_bare => "{coefficient.in_style(style)} {number}"
    else => none
  }
}

// The phrase for a charge, a denominator or a quantity, with "one" for its digits. A quantity's
// minus is a phrase of its own.
fn Rules.words_with_digits(self, subject: Subject, style: Style) -> Text? {
  claim (result is not none) == (has_digits(subject) and @wording(subject) is not none)

  // The digits are where the voice says them.
  claim if result is some(words) and @wording(subject) is some(given) {
    is_said(words, Symbol { subject, number: "one" }, given.in_style(style), "")
  }

  wording = try @wording(subject)
  match subject {
    :mark(:positive | :negative | :over) => "{wording.in_style(style)} one"
    :unit(_) => "one {wording.in_style(style)}"
    else => none
  }
}

// Whether this subject has a number that's never a letter.
spec fn has_digits(subject: Subject) -> Bool {
  subject is :mark(:positive | :negative | :over) | :unit(_)
}

// No other symbol can be written with a number, so `:all` leaves none out.
pub proof fn no_number_is_forgotten(written: [u8], symbol: Symbol) {
  require spells(written, symbol) and not symbol.number.is_empty()
  claim symbol.subject is :mark(:count | :coefficient) or has_digits(symbol.subject)
}

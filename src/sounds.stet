// Searches the rules for phrases that sound alike. This lists what each style can say, and
// ambiguity.stet finds any two strings of those phrases that have the same words.

part of rules

// What a phrase stands for. A `symbol` is without its number, and a `numbered` one has a letter or
// else digits. A name is that of the group at this position, and in the detailed style it's said at
// the group's start.
type Meaning = symbol(Subject) | numbered(Subject, Letter?) | name(Size) | end_of_name(Size)

// Which numbers are in the phrases that are searched. No search finds all that the others do.
//
// - `left_out` is enough for digits, since no rule's words can have a number in them.
// - `amounts` has those of counts and coefficients, which may be n or x. It finds a charge whose
//   words alone are "count n". But "count" and then "N" isn't a clash, since "count" is never said
//   without a number.
// - `all` adds the digits of charges, fractions and quantities. It finds a charge whose words are
//   "count n hydrogen count", which sounds like `ₙH2` only once its 2 is said.
type Numbers = left_out | amounts | all

// Whether this subject is searched along with its number. A quantity's minus never is, since it's a
// phrase of its own.
spec fn Numbers.cover(self, subject: Subject) -> Bool {
  match self {
    :left_out => false
    :amounts => can_have_letter(subject)
    :all => can_have_letter(subject) or subject is :mark(:positive | :negative | :over) | :unit(_)
  }
}

spec fn can_have_letter(subject: Subject) -> Bool { subject is :mark(:count | :coefficient) }

// No other symbol can be written with a number, so `:all` leaves none out.
pub proof fn no_number_is_forgotten(written: [u8], symbol: Symbol) {
  require spells(written, symbol) and not symbol.number.is_empty()
  claim Numbers.all.cover(symbol.subject)
}

spec fn Meaning.is_included(self, numbers: Numbers) -> Bool {
  match self {
    :symbol(subject) => not numbers.cover(subject)
    :numbered(subject, letter) =>
      numbers.cover(subject) and (letter is none or can_have_letter(subject))
    :name(_) | :end_of_name(_) => true
  }
}

// Whether two strings of phrases, however long, sound the same only if they mean the same.
pub spec fn Rules.is_unambiguous(self, style: Style) -> Bool {
  @tells_phrases_apart(style, :left_out)
}

spec fn Rules.tells_phrases_apart(self, style: Style, numbers: Numbers) -> Bool {
  every first: List<Meaning>, second: List<Meaning> {
    if @can_say(first, style, numbers) and @can_say(second, style, numbers) and first != second {
      @said(first, style) != @said(second, style)
    }
  }
}

spec fn Rules.can_say(self, meanings: [Meaning], style: Style, numbers: Numbers) -> Bool {
  every meaning in meanings {
    meaning.is_included(numbers) and @words_for(meaning, style) is not none
  }
}

spec fn Rules.said(self, meanings: [Meaning], style: Style) -> [u8] {
  meaning = meanings.first() else return []
  words = @words_for(meaning, style) else return []
  sound(words).bytes + @said(meanings[1..], style)
}

// Returns none if the style has no such phrase, or says only its number.
spec fn Rules.words_for(self, meaning: Meaning, style: Style) -> Text? {
  match (meaning, style) {
    (:symbol(:mark(:start | :end)), _) | (:end_of_name(_), :brief) => none
    (:symbol(subject), _) => {
      wording = try @wording(subject)
      if wording.in_style(style).is_empty() { none } else { wording.in_style(style) }
    }
    (:name(at), :brief) => @naming((try @groups.get(at)).wording).brief
    (:name(at), :detailed) => @naming((try @groups.get(at)).wording).opening
    (:end_of_name(at), :detailed) => @naming((try @groups.get(at)).wording).closing
    (:numbered(subject, letter), _) => @numbered_words(subject, letter, style)
  }
}

// Whether no letter can be misheard. Either none is ever said, or it's a word that no other phrase
// has, or else two strings of phrases and their numbers sound the same only if they mean the same.
// That holds even if just the numbers of counts and coefficients are heard.
pub spec fn Rules.tells_letters_apart(self, style: Style) -> Bool {
  @manners.is_empty()
    or @never_mentions_n_or_x(style)
    or (@tells_phrases_apart(style, :all) and @tells_phrases_apart(style, :amounts))
}

spec fn Rules.never_mentions_n_or_x(self, style: Style) -> Bool {
  every meaning: Meaning {
    if meaning.is_included(:left_out) and @words_for(meaning, style) is some(words) {
      not mentions_n_or_x(words)
    }
  }
}

// Something that can be said in one style.
type Entry { words: Text, meaning: Meaning }

// Lists every phrase that a style can say, leaving out the numbers.
fn Rules.vocabulary(self, style: Style) -> List<Entry> {
  claim @is_listed_in(result, style, :left_out)
  claim every entry in result { @has_group_for(entry.meaning) }

  var subjects = Set.of(@wordings.keys())
  for mark in Mark.all { subjects.add(:mark(mark)) }
  for symbol, _ in built_in.element_names { subjects.add(:element(symbol)) }
  for subject, _ in built_in.words_on_arrow { subjects.add(subject) }

  // Those are all the subjects that have words.
  prove every mark: Mark { subjects.has(:mark(mark)) }
  prove every subject, _ in @wordings { subjects.has(subject) }
  prove every symbol, _ in built_in.element_names { subjects.has(:element(symbol)) }
  prove every subject, _ in built_in.words_on_arrow { subjects.has(subject) }
  prove every subject: Subject { @wording(subject) is none or subjects.has(subject) }

  var entries = List<Entry>()
  for subject in subjects {
    invariant every done in subjects {
      _rest.has(done) or @has_entry(entries, :symbol(done), style)
    }

    if subject is :mark(:start | :end) { continue }  // These are only said along with a name.
    if @wording(subject) is some(wording) and not wording.in_style(style).is_empty() {
      entries.push(Entry { words: wording.in_style(style), meaning: :symbol(subject) })
    }
  }

  for at, group in @groups {
    invariant every subject: Subject { @has_entry(entries, :symbol(subject), style) }
    invariant every done: Size {
      if done < at {
        @has_entry(entries, :name(done), style) and @has_entry(entries, :end_of_name(done), style)
      }
    }

    naming = @naming(group.wording)
    if style is :brief {
      entries.push(Entry { words: naming.brief, meaning: :name(at) })
    } else {
      entries.push(Entry { words: naming.opening, meaning: :name(at) })
      entries.push(Entry { words: naming.closing, meaning: :end_of_name(at) })
    }
  }

  prove every subject: Subject { @has_entry(entries, :symbol(subject), style) }
  prove every at: Size { @has_entry(entries, :name(at), style) } by { cases at < @groups.size }
  prove every at: Size { @has_entry(entries, :end_of_name(at), style) } by {
    cases at < @groups.size
  }

  entries
}

// Puts numbers into the `vocabulary`.
fn Rules.add_numbers(self, phrases: [Entry], style: Style, numbers: Numbers) -> List<Entry> {
  proved require @is_listed_in(phrases, style, :left_out) and numbers is not :left_out
  claim @is_listed_in(result, style, numbers)

  // These two are listed apart, since one that's just its number isn't among the phrases.
  var entries = @numbered(:mark(:count), style) + @numbered(:mark(:coefficient), style)
  for at, phrase in phrases {
    invariant every subject: Subject, letter: Letter? {
      if can_have_letter(subject) { @has_entry(entries, :numbered(subject, letter), style) }
    }

    // Each phrase so far has been given its number, or else kept.
    invariant every done in phrases[..at] {
      if done.meaning is :symbol(subject) and numbers.cover(subject) {
        @has_entry(entries, :numbered(subject, none), style)
      } else {
        entries.has(done)
      }
    }

    match phrase.meaning {
      :symbol(:mark(:count | :coefficient)) => {}
      :symbol(subject) if numbers is :all and is_said_with_digits(subject) =>
        entries.append(@numbered(subject, style))
      else => entries.push(phrase)
    }
  }

  prove every subject: Subject {
    if numbers.cover(subject) and not can_have_letter(subject) {
      @has_entry(entries, :numbered(subject, none), style)
    }
  } by {
    prove @has_entry(phrases, :symbol(subject), style)
  }

  entries
}

// Whether this subject always has a number, and that's never a letter.
fn is_said_with_digits(subject: Subject) -> Bool {
  subject is :mark(:positive | :negative | :over) | :unit(_)
}

// Lists a subject's phrase with digits, and with each letter that it can have.
fn Rules.numbered(self, subject: Subject, style: Style) -> List<Entry> {
  claim every letter: Letter? {
    if letter is none or can_have_letter(subject) {
      @has_entry(result, :numbered(subject, letter), style)
    }
  }

  var entries = List<Entry>()
  for letter in [none, some(Letter.n), some(Letter.x)] {
    if letter is not none and is_said_with_digits(subject) { continue }
    if @numbered_words(subject, letter, style) is some(words) {
      entries.push(Entry { words, meaning: :numbered(subject, letter) })
    }
  }

  entries
}

// This stands in for any digits, since no rule's words can have it.
const any_digits = "one"

// Returns none if the phrase can't be said, or is listed as another.
fn Rules.numbered_words(self, subject: Subject, letter: Letter?, style: Style) -> Text? {
  spec said = Symbol { subject, number: letter?.name else any_digits }
  claim if subject is not :mark(:coefficient) {
    (result is none) == (@symbol_wording(said) is none)
  }

  // The number is where the voice says it.
  claim if result is some(words) {
    @symbol_wording(said) is some(given) and is_said(words, said, given.in_style(style), "")
  }

  symbol = Symbol { subject, number: letter?.name else any_digits }
  wording = try @symbol_wording(symbol)

  // Where a count and a coefficient are both just their number, only its place says which it is,
  // and the phrase is listed as the count.
  if subject is :mark(:coefficient) and wording.in_style(style).is_empty() {
    count = try @symbol_wording(Symbol { ..symbol, subject: :mark(:count) })
    if count.in_style(style).is_empty() { return none }
  }

  with_number(wording.in_style(style), symbol, self, style)
}

// Returns two strings of these entries that sound the same, if there are any. `style` and `numbers`
// say what the entries are a list of, for the claim.
fn Rules.find_clash(self, entries: [Entry], style: Style, numbers: Numbers) -> Clash? {
  proved require @is_listed_in(entries, style, numbers)
  claim if result is none { @tells_phrases_apart(style, numbers) }
  claim if result is some(clash) {
    every at in clash.first + clash.second { at < entries.size }
  }

  sounds = entries.map(entry => sound(entry.words))
  if ambiguity.find_clash(sounds) is some(clash) { return clash }

  proof search_covers_all(self, entries, sounds, style, numbers)
  none
}

fn sound(words: Str) -> Text { ambiguity.sound_of(heard(words)) }

// `check_sounds` would find this too, but would blame a group. These words are only said around a
// name, in the detailed style.
fn Rules.check_start_and_end(self, lines: Map<Target, Size>) {
  (start, end) = (@mark_wording(:start).detailed, @mark_wording(:end).detailed)
  if @groups.is_empty() or heard(start) != heard(end) { return }

  line = max(@line_of(:symbol(:mark(:start)), lines), @line_of(:symbol(:mark(:end)), lines))
  fail Mistake.sounds_alike.with_detail(
    line,
    "in the detailed style, \"{start}\" for start and \"{end}\" for end",
  )
}

// Speech is these phrases and numbers, and no phrase has a number in it. So if the phrases can
// always be told apart, a listener can always work out which symbols were spoken.
fn Rules.check_sounds(self, style: Style, lines: Map<Target, Size>) {
  claim if succeeds { @is_unambiguous(style) }

  entries = @vocabulary(style)
  clash = @find_clash(entries, style, :left_out) else return

  var line: Size = 0
  for at in clash.first + clash.second { line = max(line, @line_of(entries[at].meaning, lines)) }
  (first, second) = (@listed(entries, clash.first), @listed(entries, clash.second))
  fail Mistake.sounds_alike.with_detail(line, "in the {style.name} style, {first} and {second}")
}

// Whether this is no name, or else that of a group that the rules have.
spec fn Rules.has_group_for(self, meaning: Meaning) -> Bool {
  if meaning is :name(at) | :end_of_name(at) { at < @groups.size }
}

// Returns 0 if the words are built in.
fn Rules.line_of(self, meaning: Meaning, lines: Map<Target, Size>) -> Size {
  proved require @has_group_for(meaning)

  match meaning {
    :symbol(subject) | :numbered(subject, _) => lines.get(:symbol(subject)) else 0
    :name(at) | :end_of_name(at) => @groups[at].line
  }
}

// What to call a phrase in a message.
fn Rules.title_of(self, meaning: Meaning) -> Text {
  proved require @has_group_for(meaning)

  match meaning {
    :symbol(subject) | :numbered(subject, _) => subject.title()
    :name(at) | :end_of_name(at) => "the group on line {@groups[at].line}"
  }
}

fn Rules.listed(self, entries: [Entry], positions: [Size]) -> Text {
  proved require every at in positions { at < entries.size and @has_group_for(entries[at].meaning) }

  positions.map(at => "\"{entries[at].words}\" for {@title_of(entries[at].meaning)}").join(" then ")
}

fn Rules.are_letters_clear(self, style: Style) -> Bool {
  claim if result { @tells_letters_apart(style) }

  // A letter that's in no phrase is as distinct as a digit, and needs no search.
  phrases = @vocabulary(style)
  if not phrases.any(entry => mentions_n_or_x(entry.words)) { return true }

  @find_clash(@add_numbers(phrases, style, :amounts), style, :amounts) is none
    and @find_clash(@add_numbers(phrases, style, :all), style, :all) is none
}

fn mentions_n_or_x(words: Str) -> Bool {
  heard(words).any(word => Letter.from_name(word) is not none)
}

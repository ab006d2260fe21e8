// Turns an equation into words.

part proofs/speech

import ./familiar { Match, are_in_order }
import ./flaws { Flaw }
import ./grammar { Equation }
import ./notation { Role, Span, Symbol, Token }
import ./rules { Naming, Rules }
import ./wording { Style, Wording }
import ./writing { is_letter }

// Some words, and the characters of the equation that they came from. A voice can use `role` to
// change its pitch for a count or a charge.
pub data Phrase { words: Text, source: Span, role: Role }

// `words` is all the phrases in one text, with commas where the voice should pause.
pub data Speech { words: Text, phrases: List<Phrase> }

// A token, and its words in both styles, including its number.
pub data Cue { token: Token, wording: Wording }

// The cues from `first` up to `end` are a familiar group.
pub data Name { first: Size, end: Size, naming: Naming }

// All that can be said about one equation, with a cue for each of its tokens.
pub type Script { pub readonly cues: List<Cue>, pub readonly names: List<Name> }
  claim every cue in @cues { cue.token.symbol.role() is not :name }
  claim are_apart(@names, 0, @cues.size)

spec fn are_apart(names: [Name], first: Int, end: Int) -> Bool {
  (every name in names { first <= name.first < name.end <= end })
    and every i in 0..names.size, j in i + 1..names.size { names[i].end <= names[j].first }
}

// Whether a cue has the words that the rules give its symbol, and all of its number.
pub spec fn Cue.follows(self, rules: Rules) -> Bool {
  rules.symbol_wording(@token.symbol) is some(given)
    and rules.wording(:mark(:minus)) is some(minus)
    and is_said(@wording.brief, @token.symbol, given.brief, minus.brief)
    and is_said(@wording.detailed, @token.symbol, given.detailed, minus.detailed)
}

// A quantity's sign and number come before its words. Any other number comes after them.
pub spec fn is_said(said: [u8], symbol: Symbol, words: [u8], minus: [u8]) -> Bool {
  number = symbol.number.bytes
  if symbol.subject is :unit(_) {
    unsigned = number + [' '] + words
    return said == if symbol.has_minus { minus + [' '] + unsigned } else { unsigned }
  }

  said == if words.size > 0 and number.size > 0 { words + [' '] + number } else { words + number }
}

pub fn Script.new(equation: Equation, matches: [Match], rules: Rules) -> Script {
  proved require are_in_order(matches, equation.tokens.size)
  claim if succeeds {
    result.cues.size == equation.tokens.size and result.names.size == matches.size
  }

  claim if succeeds {
    every at, cue in result.cues { cue.token == equation.tokens[at] and cue.follows(rules) }
  }

  claim if succeeds {
    every at, name in result.names {
      name.first == matches[at].first
        and name.end == matches[at].end
        and name.naming == rules.naming(matches[at].wording)
    }
  }

  var cues = List<Cue>()
  for token in equation.tokens { cues.push(cue_for(token, rules)) }

  names = matches.map(found => Name {
    first: found.first,
    end: found.end,
    naming: rules.naming(found.wording),
  })

  Script { cues, names }
}

fn cue_for(token: Token, rules: Rules) -> Cue {
  claim if succeeds { result.token == token and result.follows(rules) }

  symbol = token.symbol
  plain = rules.symbol_wording(symbol) else {
    flaw: Flaw = if symbol.letter() is none { :unknown_element } else { :misheard_letter }
    fail flaw.of(token.source)
  }

  wording = Wording {
    brief: with_number(plain.brief, symbol, rules, :brief),
    detailed: with_number(plain.detailed, symbol, rules, :detailed),
  }

  Cue { token, wording }
}

// Puts a symbol's number, and any minus, in their place among its words.
pub fn with_number(words: Str, symbol: Symbol, rules: Rules, style: Style) -> Text {
  if symbol.subject is not :unit(_) { return joined(words, symbol.number) }
  if not symbol.has_minus { return "{symbol.number} {words}" }
  "{rules.mark_wording(:minus).in_style(style)} {symbol.number} {words}"
}

fn joined(first: Str, second: Str) -> Text {
  if first.is_empty() or second.is_empty() { "{first}{second}" } else { "{first} {second}" }
}

// Whether the phrases, apart from names, are the cues' detailed words and characters, in order.
pub spec fn says_all(phrases: [Phrase], cues: [Cue]) -> Bool {
  without_names(phrases) == in_detail(cues)
}

spec fn without_names(phrases: [Phrase]) -> [Phrase] {
  phrases.filter(phrase => phrase.role is not :name)
}

spec fn in_detail(cues: [Cue]) -> [Phrase] {
  cues.map(cue => Phrase {
    words: cue.wording.detailed,
    source: cue.token.source,
    role: cue.token.symbol.role(),
  })
}

// Whether the phrases for the cues from `first` up to `end` start and end each name that's wholly
// among them, with just its own symbols between, and have no other start or end.
pub spec fn encloses_names(
  phrases: [Phrase],
  names: [Name],
  cues: [Cue],
  first: Int,
  end: Int,
) -> Bool {
  encloses_all(phrases, names.filter(name => name.is_within(first, end)), cues, first, end)
}

spec fn Name.is_within(self, first: Int, end: Int) -> Bool { first <= @first and @end <= end }

// Each name adds two phrases, which says where the next one starts.
spec fn encloses_all(phrases: [Phrase], names: [Name], cues: [Cue], first: Int, end: Int) -> Bool {
  phrases.size == end - first + 2 * names.size and every index, name in names {
    name.is_enclosed_at(phrases, name.first - first + 2 * index, cues)
  }
}

spec fn Name.is_enclosed_at(self, phrases: [Phrase], opening: Int, cues: [Cue]) -> Bool {
  closing = opening + 1 + @end - @first
  @first < @end <= cues.size
    and 0 <= opening
    and closing < phrases.size
    and phrases[opening].role is :name
    and phrases[opening].words == @naming.opening
    and phrases[opening + 1..closing] == in_detail(cues[@first..@end])
    and phrases[closing].role is :name
    and phrases[closing].words == @naming.closing
}

// Whether a phrase is this name, and points at its atoms. A brief one may include their brackets.
pub spec fn Phrase.is_name_of(self, name: Name, cues: [Cue], style: Style) -> Bool {
  match style {
    :brief => @words == name.naming.brief
      and (@covers(cues, name.first, name.end) or @covers(cues, name.first - 1, name.end + 1))
    :detailed => (@words == name.naming.opening or @words == name.naming.closing)
      and @covers(cues, name.first, name.end)
  }
}

spec fn Phrase.covers(self, cues: [Cue], first: Int, end: Int) -> Bool {
  0 <= first < end <= cues.size
    and @source.start == cues[first].token.source.start
    and @source.end == cues[end - 1].token.source.end
}

// Whether every name that's spoken is one of these.
pub spec fn names_only(phrases: [Phrase], names: [Name], cues: [Cue], style: Style) -> Bool {
  every phrase in phrases {
    if phrase.role is :name {
      any name in names { phrase.is_name_of(name, cues, style) }
    }
  }
}

// Whether the phrases account for the cues from `first` up to `end`, each once and in order. A
// phrase is one cue's brief words, or else a name in place of its atoms.
pub spec fn says_briefly(
  phrases: [Phrase],
  names: [Name],
  cues: [Cue],
  first: Int,
  end: Int,
) -> Bool {
  last = phrases.last() else return first == end
  earlier = phrases[..phrases.size - 1]
  any start in first..end {
    last.stands_for(names, cues, start, end) and says_briefly(earlier, names, cues, first, start)
  }
}

// Besides its atoms, a name only takes in round brackets that hold nothing else and have a count.
spec fn Phrase.stands_for(self, names: [Name], cues: [Cue], first: Int, end: Int) -> Bool {
  if not @covers(cues, first, end) { return false }
  if @role is not :name { return end == first + 1 and self == cues[first].in_brief() }

  is_counted = cues[first].token.symbol.subject is :mark(:open_round)
    and cues[end - 1].token.symbol.subject is :mark(:close_round)
    and cues.get(end) is some(next)
    and next.token.symbol.subject is :mark(:count)
  any name in names {
    @words == name.naming.brief
      and ((name.first == first and name.end == end)
        or (is_counted and name.first == first + 1 and name.end == end - 1))
  }
}

spec fn Cue.in_brief(self) -> Phrase {
  Phrase { words: @wording.brief, source: @token.source, role: @token.symbol.role() }
}

// Whether each symbol from `first` up to `end` is spoken, unless it's a round bracket or in a name.
pub spec fn keeps_symbols(
  phrases: [Phrase],
  names: [Name],
  cues: [Cue],
  first: Int,
  end: Int,
) -> Bool {
  every at, cue in cues {
    if first <= at < end and cue.token.symbol.subject is not :mark(:open_round | :close_round) {
      phrases.has(cue.in_brief()) or any name in names { name.first <= at < name.end }
    }
  }
}

// Whether all that an arrow's conditions have besides formulas is spoken, including their start and
// their end.
pub spec fn keeps_conditions(phrases: [Phrase], cues: [Cue], style: Style) -> Bool {
  every cue in cues {
    if cue.token.symbol.role() is :above | :below | :comma | :done | :keyword | :quantity {
      phrases.has(cue.phrase(style))
    }
  }
}

// Whether each n or x that stands for a number has a phrase of its own.
pub spec fn keeps_letters(phrases: [Phrase], cues: [Cue], style: Style) -> Bool {
  every cue in cues {
    symbol = cue.token.symbol
    if symbol.subject is :mark(:count | :coefficient) and is_letter(symbol.number) {
      phrases.has(cue.phrase(style))
    }
  }
}

// The phrases' words in order, with nothing between them but a space, and a comma for a pause.
pub spec fn run_together(phrases: [Phrase], style: Style) -> [u8] {
  last = phrases.last() else return []
  if phrases.size == 1 { return last.words.bytes }

  earlier = run_together(phrases[..phrases.size - 1], style)
  match (style, last.role) {
    (:brief, _) | (_, :count | :over) => earlier + [' '] + last.words.bytes
    else => earlier + [',', ' '] + last.words.bytes
  }
}

// Speaks the tokens from `first` up to `end`.
pub fn Script.speak(self, first: Size, end: Size, style: Style, uses_names: Bool) -> Speech {
  require first <= end <= @cues.size
  claim if style is :detailed { says_all(result.phrases, @cues[first..end]) }
  claim if style is :detailed and uses_names {
    encloses_names(result.phrases, @names, @cues[..end], first, end)
  }

  claim if not uses_names {
    every phrase in result.phrases { phrase.role is not :name }
  }

  claim names_only(result.phrases, @names, @cues, style)
  claim result.words == run_together(result.phrases, style)
  claim if style is :brief {
    says_briefly(result.phrases, @names, @cues[..end], first, end)
  }

  claim if style is :brief { keeps_symbols(result.phrases, @names, @cues, first, end) }

  names = if uses_names { @names_within(first, end) } else { @names[..0] }
  phrases = match style {
    :brief => brief_phrases(@cues[..end], first, names)
    :detailed => detailed_phrases(@cues[..end], first, names)
  }

  prove if style is :brief { says_briefly(phrases, @names, @cues[..end], first, end) } by {
    holds_with_more_names(phrases, names, @names, @cues[..end], first, end)
  }

  prove if style is :brief { keeps_symbols(phrases, @names, @cues[..end], first, end) } by {
    loses_no_symbol(phrases, @names, @cues[..end], first, end)
  }

  Speech { words: sentence(phrases, style), phrases }
}

// The characters that the tokens from `first` up to `end` came from.
pub fn Script.source(self, first: Size, end: Size) -> Span {
  require first < end <= @cues.size

  source_of(@cues[first..end])
}

fn Script.names_within(self, first: Size, end: Size) -> [Name] {
  claim are_apart(result, first, end)
  claim every name in result { @names.has(name) }
  claim result == @names.filter(name => name.is_within(first, end))

  later = @names[@names.partition_point(name => name.first < first)..]
  size = later.partition_point(name => name.end <= end)
  proof are_just_those_within(@names, @names.size - later.size, size, first, end)
  later[..size]
}

fn detailed_phrases(cues: [Cue], first: Size, names: [Name]) -> List<Phrase> {
  proved require first <= cues.size and are_apart(names, first, cues.size)
  proved require every cue in cues { cue.token.symbol.role() is not :name }
  claim says_all(result, cues[first..])
  claim names_only(result, names, cues, :detailed)
  claim encloses_all(result, names, cues, first, cues.size)

  var phrases = List<Phrase>(), at = first
  for index, name in names {
    invariant first <= at <= cues.size and says_all(phrases, cues[first..at])
    invariant encloses_all(phrases, names[..index], cues, first, at)

    atoms = cues[name.first..name.end]
    add_cues(edit phrases, cues[at..name.first], :detailed)
    phrases.push(name_phrase(name.naming.opening, atoms))
    add_cues(edit phrases, atoms, :detailed)
    phrases.push(name_phrase(name.naming.closing, atoms))
    prove in_detail(cues[first..name.end])
      == in_detail(cues[first..at]) + in_detail(cues[at..name.first]) + in_detail(atoms)
    at = name.end
  }

  add_cues(edit phrases, cues[at..], :detailed)
  phrases
}

fn brief_phrases(cues: [Cue], first: Size, names: [Name]) -> List<Phrase> {
  proved require first <= cues.size and are_apart(names, first, cues.size)
  proved require every cue in cues { cue.token.symbol.role() is not :name }
  claim names_only(result, names, cues, :brief)
  claim says_briefly(result, names, cues, first, cues.size)

  var phrases = List<Phrase>(), at = first
  for index, name in names {
    // The phrases account for every cue before `at`.
    invariant says_briefly(phrases, names, cues, first, at)

    // `(OH)2` is just "hydroxide 2". That loses nothing, since no other name has a count after it.
    next = names.get(index + 1)?.first else cues.size
    margin = if is_counted_group(cues[at..name.first], cues[name.end..next]) { 1 } else { 0 }
    proof goes_on_with_cues(phrases, names, cues, first, at, name.first - margin)
    add_cues(edit phrases, cues[at..name.first - margin], :brief)
    phrases.push(name_phrase(name.naming.brief, cues[name.first - margin..name.end + margin]))
    at = name.end + margin
  }

  proof goes_on_with_cues(phrases, names, cues, first, at, cues.size)
  add_cues(edit phrases, cues[at..], :brief)
  phrases
}

// Whether what's between these cues has round brackets of its own, and then a count.
fn is_counted_group(before: [Cue], after: [Cue]) -> Bool {
  [close, count, ..] = after else return false
  before.last() is some(open)
    and open.token.symbol.is_mark(:open_round)
    and close.token.symbol.is_mark(:close_round)
    and count.token.symbol.is_mark(:count)
}

fn add_cues(edit phrases: List<Phrase>, cues: [Cue], style: Style) {
  proved require every cue in cues { cue.token.symbol.role() is not :name }
  claim phrases == old phrases + cues.map(cue => cue.phrase(style))
  claim if style is :brief { phrases == old phrases + cues.map(cue => cue.in_brief()) }
  claim if style is :detailed {
    without_names(phrases) == without_names(old phrases) + in_detail(cues)
  }

  claim every phrase in phrases { phrase.role is not :name or (old phrases).has(phrase) }

  for cue in cues { phrases.push(cue.phrase(style)) }
}

fn Cue.phrase(self, style: Style) -> Phrase {
  Phrase { words: @wording.in_style(style), source: @token.source, role: @token.symbol.role() }
}

fn name_phrase(words: Str, cues: [Cue]) -> Phrase {
  require not cues.is_empty()

  Phrase { words, source: source_of(cues), role: :name }
}

fn source_of(cues: [Cue]) -> Span {
  require not cues.is_empty()

  Span { start: cues[0].token.source.start, end: cues[cues.size - 1].token.source.end }
}

// The detailed style pauses between phrases, but keeps a count with the thing that it counts.
fn sentence(phrases: [Phrase], style: Style) -> Text {
  claim result == run_together(phrases, style)

  var words = ""
  for at, phrase in phrases {
    has_pause = style is :detailed and phrase.role is not :count | :over
    if at > 0 {
      words.add(if has_pause { ", " } else { " " })
    }

    words.add(phrase.words)
  }

  words
}

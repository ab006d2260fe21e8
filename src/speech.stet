// Turns an equation into words.

import ./familiar { Match, are_in_order }
import ./flaws { Flaw }
import ./grammar { Equation }
import ./notation { Role, Span, Token }
import ./rules { Naming, Rules }
import ./wording { Style, Wording }

// Some words, and the characters of the equation that they came from. A voice can use `role` to
// change its pitch for a count or a charge.
pub data Phrase { words: Text, source: Span, role: Role }

// `words` is all the phrases in one text, with commas where the voice should pause.
pub data Speech { words: Text, phrases: List<Phrase> }

// A token, and its words in both styles, including its number.
pub data Cue { token: Token, wording: Wording }

// The cues from `first` up to `end` are a familiar group.
type Name { first: Size, end: Size, naming: Naming }

// All that can be said about one equation, with a cue for each of its tokens.
pub type Script { pub readonly cues: List<Cue>, names: List<Name> }
  claim lie_in_order(@names, 0, @cues.size)

spec fn lie_in_order(names: [Name], first: Int, end: Int) -> Bool {
  (every name in names { first <= name.first < name.end <= end })
    and every i in 0..names.size, j in i + 1..names.size { names[i].end <= names[j].first }
}

pub fn Script.new(equation: Equation, matches: [Match], rules: Rules) -> Script {
  proved require are_in_order(matches, equation.tokens.size)
  claim if succeeds { result.cues.size == equation.tokens.size }

  var cues = List<Cue>()
  for token in equation.tokens { cues.push(cue_for(token, rules)) }

  names = matches.map(found => Name {
    first: found.first,
    end: found.end,
    naming: rules.naming(found.wording),
  })

  Script { cues, names }
}

fn cue_for(token: Token, rules: Rules) -> Cue {
  symbol = token.symbol
  plain = rules.wording(symbol.subject) else fail Flaw.unknown_element.of(token.source)
  wording = Wording {
    brief: joined(plain.brief, symbol.digits),
    detailed: joined(plain.detailed, symbol.digits),
  }

  Cue { token, wording }
}

fn joined(first: Str, second: Str) -> Text {
  if first.is_empty() or second.is_empty() { "{first}{second}" } else { "{first} {second}" }
}

// Speaks the tokens from `first` up to `end`.
pub fn Script.speak(self, first: Size, end: Size, style: Style, uses_names: Bool) -> Speech {
  require first <= end <= @cues.size

  names = if uses_names { @names_within(first, end) } else { @names[..0] }
  phrases = match style {
    :brief => brief_phrases(@cues[..end], first, names)
    :detailed => detailed_phrases(@cues[..end], first, names)
  }

  Speech { words: sentence(phrases, style), phrases }
}

// The characters that the tokens from `first` up to `end` came from.
pub fn Script.source(self, first: Size, end: Size) -> Span {
  require first < end <= @cues.size

  source_of(@cues[first..end])
}

fn Script.names_within(self, first: Size, end: Size) -> [Name] {
  claim lie_in_order(result, first, end)

  later = @names[@names.partition_point(name => name.first < first)..]
  later[..later.partition_point(name => name.end <= end)]
}

fn detailed_phrases(cues: [Cue], first: Size, names: [Name]) -> List<Phrase> {
  proved require first <= cues.size and lie_in_order(names, first, cues.size)

  var phrases = List<Phrase>(), at = first
  for name in names {
    atoms = cues[name.first..name.end]
    add_cues(edit phrases, cues[at..name.first], :detailed)
    phrases.push(name_phrase(name.naming.opening, atoms))
    add_cues(edit phrases, atoms, :detailed)
    phrases.push(name_phrase(name.naming.closing, atoms))
    at = name.end
  }

  add_cues(edit phrases, cues[at..], :detailed)
  phrases
}

fn brief_phrases(cues: [Cue], first: Size, names: [Name]) -> List<Phrase> {
  proved require first <= cues.size and lie_in_order(names, first, cues.size)

  var phrases = List<Phrase>(), at = first
  for index, name in names {
    // `(OH)2` is just "hydroxide 2". That loses nothing, since no other name has a count after it.
    next = names.get(index + 1)?.first else cues.size
    margin = if is_counted_group(cues[at..name.first], cues[name.end..next]) { 1 } else { 0 }
    add_cues(edit phrases, cues[at..name.first - margin], :brief)
    phrases.push(name_phrase(name.naming.brief, cues[name.first - margin..name.end + margin]))
    at = name.end + margin
  }

  add_cues(edit phrases, cues[at..], :brief)
  phrases
}

// Whether what's between these cues has round brackets of its own, and then a count.
fn is_counted_group(before: [Cue], after: [Cue]) -> Bool {
  [close, count, ..] = after else return false
  before.last() is some(open)
    and open.token.symbol.is_mark(:open_round)
    and close.token.symbol.is_mark(:close_round)
    and count.token.symbol.is_mark(:count)
}

fn add_cues(edit phrases: List<Phrase>, cues: [Cue], style: Style) {
  for cue in cues { phrases.push(cue.phrase(style)) }
}

fn Cue.phrase(self, style: Style) -> Phrase {
  Phrase { words: @wording.in_style(style), source: @token.source, role: @token.symbol.role() }
}

fn name_phrase(words: Str, cues: [Cue]) -> Phrase {
  require not cues.is_empty()

  Phrase { words, source: source_of(cues), role: :name }
}

fn source_of(cues: [Cue]) -> Span {
  require not cues.is_empty()

  Span { start: cues[0].token.source.start, end: cues[cues.size - 1].token.source.end }
}

// The detailed style pauses between phrases, but keeps a count with the thing that it counts.
fn sentence(phrases: [Phrase], style: Style) -> Text {
  var words = ""
  for at, phrase in phrases {
    has_pause = style is :detailed and phrase.role is not :count | :over
    if at > 0 {
      words.add(if has_pause { ", " } else { " " })
    }

    words.add(phrase.words)
  }

  words
}

// Turns an equation into words.

import ./flaws { Flaw }
import ./grammar { Equation }
import ./notation { Role, Span, Token }
import ./rules { Rules }
import ./wording { Style, Wording }

// Some words, and the characters of the equation that they came from. A voice can use `role` to
// change its pitch for a count or a charge.
pub data Phrase { words: Text, source: Span, role: Role }

// `words` is all the phrases in one text, with commas where the voice should pause.
pub data Speech { words: Text, phrases: List<Phrase> }

// One token's words in both styles, including its number.
type Cue { wording: Wording, source: Span, role: Role }

// All that can be said about one equation, with a cue for each of its tokens.
pub type Script { cues: List<Cue> }

pub fn Script.new(equation: Equation, rules: Rules) -> Script {
  var cues = List<Cue>()
  for token in equation.tokens { cues.push(cue_for(token, rules)) }
  Script { cues }
}

fn cue_for(token: Token, rules: Rules) -> Cue {
  symbol = token.symbol
  plain = rules.wording(symbol.subject) else fail Flaw.unknown_element.of(token.source)
  wording = Wording {
    brief: joined(plain.brief, symbol.digits),
    detailed: joined(plain.detailed, symbol.digits),
  }

  Cue { wording, source: token.source, role: symbol.role() }
}

fn joined(first: Str, second: Str) -> Text {
  if first.is_empty() or second.is_empty() { "{first}{second}" } else { "{first} {second}" }
}

pub fn Script.speak(self, style: Style) -> Speech {
  phrases = @cues.map(cue => cue.phrase(style))
  Speech { words: sentence(phrases, style), phrases }
}

fn Cue.phrase(self, style: Style) -> Phrase {
  Phrase { words: @wording.in_style(style), source: @source, role: @role }
}

// The detailed style pauses between phrases, but keeps a count with the thing that it counts.
fn sentence(phrases: [Phrase], style: Style) -> Text {
  var words = ""
  for at, phrase in phrases {
    has_pause = style is :detailed and phrase.role is not :count | :over
    if at > 0 {
      words.add(if has_pause { ", " } else { " " })
    }

    words.add(phrase.words)
  }

  words
}

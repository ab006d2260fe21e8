// The ways that tests call the library. Models and expected words stay with their own tests.

import ../chemspeak { Part, Reading, compile, read, whole }
import ../src/flaws { EquationError }
import ../src/rules { Rules }
import ../src/speech { Speech }
import ../src/wording { Style }

const sample_text: [u8] = embed "../examples/tutor.rules"

pub const sample = compile(sample_text)
pub const no_rules = compile("")

pub fn sample_with(more_rules: Str) -> Rules { compile(concat([sample_text, more_rules])) }

pub fn part_speech(reading: Reading, part: Size, style: Style) -> Speech {
  reading.speak(part, style) else panic("no such part")
}

// Fails if the equation is refused.
pub fn whole_speech(text: Str, rules: Rules, style: Style) -> Speech {
  part_speech(read(rules, text), whole, style)
}

// Gives an equation's words, or else its flaw and the bytes that are blamed.
pub fn answer(text: Str, rules: Rules = sample, style: Style = :brief) -> Text {
  said = whole_speech(text, rules, style) catch e {
    return "{e.flaw.name} at {e.source.start} to {e.source.end}"
  }

  said.words
}

// Gives all of an equation's error, including its message, or none if it's accepted.
pub fn refusal(text: Str, rules: Rules = sample) -> EquationError? {
  _ = read(rules, text) catch e { return e }
  none
}

// A part, and how many moves inward it is from where the walk began.
pub data Visit { part: Size, depth: Size, about: Part }

// Lists a part and all that's inside it, as found by moving inward and along.
pub fn walk(reading: Reading, part: Size = whole, depth: Size = 0) -> List<Visit> {
  about = reading.describe(part) else panic("no such part")
  var visits: List<Visit> = [Visit { part, depth, about }], child = reading.step(part, :inward)
  while child is some(id) {
    visits.append(walk(reading, id, depth + 1))
    child = reading.step(id, :next)
  }

  visits
}

// Lists every sequence of 1 to `size` pieces, shortest first.
pub fn sequences(pieces: [Str], size: Size) -> List<List<Text>> {
  var found = List<List<Text>>(), latest: List<List<Text>> = [[]]
  for _ in 0..size {
    latest = latest.flat_map(sequence => pieces.map(piece => sequence + [copy piece]))
    found.extend(latest)
  }

  found
}

// The same, with each sequence joined into one text.
pub fn runs(pieces: [Str], size: Size) -> List<Text> {
  sequences(pieces, size).map(sequence => sequence.join(""))
}

// Several tests would pass with nothing to try, so what's listed is checked too.
expect runs(["a", "b"], 2) == ["a", "b", "aa", "ab", "ba", "bb"]

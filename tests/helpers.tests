// The ways that tests call the library. Models and expected words stay with their own tests.

import ../chemspeak { Reading, compile, read, whole }
import ../src/flaws { EquationError }
import ../src/rules { Rules }
import ../src/speech { Speech }
import ../src/wording { Style }

const sample_text: [u8] = embed "../examples/tutor.rules"

pub const sample = compile(sample_text)
pub const no_rules = compile("")

pub fn sample_with(more_rules: Str) -> Rules { compile(concat([sample_text, more_rules])) }

pub fn part_speech(reading: Reading, part: Size, style: Style) -> Speech {
  reading.speak(part, style) else panic("no such part")
}

// Fails if the equation is refused.
pub fn whole_speech(text: Str, rules: Rules, style: Style) -> Speech {
  part_speech(read(rules, text), whole, style)
}

// Gives an equation's words, or else its flaw and the bytes that are blamed.
pub fn answer(text: Str, rules: Rules = sample, style: Style = :brief) -> Text {
  said = whole_speech(text, rules, style) catch e {
    return "{e.flaw.name} at {e.source.start} to {e.source.end}"
  }

  said.words
}

// Gives all of an equation's error, including its message, or none if it's accepted.
pub fn refusal(text: Str, rules: Rules = sample) -> EquationError? {
  _ = read(rules, text) catch e { return e }
  none
}

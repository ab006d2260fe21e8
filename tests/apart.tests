// Conditions and the sides of their arrow never change how each other are read. These tests compare
// each with what's read of it alone.

import ../chemspeak { Reading, read, whole }
import ../src/flaws { EquationError }
import ../src/notation { Span }
import ../src/rules { Rules }
import ../src/speech { Phrase }
import ../src/wording { Style }
import ./helpers { part_speech, runs, sample, sample_with, walk, whole_speech }

fn moved(span: Span, offset: Size) -> Span {
  Span { start: span.start + offset, end: span.end + offset }
}

// The phrases for a text, as if it began at `offset`.
fn phrases(rules: Rules, text: Str, style: Style, offset: Size = 0) -> List<Phrase> {
  said = whole_speech(text, rules, style)
  said.phrases.map(phrase => Phrase { ..phrase, source: moved(phrase.source, offset) })
}

// The label, characters and words of all that's inside a part.
fn inner_parts(reading: Reading, part: Size, offset: Size) -> List<(Text, Span, Text)> {
  walk(reading, part)[1..].map(visit => {
    words = part_speech(reading, visit.part, :brief).words
    (visit.about.label, moved(visit.about.source, offset), words)
  })
}

// `part` is the number of the condition that the formula is in.
fn expect_as_if_alone(before: Str, formula: Str, after: Str, part: Size) {
  (text, offset) = ("{before}{formula}{after}", before.size)
  alone = read(sample, formula) catch e {
    // `K 2K` is a formula and then a quantity, and all of the quantity is blamed.
    is_quantity = formula[..e.source.start].ends_with(" ") and formula[e.source.start..] == "2K"
    blamed = if is_quantity { Span { ..e.source, end: formula.size } } else { e.source }
    flaw = if e.flaw is :stray_space { :stray_space_on_arrow } else { e.flaw }
    _ = read(sample, text) catch on_arrow {
      expect on_arrow == flaw.of(moved(blamed, offset))
      return
    }

    panic("{text} was accepted")
  }

  if alone.describe(whole)?.kind == :equation {
    expect read(sample, text) fails EquationError { flaw: :bad_condition, .. }
    return
  }

  reading = read(sample, text)
  expect inner_parts(reading, part, 0) == inner_parts(alone, whole, offset)
  for style in Style.all {
    expect reading.speak(part, style)?.phrases == phrases(sample, formula, style, offset)
  }
}

test "a formula on an arrow is read, named, explored and refused as if it stood alone" {
  set_time_limit(120s)
  (before, after, part): (Str, Str, Size) =
    each(("H ->[", "] H", 5), ("H+H ->[", "][OH-] OH-", 7), ("H ->[][NH4^+,", ",-5 K] 2H", 10))

  pieces = ["K", "NH4", "OH", "II", "[OH]", "2", "+", "-", "^-", "(", ")", "·", "(g)", " "]
  for start in ["K", "NH4", "OH", "[OH]", "(", "e-", "+", "₂"] {
    expect_as_if_alone(before, start, after, part)
    for rest in runs(pieces, 3) { expect_as_if_alone(before, start + rest, after, part) }
  }
}

// Each of these keywords and units is spelled like something that's on a side.
const mischievous = sample_with(
  "condition K: kiln\ncondition OH: fumes\ncondition e: current\nunit H: henries\nunit e: charges"
)

const sides: List<Text> = [
  "K", "2 K", "UV", "OH", "OH-", "Zn+2H", "[OH]^-", "(NH4)2SO4(s)", "e", "0.5 e",
]

test "conditions are heard between their own start and end, and each side as it is without them" {
  set_time_limit(120s)
  rules = if each(false, true) { mischievous } else { sample }
  (arrow, style) = (each("->", "-->", "<-", "<=>", "<->", "⇄", "="), each(Style.all))
  setting = each("[_]", "[][_]", "[_][_]", "[ _ ,_ ]")
  for condition in [
    "K", "NH4", "OH-", "[OH]", "e", "UV", "conc. H+", "Ni catalyst", "2 K", "-5°C",
  ] {
    brackets = setting.replace("_", condition)
    for side in sides {
      start = side.size + 1 + arrow.size
      end = start + brackets.size
      said = phrases(rules, "{side} {arrow}{brackets} {side}", style)
      inside = said.filter(phrase => start <= phrase.source.start < end)
      expect inside[0].role is :above | :below and inside[0].source.start == start
      expect inside.last()
        == Phrase { words: "end arrow", source: Span { start: end - 1, end }, role: :done }

      without = phrases(rules, "{side} {arrow}{" ".repeat(brackets.size)} {side}", style)
      cut = without.count(phrase => phrase.source.start < start)
      expect said == without[..cut] + inside + without[cut..]
    }
  }
}

// Each pair can be a formula, a condition, both or neither.
const pairs: List<Text> = ["[K]", "[UV]", "[H+]", "[[OH]2K]", "[heat]", "[2 K]", "[]"]

test "two pairs of brackets that touch an arrow are conditions or refused, whatever follows" {
  set_time_limit(120s)
  arrow = each("->", "→", "<-", "<=>", "<->", "⇄", "=")
  pieces = ["", " ", "K", "[K]", "2", "ₙ", "e", "+", "-", "^2+", "⁻", "(s)", "(aq)", "·"]
  var accepted = 0
  for brackets in pairs.flat_map(first => pairs.map(second => first + second)) {
    before = "H {arrow}{brackets}"
    for after in pieces.flat_map(first => pieces.map(second => first + second)) {
      said = phrases(sample, before + after, :detailed) catch _ { continue }
      inside = said.filter(phrase => phrase.source.end <= before.size)[2..]
      expect inside[0].role is :above | :below and inside.last()?.role == :done
      accepted += 1
    }
  }

  expect accepted > 0
}

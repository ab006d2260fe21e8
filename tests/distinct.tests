// Two different equations never get the same words. These tests try every small one.

import ../chemspeak { compile, read }
import ../src/mistakes { RuleError }
import ../src/rules { Rules }
import ../src/wording { Style }
import ./helpers { no_rules, whole_speech }

// Lists every equation of up to `size` pieces. No two of the pieces mean the same, so no two of
// the equations do.
fn equations(pieces: [Str], size: Size, rules: Rules) -> List<Text> {
  var found = List<Text>(), beginnings: List<Text> = [""]
  for _ in 0..size {
    var longer = List<Text>()
    for beginning in beginnings {
      for piece in pieces {
        text = beginning + piece
        if text.contains("₂₂") { continue }  // That would be one count, and not two pieces.
        _ = read(rules, text) catch e {
          if e.flaw is :unfinished | :unclosed_bracket { longer.push(text) }
          continue
        }

        found.push(text)
        longer.push(text)
      }
    }

    beginnings = longer
  }

  found
}

// Returns two equations that sound the same, going by the words alone.
fn find_twins(texts: [Text], rules: Rules, style: Style) -> (Text, Text)? {
  var heard = Map<Text, Text>()
  for text in texts {
    speech = whole_speech(text, rules, style)
    sound = speech.words.replace(",", "").lower_ascii()
    if heard.get(sound) is some(other) { return (other, text) }
    heard[sound] = text
  }

  none
}

test "no two small equations sound the same" {
  set_time_limit(120s)
  rules = compile("ion OH^2-: hydroxide\nion H2O^2+: cation\ngroup HO: radical\ngroup (H)2: pair")
  texts = equations(["H", "O", "₂", "(", ")", "^2-", "^2+", " + ", " + 2"], 6, rules)
  expect texts.size == 4956  // That's how many the grammar has.
  expect find_twins(texts, rules, each(Style.all)) is none
}

test "nor do any with dots, fractions, states, electrons, arrows or other brackets" {
  set_time_limit(120s)
  rules = compile("ion OH^2-: hydroxide\ngroup O2: dioxygen\ngroup [H]: boxed\ngroup O: radical")
  (pieces, size, count): (List<Str>, Size, Size) = each(
    (["O", "₂", "^2-", " 2", " 2.2", "/2", "e", "·", "(g)", " + ", " -> "], 6, 3895),
    (["H", "OH", "₂", "^2-", "(", ")", "[", "]", "\{", "}"], 5, 700),
    (
      [
        "O", "e", "^+", "^-", "·", "(s)", "(l)", "(g)", "(aq)", " + ", " → ", " ← ", " ⇌ ", " ⇄ ",
        " ↔ ", " = ",
      ],
      4,
      485,
    ),
  )

  texts = equations(pieces, size, rules)
  expect texts.size == count  // That was worked out from the grammar, without the library.
  for style in Style.all { expect find_twins(texts, rules, style) is none }
}

// One of each kind of thing that a rule can give words to, and every mark.
const all_headings: List<Text> = [
  "element H",
  "element R",
  "group HO",
  "ion OH^-",
  "bracket (",
  "bracket )",
  "bracket [",
  "bracket ]",
  "bracket \{",
  "bracket }",
  "state (s)",
  "state (l)",
  "state (g)",
  "state (aq)",
  "arrow ->",
  "arrow <-",
  "arrow <=>",
  "arrow ⇄",
  "arrow <->",
  "arrow =",
  "condition Δ",
  "condition yeast",
  "unit K",
  "unit h",
  "word count",
  "word coefficient",
  "word over",
  "word positive",
  "word negative",
  "word plus",
  "word dot",
  "word electron",
  "word above",
  "word below",
  "word comma",
  "word done",
  "word minus",
]

test "no two things can have the same words, in either style" {
  set_time_limit(120s)
  at = each(1..all_headings.size)
  for other in all_headings[..at] {
    file = "{other}: red | green\n{all_headings[at]}:"
    expect compile("{file} red | pink") fails RuleError { mistake: :sounds_alike, line: 2, .. }

    // A group's detailed words always come after the word for its start or its end.
    is_group = [other, all_headings[at]].map(heading => heading is "group HO" | "ion OH^-")
    for word in ["start", "end"] {
      words = is_group.map(has_word => if has_word { "green" } else { "{word} green" })
      expect compile(
        "{other}: red | {words[0]}\n{all_headings[at]}: blue | {words[1]}"
      ) fails RuleError { mistake: :sounds_alike, line: 2, .. }
    }

    expect compile("{file} blue | pink") succeeds
  }
}

// The phrases are like "a", "a b", "b c" and "c". Every other one says all the words, and so do
// the rest, so the shortest clash takes every rule.
test "rules are refused however many phrases it takes to mishear them" {
  (size, wording) = (each(1, 2, 3, 4, 5, 8, 40, 200), each("_ | other", "other | _"))
  words = List.filled_by(size, at => "z{"o".repeat(at)}m")
  lines = List.filled_by(size + 1, at => {
    phrase = words[max(at - 1, 0)..min(at + 1, size)].join(" ")
    symbol = "Q{"q".repeat(at)}"
    "element {symbol}: {wording.replace("other", symbol).replace("_", phrase)}\n"
  })

  expect compile(lines[..size].join("")) succeeds
  expect compile(lines.join("")) fails RuleError { mistake: :sounds_alike, .. }
}

// The claim takes it on trust that a phrase is split into the words that are heard.
test "a phrase of any length can't sound like two others, whatever its case and punctuation" {
  middle = "red ".repeat(each(0, 3, 8, 40, 1000))
  long = "pink {middle}gray".upper_ascii().replace(" ", each(" ", "-", ", "))
  expect compile("element H: pink {middle}\nelement O: gray\nelement R: {long}") fails RuleError {
    mistake: :sounds_alike,
    line: 3,
    ..,
  }
}

// With so few words, a careless tutor's rules often overlap.
type Word = red | green | blue | gold
type Words = List<Word> where 1 <= it.size <= 3
type Choice = Words?

const headings: List<Text> = [
  "element H", "element O", "group OH", "bracket (", "bracket )", "word count", "word negative",
  "word start",
]

const small_equations = equations(["H", "O", "₂", "(", ")", "^2-"], 5, no_rules)

test "no rules that compile make two equations sound the same" (choices: [Choice; 8]) {
  set_time_limit(120s)
  var file = ""
  for at, choice in choices {
    if choice is some(words) {
      file.add("{headings[at]}: {words.map(word => word.name).join(" ")}\n")
    }
  }

  rules = compile(file) catch e {
    expect e.mistake == :sounds_alike
    return
  }

  for style in Style.all { expect find_twins(small_equations, rules, style) is none }
}

const joint_headings: List<Text> = [
  "element O", "word electron", "word coefficient", "word over", "word dot", "word plus",
  "word positive", "state (g)", "arrow ->",
]

const small_reactions =
  equations(["O", "₂", "^2+", " 2", "/2", "e", "·", "(g)", " + ", " -> "], 4, no_rules)

// A rule that's refused is left out, so that every run ends with rules to try.
fn accepted_rules(subjects: [Text], choices: [(Words, Words)]) -> Rules {
  var file = ""
  for at, (brief, detailed) in choices {
    wording = [brief, detailed].map(words => words.map(word => word.name).join(" ")).join(" | ")
    longer = "{file}{subjects[at]}: {wording}\n"
    _ = compile(longer) catch e {
      expect e.mistake == :sounds_alike
      continue
    }

    file = longer
  }

  compile(file)
}

test "nor do any for dots, fractions, states, electrons and arrows" (choices: [(Words, Words); 9]) {
  set_time_limit(120s)
  rules = accepted_rules(joint_headings, choices)
  for style in Style.all { expect find_twins(small_reactions, rules, style) is none }
}

// Every way to put one or two of these on an arrow, before a product with or without a coefficient.
fn with_conditions() -> List<Text> {
  conditions = ["K", "K2", "K-", "K·2K", "e", "UV", "UV K", "K UV", "2 K", "-2 K", "2.2 bar"]
  var arrows: List<Text> = ["->"]
  for first in conditions {
    for form in ["->[_]", "->[][_]"] {
      arrows.push(form.replace("_", first))
      for second in conditions { arrows.push(form.replace("_", "{first}, {second}")) }
    }

    for second in conditions { arrows.push("->[{first}][{second}]") }
  }

  arrows.flat_map(arrow => ["K {arrow} K", "K {arrow} 2K", "K {arrow} KK"])
}

const condition_headings: List<Text> = [
  "word above", "word below", "word comma", "word done", "word minus", "unit K", "condition UV",
  "word negative", "element K", "arrow ->",
]

test "nor do any for conditions" (choices: [(Words, Words); 10]) {
  set_time_limit(120s)
  rules = accepted_rules(condition_headings, choices)
  for style in Style.all { expect find_twins(with_conditions(), rules, style) is none }
}

type LetterWord = n | x | count | red
type LetterWords = List<LetterWord> where 1 <= it.size <= 2

const letter_headings: List<Text> = [
  "element H", "element O", "group OH", "word plus", "word count", "word coefficient",
]

const letter_equations = equations(["H", "O", "₂", "ₙ", "ₓ", " 2", " n", " x", " + "], 4, no_rules)

fn is_read(rules: Rules, text: Str) -> Bool {
  _ = read(rules, text) catch e {
    expect e.flaw == :misheard_letter
    expect text[e.source.start..e.source.end] is "n" | "x" | "ₙ" | "ₓ"
    return false
  }

  true
}

fn compiles(file: Str) -> Bool {
  _ = compile(file) catch _ { return false }
  true
}

test "nor do any that have n or x among their words" (choices: [(LetterWords, LetterWords)?; 6]) {
  set_time_limit(120s)
  var file = ""
  for at, choice in choices {
    (brief, detailed) = choice else continue
    wording = [brief, detailed].map(words => words.map(word => word.name).join(" ")).join(" | ")
    longer = "{file}{letter_headings[at]}: {wording.upper_ascii()}\n"

    // The rules compile, or not, just as they would with any other letters.
    expect compiles(longer) == compiles(longer.replace(" N", " Q").replace(" X", " Z"))
    if compiles(longer) { file = longer }
  }

  rules = compile(file)
  texts = letter_equations.filter(text => is_read(rules, text))
  for style in Style.all { expect find_twins(texts, rules, style) is none }
}

test "a letter is read, and can't be misheard, whatever else is called by it" {
  set_time_limit(120s)
  rules = compile("{each(all_headings)}: {each("N", "x", "𝐍,")}")
  for style in Style.all { expect find_twins(letter_equations, rules, style) is none }
}

// Equations with every kind of number, and with a letter or digits on each side of it.
const numbered_formulas: List<Text> = [
  "O", "O₂", "Oₙ", "OₙH", "OₙH₂", "O₂Hₙ", "OₓH₂", "O^2+", "O^2-",
]

const numbered_equations: List<Text> = numbered_formulas
  + numbered_formulas.map(formula => "H ->[{formula}] H")
  + ["2H", "2/2H", "2/2O", "2H + nH + 2O", "2H·xH·2O"]
  + ["H ->[2 K] H", "H ->[-2 K] H", "H ->[][2 K] H"]

// Every stretch of an equation's words that has a letter in it, and no digits.
fn stretches(rules: Rules, style: Style) -> Set<Text> {
  var found = Set<Text>()
  for text in numbered_equations {
    speech = whole_speech(text, rules, style)
    words = speech.words.replace(",", "").words().map(word => copy word)
    for first in 0..words.size {
      for end in first + 1..=words.size {
        stretch = words[first..end]
        if (stretch.has("n") or stretch.has("x")) and not stretch.has("2") {
          found.add(stretch.join(" "))
        }
      }
    }
  }

  found
}

test "no number makes two equations sound the same, if a rule borrows the words around a letter" {
  set_time_limit(120s)
  heading =
    each("word positive", "word negative", "word over", "word minus", "unit K", "word below")
  (file, style): (Str, Style) = each(
    ("", :brief),
    ("", :detailed),
    ("word count: sub", :brief),
    ("word coefficient: times", :brief),
    ("word count: sub\nword coefficient: times", :brief),
  )

  for stretch in stretches(compile(file), style) {
    wording = if style is :brief { "{stretch} | red" } else { "red | {stretch}" }
    rules = compile("{file}\n{heading}: {wording}")
    texts = numbered_equations.filter(text => is_read(rules, text))
    expect find_twins(texts, rules, style) is none
  }
}

// What an English voice says for a count or a coefficient, or says just like one.
const heard_as_numbers = """
  zero one two three four five six seven eight nine ten eleven twelve thirteen fourteen fifteen
  sixteen seventeen eighteen nineteen twenty thirty forty fifty sixty seventy eighty ninety
  hundred thousand million billion trillion II III IV VI VII VIII IX won to too for fore ate
  """

// Unicode has a second alphabet of bold capitals, which voices read as the plain ones.
fn in_bold(word: Str) -> Text {
  Text.from_chars(
    word.upper_ascii().bytes
      .map(letter => Char.of(0x1d400 + u32(letter - 'A')) else panic("no letter"))
  )
}

test "nothing can be given words that sound like a number, in either style" {
  set_time_limit(120s)
  heading = each(all_headings)
  for word in heard_as_numbers.words() {
    for number in [copy word, word.upper_ascii(), "{word},", in_bold(word)] {
      for wording in ["{number} | red", "red | {number}"] {
        expect compile("{heading}: {wording}") fails RuleError { mistake: :number_in_words, .. }
      }
    }
  }
}

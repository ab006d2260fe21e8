// Two different equations never get the same words. These tests try every small one.

import ../chemspeak { compile, read, whole }
import ../src/rules { Rules }
import ../src/wording { Style }

// Lists every equation of up to `size` pieces. No two of the pieces mean the same, so no two of
// the equations do.
fn equations(pieces: [Str], size: Size, rules: Rules) -> List<Text> {
  var found = List<Text>(), beginnings: List<Text> = [""]
  for _ in 0..size {
    var longer = List<Text>()
    for beginning in beginnings {
      for piece in pieces {
        text = beginning + piece
        if text.contains("₂₂") { continue }  // That would be one count, and not two pieces.
        _ = read(rules, text) catch e {
          if e.flaw is :unfinished | :unclosed_bracket { longer.push(text) }
          continue
        }

        found.push(text)
        longer.push(text)
      }
    }

    beginnings = longer
  }

  found
}

// Returns two equations that sound the same, going by the words alone.
fn find_twins(texts: [Text], rules: Rules, style: Style) -> (Text, Text)? {
  var heard = Map<Text, Text>()
  for text in texts {
    speech = read(rules, text).speak(whole, style) else panic("no whole")
    sound = speech.words.replace(",", "").lower_ascii()
    if heard.get(sound) is some(other) { return (other, text) }
    heard[sound] = text
  }

  none
}

test "no two small equations sound the same" {
  set_time_limit(120s)
  rules = compile("ion OH^2-: hydroxide\nion H2O^2+: cation\ngroup HO: radical\ngroup (H)2: pair")
  texts = equations(["H", "O", "₂", "(", ")", "^2-", "^2+", " + ", " + 2"], 6, rules)
  expect texts.size == 4956  // That's how many the grammar has.
  expect find_twins(texts, rules, each(Style.all)) is none
}

// With so few words, a careless tutor's rules often overlap.
type Word = red | green | blue | gold
type Words = List<Word> where 1 <= it.size <= 3
type Choice = Words?

const headings: List<Text> = [
  "element H", "element O", "group OH", "bracket (", "bracket )", "word count", "word negative",
  "word start",
]

const small_equations = equations(["H", "O", "₂", "(", ")", "^2-"], 5, compile(""))

test "no rules that compile make two equations sound the same" (choices: [Choice; 8]) {
  set_time_limit(120s)
  var file = ""
  for at, choice in choices {
    if choice is some(words) {
      file.add("{headings[at]}: {words.map(word => word.name).join(" ")}\n")
    }
  }

  rules = compile(file) catch e {
    expect e.mistake == :sounds_alike
    return
  }

  for style in Style.all { expect find_twins(small_equations, rules, style) is none }
}

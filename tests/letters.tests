// What's heard of an n or an x that stands for a number.

import ../chemspeak { compile, read, whole }
import ../src/flaws { EquationError, Flaw }
import ../src/mistakes { RuleError }
import ../src/notation { Span }
import ../src/wording { Style }
import ./helpers { Visit, answer, part_speech, refusal, runs, sample, walk, whole_speech }

// Unlike the sample, these have no "N", so they leave a letter without a label.
const two_names = compile("group H2O: water\nion OH^-: hydroxide")

// Gives the role and the bytes of each detailed phrase that has these words.
fn places(text: Str, words: Str) -> List<Text> {
  said = whole_speech(text, two_names, :detailed)
  said.phrases
    .filter(phrase => phrase.words == words)
    .map(phrase => "{phrase.role.name} {phrase.source.start} to {phrase.source.end}")
}

test "a letter after a closing bracket is its count" {
  polythene = each("(C2H4)n", "(C₂H₄)ₙ")
  expect answer(polythene, two_names) == "open carbon 2 hydrogen 4 close n"
  expect answer(polythene, two_names, :detailed)
    == "open round bracket, carbon count 2, hydrogen count 4, close round bracket count n"
  expect places("(C2H4)n", "count n") == ["count 6 to 7"]
  expect places("(C₂H₄)ₙ", "count n") == ["count 10 to 13"]
  expect answer("\{[S]xO}n", two_names)
    == "open curly open square sulfur close square x oxygen close curly n"
}

test "only a lowered letter is an element's count" {
  expect answer("NOₓ", two_names) == "nitrogen oxygen x"
  expect answer("SnO2", two_names) == "tin oxygen 2"
  expect answer("NOx", two_names) == "unknown_element at 1 to 3"
}

test "names are as they would be with a number for the count" {
  expect answer("Fe(OH)x", two_names) == "iron hydroxide x"
  expect answer("H2Oₓ", two_names) == "hydrogen 2 oxygen x"
}

test "a letter is all of its count, and only n and x will do" {
  expect answer("(CH2)2n", two_names) == "letter_beside_digit at 6 to 7"
  expect answer("(CH2)n2", two_names) == "letter_beside_digit at 5 to 6"
  expect answer("C2H4n", two_names) == "letter_beside_digit at 4 to 5"
  expect answer("(CH22)y", two_names) == "unknown_character at 6 to 7"
  expect answer(each("(CH2)nx", "(CH2)y"), two_names) == "unknown_character at 5 to 6"
  expect answer("CₙH₂ₙ", two_names) == "out_of_place at 8 to 11"
  expect answer(each("Cₙ₂", "Cₙₓ", "(C)n₂", "(C)nₓ", "(C)2ₓ"), two_names)
    == "out_of_place at 4 to 7"
  expect answer("Cₘ", two_names) == "unknown_character at 1 to 4"
}

test "a letter is never a charge's number, nor a count where it could be one" {
  expect answer("Fe^n+", two_names) == "bad_charge at 2 to 3"
  expect answer("Feⁿ⁺", two_names) == "unknown_character at 2 to 5"
  expect answer(each("[Fe]n+", "[Fe]x-", "[Fe]n+(aq)"), two_names) == "count_or_charge at 4 to 6"
  expect answer("[Fe]n⁺", two_names) == "count_or_charge at 4 to 8"
  expect answer("(CH2)n+O2", two_names) == "charge_or_sum at 6 to 7"
  expect answer(each("Sₓ²⁻", "Sₓ^2-"), two_names) == "sulfur x charge minus 2"
  expect answer(each("(S)n^+", "(S)ₙ+"), two_names) == "open sulfur close n charge plus 1"
}

test "a rule's formula can't have a letter for a number" {
  heading = each("group (C2H4)n", "group NOₓ", "ion Sₓ^2-", "ion [(S)nO]^-")
  expect compile("{heading}: polythene") fails RuleError { mistake: :bad_formula, line: 1, .. }
  expect compile("group SnO2: cassiterite") succeeds
}

test "a letter before a formula or an electron is its coefficient" {
  expect answer("nC2H4 ->[200 atm] [C2H4]n", two_names)
    == "n carbon 2 hydrogen 4 gives using 200 atmospheres end arrow "
      + "open square carbon 2 hydrogen 4 close square n"
  expect answer("(C6H10O5)n + n H2O -> nC6H12O6", two_names)
    == "open carbon 6 hydrogen 10 oxygen 5 close n plus n water "
      + "gives n carbon 6 hydrogen 12 oxygen 6"
  expect answer("Zn+xHCl", two_names) == "zinc plus x hydrogen chlorine"
  expect answer("Fe ->[UV] ne-", two_names)
    == "iron gives using ultraviolet end arrow n electron charge minus 1"
}

test "a coefficient that's a letter is a part" {
  reading = read(two_names, "nC2H4")
  expect reading.describe(whole)?.label == "formula, with 3 parts"
  expect reading.describe(1)?.label == "coefficient, 1 of 3"
  expect reading.describe(1)?.source == Span { start: 0, end: 1 }
  expect reading.speak(1, :detailed)?.words == "coefficient n"
}

test "a letter after a hydrate's dot is a coefficient" {
  expect answer("Fe2O3·xH2O", two_names) == "iron 2 oxygen 3 dot x water"
  expect answer("Fe2O3·xH2O", two_names, :detailed)
    == "iron count 2, oxygen count 3, combined with, coefficient x, "
      + "start water, hydrogen count 2, oxygen, end water"
  expect places("Fe2O3·xH2O", "coefficient x") == ["coefficient 7 to 8"]
}

test "a letter is all of its coefficient, and needs a formula" {
  expect answer("2nH2O", two_names) == "out_of_place at 1 to 2"
  expect answer("n2H2O", two_names) == "letter_beside_digit at 0 to 1"
  expect answer(each("nxH2O", "yH2O", "neon"), two_names) == "unknown_character at 0 to 1"
  expect answer(each("n x H2O", "n 2H2O", "2 n H2O"), two_names) == "out_of_place at 2 to 3"
  expect answer("n/2 O2", two_names) == "out_of_place at 1 to 3"
  expect answer("n /2 O2", two_names) == "out_of_place at 2 to 4"
  expect answer(each("1/n O2", "1.n O2", "n.5 O2"), two_names) == "unknown_character at 1 to 2"
  expect answer(each("1/2n O2", "0.5x O2"), two_names) == "out_of_place at 3 to 4"
  expect answer("(CH2) n", two_names) == "out_of_place at 6 to 7"
  expect answer("n", two_names) == "unfinished at 0 to 1"
}

test "the brief style says what an n is for, if nitrogen would sound the same" {
  expect answer("NO2 -> (C2H4)N") == "N O 2 makes open C 2 H 4 close N"
  expect answer("nO2 -> (C2H4)n") == "coefficient n O 2 makes open C 2 H 4 close count n"
  expect answer("2NOₓ·xH2O") == "2 N O x dot x water"
}

test "a letter that touches a digit is told to be all of its number" {
  expect refusal("C2H4n") == Flaw.letter_beside_digit.at(4, 5)
  expect refusal("(CH2)2n") == Flaw.letter_beside_digit.at(6, 7)
  expect refusal("n2H2O") == Flaw.letter_beside_digit.at(0, 1)
  expect refusal("C2H4n") is some(digit) and digit.message.contains("whole count or coefficient")

  expect refusal("(CH2)y") == Flaw.unknown_character.at(5, 6)
  expect refusal("(CH2)y") is some(other) and other.message.contains("isn't part of a formula")
}

test "a letter that can be read isn't told otherwise for having a digit beside it" {
  setting = each("(K)_", "[K]_O", "(K)_^+", "_K", "_ K", "_e-", "K + _K", "K·_K", "K ->[(K)_] K")
  letter = each("n", "x")
  expect read(sample, setting.replace("_", letter)) succeeds
  for number in ["2_", "_2", "2_2", "10_", "₂_", "_₂", "₂_₂"] {
    text = setting.replace("_", number.replace("_", letter))
    expect read(sample, text) fails EquationError { flaw, .. } and flaw != :unknown_character
  }
}

test "a word or any other letter beside a digit still isn't part of a formula" {
  text = each("C2H4y", "y2H", "C2H4nx", "C2H4neon", "xn2H", "[Co(en2)]", "Hₙn")
  expect read(sample, text) fails EquationError { flaw: :unknown_character, .. }
}

test "Cn is refused in a formula that has an unknown number" {
  expect refusal(each("Cn(H2O)n", "Cn(H2O)x", "Cn·nH2O")) == Flaw.copernicium_or_carbon.at(0, 2)
  expect refusal("nCO2 + nH2O -> Cn(H2O)n + nO2") == Flaw.copernicium_or_carbon.at(15, 17)
  expect refusal("H2 ->[Cn(H2O)n] H2") == Flaw.copernicium_or_carbon.at(6, 8)
  expect refusal("Cn(H2O)n") is some(error) and error.message.contains("Cₙ")
}

test "copernicium is read in any other formula, and so are other symbols that end in n" {
  expect answer("Cₙ(H2O)n") == "C count n water count n"
  expect answer("Zn(OH)n") == "zinc hydroxide count n"
  expect answer("CnF4") == "copernicium fluorine 4"
  expect answer("nCn") == "coefficient n copernicium"
}

// Every formula of up to `size` of these pieces. Only the last three have an unknown number.
fn formulas_with_n(size: Size) -> List<Text> {
  pieces = ["Cn", "Zn", "(Cn)2", "·2Cn", "Kₙ", "[K]x", "·nK"]
  runs(pieces, size).filter(run => not run.starts_with("·"))
}

// Where a formula's first Cn is, if that could be n carbons.
fn find_doubtful(formula: Str) -> Int? {
  has_unknown_number = ["Kₙ", "[K]x", "·nK"].any(piece => formula.contains(piece))
  if has_unknown_number { formula.find_bytes("Cn") } else { none }
}

test "copernicium and an unknown number are refused together only if they're in one formula" {
  set_time_limit(120s)
  (before, between, after): (Str, Str, Str) = each(
    ("n", " + x", ""),
    ("", "^+(aq) -> ", "^-"),
    ("", " ->[", "] nK"),
    ("Cn ->[", ", ", "] Kₙ"),
    ("Kₙ ->[", "][", "] Cn"),
    ("K ->[][UV ", "] n", "(s)"),
  )

  for first in formulas_with_n(3) {
    for second in formulas_with_n(2) {
      start = before + first + between
      blamed = find_doubtful(first).map(at => before.size + at)
        else find_doubtful(second).map(at => start.size + at)
      expect refusal(start + second + after)
        == blamed.map(at => Flaw.copernicium_or_carbon.at(at, at + 2))
    }
  }
}

test "a rule isn't told to write Cₙ, which it can't have either" {
  expect compile("group Cn(H2O)n: carbohydrate") fails RuleError {
    message: "this isn't the formula of an ion or a group: a rule can't have n or x for a number",
    ..,
  }
}

fn heard_under(file: Str, text: Str) -> Text { answer(text, compile(file)) }

test heard_under {
  "element X: X", "nX·xOₓ"                                       => "n X dot coefficient x oxygen count x"
  "element N: N\nword count: | sub", "Nₙ"                        => "N sub n"
  "element N: N\nword count: sub | below", "nNₙ"                 => "coefficient n N sub n"
  "element N: nitrogen | N", "nNₙ"                               => "n nitrogen n"
  "group C4H10: n-butane", "nC4H10"                              => "n n-butane"
  "group C4H10: n-butane\ngroup CH(CH3)3: butane", "nCH(CH3)3"   => "coefficient n butane"
  "element Q: n x", "nOₓ"                                        => "n oxygen count x"
  "element Q: q | count n", "xQₙ"                                => "misheard_letter at 2 to 5"
  "word coefficient: times\nword over: n oxygen dot times", "Oₙ" => "oxygen count n"
  "element Q: q | count n", "xQ2"                                => "x q 2"
  "element X: X\nelement Q: coefficient | q", "xO"               => "misheard_letter at 0 to 1"
}

test "a letter is refused if a charge and its number would sound like it" {
  rules = compile("word count: sub\nword coefficient: times\nword positive: sub n hydrogen sub")
  expect answer("O^2+", rules) == "oxygen sub n hydrogen sub 2"
  expect answer("OₓH2", rules) == "oxygen sub x hydrogen sub 2"
  expect answer("OₙH2", rules) == "misheard_letter at 1 to 4"
}

test "so it is in the detailed style, and with a fraction or a quantity" {
  (letter, lowered) = each(("n", "ₙ"), ("x", "ₓ"))
  charge = "word positive: charge plus | count {letter} hydrogen count"
  expect heard_under(charge, "O{lowered}H2") == "misheard_letter at 1 to 4"
  expect heard_under(charge, "O^2+") == "oxygen charge plus 2"

  fraction = "word over: over | hydrogen plus coefficient {letter} hydrogen plus coefficient"
  expect heard_under(fraction, "1H + {letter}H + 2O") == "misheard_letter at 5 to 6"
  expect heard_under(fraction, "1/2 O") == "1 over 2 oxygen"

  quantity = "word below: under | over the arrow oxygen count {letter} oxygen count\n"
    + "unit K: kelvin | hydrogen count {letter}"
  expect heard_under(quantity, "H ->[O{lowered}O2H{lowered}] H") == "misheard_letter at 6 to 9"
  expect heard_under(quantity, "H ->[][2 K] H")
    == "hydrogen gives under 2 kelvin end arrow hydrogen"
}

test "a letter is refused if it sounds like a charge's words without their number" {
  expect heard_under("word positive: charge plus | count n", "Oₙ") == "misheard_letter at 1 to 4"
}

// Lists each part, and its phrases in both styles. Returns none if the text is refused.
fn all_that_is_said(text: Str) -> List<(Text, Span)>? {
  reading = read(sample, text) catch _ { return none }
  var found = List<(Text, Span)>()
  for visit in walk(reading) {
    Visit { part, about, .. } = visit
    found.push((about.label, about.source))
    for style in Style.all {
      said = part_speech(reading, part, style)
      found.push((said.words, about.source))
      for phrase in said.phrases {
        found.push(("{phrase.role.name}: {phrase.words}", phrase.source))
      }
    }
  }

  found
}

// Whether an x is part of an element's symbol, of a longer number or of a fraction.
fn breaks_a_limit(text: Str) -> Bool {
  ["Kx", "Hx", "2x", "x2", "xx", "ₓₓ"].any(pair => text.contains(pair))
    or text.replace(" ", "").contains("x/")
}

test "within its limits, a letter is read, named, explored and refused just as a digit is" {
  set_time_limit(120s)
  setting = each("_", "_OH", "K_", "K(OH)_", "[_OH]", "H ->[K] _H", "H ->[K_H] H", "H ->[OH]_")
  pieces = ["x", "ₓ", "K", "(OH)", "[NH4]", "e", "2", "/2", "+", "-", "^-", "·", "(g)", " "]
  var accepted = 0
  for run in runs(pieces, 4).filter(run => run.contains("x") or run.contains("ₓ")) {
    text = setting.replace("_", run)
    with_digits = all_that_is_said(text.replace("x", "9").replace("ₓ", "₉"))
    if with_digits is some(parts) and not breaks_a_limit(text) {
      expect all_that_is_said(text)
        == parts.map(((words, source)) => (words.replace("9", "x"), source))
      accepted += 1
    } else {
      expect read(sample, text) fails EquationError { .. }
    }
  }

  expect accepted > 0
}

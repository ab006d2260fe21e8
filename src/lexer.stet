// Splits an equation into tokens. This is where a count is told from a charge.
//
// It works on bytes, so that text which isn't UTF-8 is refused like any other unknown character.

part conditions

import ./flaws { Flaw }
import ./glossary { Glossary }
import ./notation {
  Letter, Mark, Role, Span, Subject, Symbol, Token, lie_in_order, main_spelling, spellings,
}
import ./writing {
  Height, are_digits, at_height, begins_number, enclose_conditions, end_on_arrow, glyph,
  is_digit_at, is_blank, is_decimal, is_lone_charge, is_lone_sign, is_number, is_plain_count,
  is_sign, is_signed, is_spelled, keep_counts_from_pluses, leads_on, leave_no_doubt,
  may_stand_after, read_numbers_as_quantities, skip_only_blanks, spells, spells_letter,
  suit_their_places, suits_its_place,
}

const capitals = ascii_set_where(c => c is 'A'..='Z')
const lowercase = ascii_set_where(c => c is 'a'..='z')

// Text that's pasted from a textbook often has no-break and thin spaces.
const blanks: List<Text> = [" ", "\t", "\r", "\n", "\u{a0}", "\u{2009}", "\u{202f}"]

// The ways to write numbers and signs at one height on the line. A digit's position is its value.
type Glyphs {
  height: Height,
  digits: List<Text>,
  letters: List<(Text, Letter)> = [],
  plus: List<Text> = [],
  minus: List<Text> = [],
}
  claim @digits.size == 10
    and every value in 0..10 { @digits[value] == glyph(u8('0' + value), @height) }
  claim every entry in @letters { spells_letter(entry.0, entry.1.name, @height) }
  claim every sign in @plus { is_sign(sign, :positive, @height) }
  claim every sign in @minus { is_sign(sign, :negative, @height) }

const plain = Glyphs {
  height: :plain,
  digits: ["0", "1", "2", "3", "4", "5", "6", "7", "8", "9"],
  letters: [("n", :n), ("x", :x)],
  plus: ["+"],
  minus: ["-", "−", "–"],
}

const raised = Glyphs {
  height: :raised,
  digits: ["⁰", "¹", "²", "³", "⁴", "⁵", "⁶", "⁷", "⁸", "⁹"],
  plus: ["⁺"],
  minus: ["⁻"],
}

const lowered = Glyphs {
  height: :lowered,
  digits: ["₀", "₁", "₂", "₃", "₄", "₅", "₆", "₇", "₈", "₉"],
  letters: [("ₙ", :n), ("ₓ", :x)],
}

pub fn tokenize(text: [u8], glossary: Glossary = Glossary {}) -> List<Token> {
  claim if succeeds { lie_in_order(result, text.size) }
  claim if succeeds { skip_only_blanks(result, text, text.size) }
  claim if succeeds {
    every token in result { is_spelled(token, text) }
  }

  claim if succeeds {
    suit_their_places(result, text) and leave_no_doubt(result, text)
  }

  claim if succeeds { keep_counts_from_pluses(result, text) }
  claim if succeeds { read_numbers_as_quantities(result, text) }
  claim if succeeds { enclose_conditions(result) }

  var tokens = List<Token>(), at = skip_blanks(text, 0)

  // The arrow's brackets that `at` is in. None are settled inside them, so no text is searched
  // twice.
  var brackets: ArrowBrackets? = none
  while at < text.size {
    // The tokens so far are all behind `at`.
    invariant at <= text.size and lie_in_order(tokens, at)
    invariant if tokens.last() is some(last)
        and is_plain_count(last.symbol, text, last.source.start) {
      not has_lone_charge(text, last.source.end)
    }

    // The only plus that a count lets by is in `+>`, and reading never gets past that.
    invariant every token in tokens {
      plus = token.source.end
      if is_plain_count(token.symbol, text, token.source.start) and text.get(plus) == '+' {
        text.get(plus + 1) == '>'
          and plus <= at <= plus + 1
          and tokens.last() is some(last)
          and last.source.end == at
          and not last.symbol.role().leads_to_condition()
      }
    }

    invariant read_numbers_as_quantities(tokens, text)

    // So that it stays true, each condition's start is offered to `read_word`.
    invariant if tokens.last() is some(last) and last.symbol.role().leads_to_condition() {
      brackets?.are_conditions == true
    }

    // Reading never steps over the conditions' last bracket.
    invariant if brackets is some(pairs) and pairs.are_conditions {
      pairs.are_in(text) and pairs.open < at <= pairs.last_close
    }

    invariant end_on_arrow(tokens) == (brackets?.are_conditions == true)
    invariant every i, token in tokens { may_stand_after(tokens[..i], token.symbol) }

    touched: Role? = if tokens.last() is some(last) and last.source.end == at {
      last.symbol.role()
    } else {
      none
    }

    if touched == :arrow and text[at] == '[' and brackets is none {
      brackets = settle_brackets(text, at)
    }

    if touched == :element { refuse_bare_numeral(text, at) }
    on_arrow = if brackets is some(pairs) and pairs.are_conditions {
      read_punctuation(text, at, pairs) else read_word(text, at, tokens, glossary)
    } else {
      none
    }

    (symbol, end) = on_arrow else read_symbol(text, at, touched)
    tokens.push(Token { symbol, source: Span { start: at, end } })
    if brackets?.last_close == at { brackets = none }
    at = skip_blanks(text, end)
  }

  tokens
}

fn ends_formula(role: Role?) -> Bool { role is some(:element | :electron | :count | :close) }

// Returns the symbol that begins at `at`, and where it ends. A plain digit or sign is a count or a
// charge only if it touches the formula before it. A plain letter is a count only if it touches a
// closing bracket.
fn read_symbol(text: [u8], at: Size, touched: Role?) -> (Symbol, Size) {
  require at < text.size
  claim if succeeds { at < result.1 <= text.size }
  claim if succeeds { spells(text[at..result.1], result.0) }
  claim if succeeds {
    result.0.role() is not :above | :below | :comma | :done | :keyword | :quantity
  }

  claim if succeeds { is_before_bracket(text, at + 1, result.1) } by {
    writing.hides_no_bracket(text[at..result.1], result.0)
  }

  claim if succeeds {
    suits_its_place(result.0, text, at, result.1, ends_formula(touched))
  }

  claim if succeeds and is_plain_count(result.0, text, at) { not has_lone_charge(text, result.1) }
  claim if succeeds and is_lone_charge(result.0, text, at, result.1) { has_lone_charge(text, at) }
  claim if succeeds and is_plain_count(result.0, text, at) and text.get(result.1) == '+' {
    text.get(result.1 + 1) == '>'
  }

  claim if succeeds {
    text[at] != '>' and if text[at] == '+' { result.1 == at + 1 }
  }

  if capitals.has(text[at]) {
    end = text.skip(at + 1, lowercase)
    return (Symbol { subject: :element(text[at..end].utf8_lossy()) }, end)
  }

  touches_formula = ends_formula(touched)
  if touched == :close and is_plain_letter(text, at) { return read_plain_count(text, at) }
  if not touches_formula and is_plain_letter(text, at) { return read_coefficient(text, at) }
  if text[at].is_digit() {
    return if touches_formula { read_plain_count(text, at) } else { read_coefficient(text, at) }
  }

  if is_at(text, at, lowered.digits) { return read_number(text, at, at, lowered, :count) }
  if read_letter(text, at, lowered, :count) is some(count) { return count }
  if text[at] == '/' and is_at(text, at + 1, plain.digits) {
    return read_number(text, at, at + 1, plain, :over)
  }

  if text[at] == '^' { return read_caret_charge(text, at) }
  if is_raised(text, at) { return read_charge(text, at, at, raised) }

  if touches_formula {
    if is_bare_charge(text, at) { return read_bare_charge(text, at) }
    refuse_other_notations(text, at)
  }

  (mark, end) = read_mark(text, at) else {
    flaw: Flaw = if is_letter_beside_digit(text, at) {
      :letter_beside_digit
    } else {
      :unknown_character
    }

    fail flaw.at(at, character_end(text, at))
  }

  (Symbol { subject: :mark(mark) }, end)
}

// `Fe3+` and `NH4+` have the same shape and mean different things, so neither is guessed at. Nor
// are `Fe3+(H2O)6` and `H2+O2`.
fn read_plain_count(text: [u8], at: Size) -> (Symbol, Size) {
  require at < text.size
  proved require text[at].is_digit() or is_plain_letter(text, at)
  claim if succeeds {
    at < result.1 <= text.size and spells(text[at..result.1], result.0)
  }

  claim if succeeds {
    result.0.subject is :mark(:count) and not is_digit_at(text, result.1, :plain)
  }

  claim if succeeds { not has_lone_charge(text, result.1) }
  claim if succeeds and text.get(result.1) == '+' { text.get(result.1 + 1) == '>' }

  (symbol, end) = read_letter(text, at, plain, :count) else read_number(text, at, at, plain, :count)
  if has_lone_charge(text, end) { fail Flaw.count_or_charge.at(at, character_end(text, end)) }
  if text.get(end) == '+' and begins_term(text, end + 1) {
    fail Flaw.charge_or_sum.at(end, end + 1)
  }

  (symbol, end)
}

fn read_coefficient(text: [u8], at: Size) -> (Symbol, Size) {
  require at < text.size
  proved require text[at].is_digit() or is_plain_letter(text, at)
  claim if succeeds {
    at < result.1 <= text.size and spells(text[at..result.1], result.0)
  }

  claim if succeeds {
    result.0.subject is :mark(:coefficient) and not is_digit_at(text, result.1, :plain)
  }

  if read_letter(text, at, plain, :coefficient) is some(coefficient) { return coefficient }

  (number, end) = read_decimal(text, at)
  if has_leading_zero(number) or is_zero(number) { fail Flaw.bad_number.at(at, end) }
  (Symbol { subject: :mark(:coefficient), number }, end)
}

// Reads plain digits, and any point that has more digits after it.
fn read_decimal(text: [u8], at: Size) -> (Text, Size) {
  require at <= text.size
  proved require is_digit_at(text, at, :plain)
  claim at < result.1 <= text.size and text[at..result.1] == result.0 and is_decimal(result.0)
  claim not is_digit_at(text, result.1, :plain)

  (whole, point) = read_digits(text, at, plain)
  if text.get(point) != '.' or not is_at(text, point + 1, plain.digits) { return (whole, point) }

  (fraction, end) = read_digits(text, point + 1, plain)
  ("{whole}.{fraction}", end)
}

// `05` has one, and `0.5` doesn't.
fn has_leading_zero(decimal: Str) -> Bool { decimal.bytes is ['0', '0'..='9', ..] }

fn is_zero(decimal: Str) -> Bool { decimal.bytes.all(c => c is '0' | '.') }

// A leading zero is refused because it's usually a mistyped letter, as in `C02`.
fn read_number(text: [u8], start: Size, at: Size, glyphs: Glyphs, mark: Mark) -> (Symbol, Size) {
  require at <= text.size
  claim if succeeds {
    (symbol, end) = result
    at < end <= text.size
      and symbol.subject == :mark(mark)
      and is_number(symbol.number)
      and text[at..end] == at_height(symbol.number, glyphs.height)
  }

  claim if succeeds { not is_digit_at(text, result.1, glyphs.height) }

  (digits, end) = read_digits(text, at, glyphs)
  if digits.is_empty() or digits.starts_with("0") { fail Flaw.bad_number.at(start, end) }
  (Symbol { subject: :mark(mark), number: digits }, end)
}

fn read_letter(text: [u8], at: Size, glyphs: Glyphs, mark: Mark) -> (Symbol, Size)? {
  require at <= text.size
  claim if result is some((symbol, end)) {
    at < end <= text.size
      and symbol.subject == :mark(mark)
      and not symbol.has_minus
      and spells_letter(text[at..end], symbol.number, glyphs.height)
  }

  for (spelling, letter) in glyphs.letters {
    if end_of(text, at, spelling) is some(end) {
      return (Symbol { subject: :mark(mark), number: letter.name }, end)
    }
  }

  none
}

// Whether there's a plain n or x here that could be all of a number, unlike those in `n2`, `nx` and
// `neon`.
fn is_plain_letter(text: [u8], at: Size) -> Bool {
  text.get(at) is some('n' | 'x')
    and text.get(at + 1) is not some('0'..='9')
    and not begins_small_word(text, at + 1)
}

// Whether there's a small letter here that isn't an electron, as in `ether` but not `e-`.
fn begins_small_word(text: [u8], at: Size) -> Bool {
  match text.get(at) {
    some('e') => text.get(at + 1) is some('a'..='z' | 'A'..='Z' | '.')
    some('a'..='z') => true
    else => false
  }
}

// Whether there's a plain n or x here that touches a digit and isn't in a word, as in `C2H4n`.
fn is_letter_beside_digit(text: [u8], at: Size) -> Bool {
  require at < text.size

  is_in_word = text.get(at - 1) is some('a'..='z') or begins_small_word(text, at + 1)
  if text[at] is not 'n' | 'x' or is_in_word { return false }
  (plain.digits + lowered.digits + raised.digits).any(
    digit => text[..at].ends_with(digit) or text[at + 1..].starts_with(digit)
  )
}

// Reads `^2-` or `^{2-}`.
fn read_caret_charge(text: [u8], at: Size) -> (Symbol, Size) {
  require at < text.size
  proved require text[at] == '^'
  claim if succeeds {
    at < result.1 <= text.size and spells(text[at..result.1], result.0)
  }

  if text.get(at + 1) != '{' { return read_charge(text, at, at + 1, plain) }

  (symbol, end) = read_charge(text, at, at + 2, plain)
  if text.get(end) != '}' { fail Flaw.bad_charge.at(at, end) }
  (symbol, end + 1)
}

// Reads the sign in `Na+`. In `Ca++` and `Cl-->`, there's no telling how many are the charge's.
fn read_bare_charge(text: [u8], at: Size) -> (Symbol, Size) {
  require at < text.size
  proved require is_bare_charge(text, at)
  claim if succeeds {
    at < result.1 <= text.size and spells(text[at..result.1], result.0)
  }

  claim if succeeds {
    result.0.subject is :mark(:positive | :negative) and not leads_on(text, result.1)
  }

  (symbol, end) = read_charge(text, at, at, plain)
  if read_sign(text, end, plain) is some((next, next_end)) and symbol.is_mark(next) {
    fail Flaw.bad_charge.at(at, next_end)
  }

  (symbol, end)
}

// Reads a number and then a sign, from `at`. A sign alone is a charge of 1.
fn read_charge(text: [u8], start: Size, at: Size, glyphs: Glyphs) -> (Symbol, Size) {
  require at <= text.size
  claim if succeeds {
    (symbol, end) = result
    at < end <= text.size
      and symbol.subject is :mark(sign)
      and is_signed(text[at..end], symbol.number, sign, glyphs.height)
  }

  (digits, sign_at) = read_digits(text, at, glyphs)
  (sign, end) = read_sign(text, sign_at, glyphs) else fail Flaw.bad_charge.at(start, sign_at)
  if digits.starts_with("0") { fail Flaw.bad_number.at(start, end) }
  (Symbol { subject: :mark(sign), number: if digits.is_empty() { "1" } else { digits } }, end)
}

fn is_raised(text: [u8], at: Size) -> Bool {
  require at <= text.size

  is_at(text, at, raised.digits) or read_sign(text, at, raised) is not none
}

// Whether there's a charge here that's just a sign.
fn has_lone_charge(text: [u8], at: Size) -> Bool {
  require at <= text.size

  is_bare_charge(text, at) or read_sign(text, at, raised) is not none
}

// Whether there's a plain sign here that doesn't join two formulas or begin an arrow.
fn is_bare_charge(text: [u8], at: Size) -> Bool {
  require at <= text.size

  (_, end) = read_sign(text, at, plain) else return false
  text.get(end) != '>' and not begins_term(text, end)
}

// A numeral comes before any other that it begins with.
const bare_numerals: List<Text> = ["III", "II", "IV", "VIII", "VII", "VI"]

// The others need brackets to be taken for numerals, or `CuI` couldn't be read.
const numerals: List<Text> = bare_numerals + ["I", "V", "IX"]

const bracketed_numerals: List<Text> =
  numerals.flat_map(numeral => ["({numeral})", "[{numeral}]", "\{{numeral}}"])

// Refuses the numeral in `FeIII`. It has to be whole symbols, so `FeIIn` has none.
fn refuse_bare_numeral(text: [u8], at: Size) {
  require at <= text.size

  for numeral in bare_numerals {
    if end_of(text, at, numeral) is some(end) and text.get(end) is not some('a'..='z') {
      fail Flaw.oxidation_state.at(at, end)
    }
  }
}

// Refuses what chemists write straight after an atom, but that would be misread here. `Fe(III)`
// would have three iodines, and the dash in `CH3-CH3` is no charge.
fn refuse_other_notations(text: [u8], at: Size) {
  require at < text.size

  if read_any(text, at, bracketed_numerals) is some((_, end)) {
    fail Flaw.oxidation_state.at(at, end)
  }

  if read_any(text, at, plain.minus) is some((_, end)) and not text[at..].starts_with("->") {
    (digits, digits_end) = read_digits(text, end, plain)
    fail if digits.is_empty() { Flaw.bond.at(at, end) } else { Flaw.bad_charge.at(at, digits_end) }
  }
}

fn begins_term(text: [u8], at: Size) -> Bool {
  claim (result or text.get(at) == '>') == leads_on(text, at)

  first = text.get(at) else return false
  if capitals.has(first) or first.is_digit() or is_plain_letter(text, at) { return true }
  read_mark(text, at) is some((mark, _)) and mark.role is :open | :electron
}

fn read_mark(text: [u8], at: Size) -> (Mark, Size)? {
  require at <= text.size
  claim if result is some((mark, end)) {
    at < end <= text.size
      and any spelling in spellings { text[at..end] == spelling.0 and mark == spelling.1 }
  }

  for (spelling, mark) in spellings {
    if end_of(text, at, spelling) is some(end) { return (mark, end) }
  }

  none
}

fn read_sign(text: [u8], at: Size, glyphs: Glyphs) -> (Mark, Size)? {
  require at <= text.size
  claim if result is some((sign, end)) {
    at < end <= text.size and is_sign(text[at..end], sign, glyphs.height)
  }

  if read_any(text, at, glyphs.plus) is some((_, end)) { return (:positive, end) }
  (_, end) = try read_any(text, at, glyphs.minus)
  (:negative, end)
}

// Returns a run of digits as plain ones, and where it ends. It may be empty.
fn read_digits(text: [u8], at: Size, glyphs: Glyphs) -> (Text, Size) {
  require at <= text.size
  claim at <= result.1 <= text.size
  claim are_digits(result.0) and text[at..result.1] == at_height(result.0, glyphs.height)
  claim not is_digit_at(text, result.1, glyphs.height)

  var digits = "", end = at
  while read_any(text, end, glyphs.digits) is some((value, next)) {
    // Writing the digits back at their height gives the characters that were read.
    invariant at <= end <= text.size and text[at..end] == at_height(digits, glyphs.height)

    digits.add_int(value)
    end = next
  }

  (digits, end)
}

fn skip_blanks(text: [u8], at: Size) -> Size {
  require at <= text.size
  claim at <= result <= text.size and is_blank(text, at, result)
  claim if text.get(at) is some('+' | '>' | '[') { result == at }
  claim is_before_bracket(text, at, result)

  var end = at
  while read_any(text, end, blanks) is some((_, next)) { end = next }

  end
}

fn is_at(text: [u8], at: Size, choices: [Text]) -> Bool {
  require at <= text.size

  read_any(text, at, choices) is not none
}

// Returns which of the choices is written at `at`, and where it ends.
fn read_any(text: [u8], at: Size, choices: [Text]) -> (Size, Size)? {
  require at <= text.size
  claim if result is some((index, end)) {
    index < choices.size and at < end <= text.size and text[at..end] == choices[index]
  }

  claim if result is none {
    every choice in choices { choice.is_empty() or not appears_at(text, choice, at) }
  }

  for index, choice in choices {
    if end_of(text, at, choice) is some(end) { return (index, end) }
  }

  none
}

fn end_of(text: [u8], at: Size, spelling: Str) -> Size? {
  require at <= text.size

  if spelling.is_empty() or not text[at..].starts_with(spelling) { return none }
  at + spelling.size
}

// A byte that isn't valid UTF-8 counts as a character of its own.
fn character_end(text: [u8], at: Size) -> Size {
  require at <= text.size

  (_, size) = text.decode_char(at) else return at + 1
  at + size
}

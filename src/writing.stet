// Says what an equation's characters mean, for the lexer's claims.
//
// The digits, signs and blanks are written out again here, so that a slip in one of the lexer's
// tables can't change the claims too.

part proofs/writing

import ./notation { Mark, Symbol, Token, spellings }

// Where digits and signs stand on the line.
pub type Height = plain | raised | lowered

// Whether the text has nothing but blanks from `start` up to `end`.
pub spec fn is_blank(text: [u8], start: Int, end: Int) -> Bool {
  decreases end

  if not 0 <= start < end <= text.size { return start == end }
  any size in 1..=3 {
    start <= end - size
      and is_one_blank(text[end - size..end])
      and is_blank(text, start, end - size)
  }
}

spec fn is_one_blank(written: [u8]) -> Bool {
  written == " "
    or written == "\t"
    or written == "\r"
    or written == "\n"
    or written == "\u{a0}"
    or written == "\u{2009}"
    or written == "\u{202f}"
}

// Whether all that the tokens leave out of the first `size` bytes is blank.
pub spec fn skip_only_blanks(tokens: [Token], text: [u8], size: Int) -> Bool {
  (every at, token in tokens { is_blank(text, end_before(tokens, at), token.source.start) })
    and is_blank(text, end_before(tokens, tokens.size), size)
}

spec fn end_before(tokens: [Token], at: Int) -> Int { tokens.get(at - 1)?.source.end else 0 }

// Whether these characters, and no more or fewer, are a way to write the symbol.
pub spec fn spells(written: [u8], symbol: Symbol) -> Bool {
  if symbol.has_minus and symbol.subject is not :unit(_) { return false }

  digits = symbol.number.bytes
  match symbol.subject {
    :element(name) => written == name and is_element(written) and digits.size == 0
    :keyword(name) => digits.size == 0 and spells_keyword(written, name)
    :unit(unit) => spells_quantity(written, symbol.has_minus, digits, unit)
    :mark(:count) if is_letter(digits) =>
      spells_letter(written, digits, :plain) or spells_letter(written, digits, :lowered)
    :mark(:count) => is_number(digits)
      and (written == at_height(digits, :plain) or written == at_height(digits, :lowered))
    :mark(:positive) => spells_charge(written, digits, :positive)
    :mark(:negative) => spells_charge(written, digits, :negative)
    :mark(:coefficient) => written == digits and (is_decimal(digits) or is_letter(digits))
    :mark(:over) => is_number(digits) and written == ['/'] + digits
    :mark(:above) => digits.size == 0 and written == "["
    :mark(:below) => digits.size == 0 and (written == "][" or written == "[][")
    :mark(:comma) => digits.size == 0 and written == ","
    :mark(:done) => digits.size == 0 and written == "]"
    :mark(mark) => digits.size == 0
      and any spelling in spellings { written == spelling.0 and mark == spelling.1 }
  }
}

spec fn is_element(written: [u8]) -> Bool {
  written.first() is some('A'..='Z') and every at in 1..written.size { written[at] is 'a'..='z' }
}

spec fn spells_keyword(written: [u8], name: [u8]) -> Bool {
  written == name
    or (name == "heat" and (written == "\u{394}" or written == "\u{2206}"))
    or (name == "light" and (written == "h\u{3bd}" or written == "hv"))
}

// A quantity is any minus sign, its number, any blanks and its unit.
spec fn spells_quantity(written: [u8], has_minus: Bool, digits: [u8], unit: [u8]) -> Bool {
  start = if not has_minus { 0 } else if written.first() == '-' { 1 } else { 3 }
  (end, unit_start) = (start + digits.size, written.size - unit.size)
  end <= unit_start
    and (not has_minus or is_sign(written[..start], :negative, :plain))
    and written[start..end] == digits
    and is_decimal(digits)
    and is_blank(written, end, unit_start)
    and written[unit_start..] == unit
}

// Whether this number is one of the letters that stand for an unknown one.
pub spec fn is_letter(number: [u8]) -> Bool { number == "n" or number == "x" }

pub spec fn spells_letter(written: [u8], letter: [u8], height: Height) -> Bool {
  match height {
    :plain => is_letter(letter) and written == letter
    :lowered =>
      (letter == "n" and written == "\u{2099}") or (letter == "x" and written == "\u{2093}")
    :raised => false
  }
}

pub spec fn is_decimal(digits: [u8]) -> Bool {
  digits.size > 0 and every digit in digits { digit is '0'..='9' | '.' }
}

pub spec fn are_digits(digits: [u8]) -> Bool {
  every digit in digits { digit is '0'..='9' }
}

pub spec fn is_number(digits: [u8]) -> Bool {
  digits.first() is some('1'..='9') and are_digits(digits)
}

// A charge is raised, or follows a caret, or is a sign alone. Plain `3+` isn't one.
spec fn spells_charge(written: [u8], digits: [u8], sign: Mark) -> Bool {
  size = written.size
  is_signed(written, digits, sign, :raised)
    or (digits == "1" and is_sign(written, sign, :plain))
    or (size > 1 and written[0] == '^' and is_signed(written[1..], digits, sign, :plain))
    or (size > 3
      and written[0] == '^'
      and written[1] == '{'
      and written[size - 1] == '}'
      and is_signed(written[2..size - 1], digits, sign, :plain))
}

// Whether this is the number and then the sign. A 1 may be left out.
pub spec fn is_signed(written: [u8], digits: [u8], sign: Mark, height: Height) -> Bool {
  number = at_height(digits, height)
  (digits == "1" and is_sign(written, sign, height))
    or (is_number(digits)
      and number.is_prefix_of(written)
      and is_sign(written[number.size..], sign, height))
}

pub spec fn is_sign(written: [u8], sign: Mark, height: Height) -> Bool {
  match (sign, height) {
    (:positive, :plain) => written == "+"
    (:negative, :plain) => written == "-" or written == "\u{2212}" or written == "\u{2013}"
    (:positive, :raised) => written == "\u{207a}"
    (:negative, :raised) => written == "\u{207b}"
    else => false
  }
}

// Writes plain digits at a height.
pub spec fn at_height(digits: [u8], height: Height) -> [u8] {
  claim if height is :plain { result == digits }
  claim if are_digits(digits) { not result.has(']') }

  last = digits.last() else return []
  at_height(digits[..digits.size - 1], height) + glyph(last, height)
}

// Unicode has the lowered digits in order from U+2080, and the raised ones from U+2070, apart from
// the three that Latin-1 already had.
pub spec fn glyph(digit: u8, height: Height) -> [u8] {
  value = digit % 16
  match (height, digit) {
    (:plain, _) => [digit]
    (:lowered, _) => [0xe2, 0x82, 0x80 + value]
    (:raised, '1') => [0xc2, 0xb9]
    (:raised, '2' | '3') => [0xc2, 0xb0 + value]
    (:raised, _) => [0xe2, 0x81, 0xb0 + value]
  }
}

// Whether the characters that a token points at spell its symbol.
pub spec fn is_spelled(token: Token, text: [u8]) -> Bool {
  token.source.start < token.source.end <= text.size
    and spells(text[token.source.start..token.source.end], token.symbol)
}

// Whether a symbol that comes straight after this one would be attached to a formula.
spec fn ends_formula(symbol: Symbol) -> Bool {
  symbol.subject is :element(_)
    | :mark(:electron | :count | :close_round | :close_square | :close_curly)
}

// Whether each token that could be read in two ways is read as its neighbors say.
pub spec fn suit_their_places(tokens: [Token], text: [u8]) -> Bool {
  every at, token in tokens {
    touches_formula = tokens.get(at - 1) is some(before)
      and before.source.end == token.source.start
      and ends_formula(before.symbol)
    suits_its_place(token.symbol, text, token.source.start, token.source.end, touches_formula)
  }
}

// A plain number is a count if it touches a formula, and otherwise a coefficient. A plain sign is a
// charge if it touches a formula and leads nowhere. No element or run of digits is cut short.
pub spec fn suits_its_place(
  symbol: Symbol,
  text: [u8],
  start: Int,
  end: Int,
  touches_formula: Bool,
) -> Bool {
  match (symbol.subject, text.get(start)) {
    (:element(_), _) => text.get(end) is not some('a'..='z')
    (:mark(:count), some('0'..='9' | 'n' | 'x')) =>
      touches_formula and not is_digit_at(text, end, :plain)
    (:mark(:count), _) => is_letter(symbol.number) or not is_digit_at(text, end, :lowered)
    (:mark(:coefficient), _) => not touches_formula and not is_digit_at(text, end, :plain)
    (:mark(:over), _) => not is_digit_at(text, end, :plain)
    (:mark(:plus), _) => not touches_formula or leads_on(text, end)
    (:mark(:positive | :negative), _) => if is_lone_sign(text, start, end, :plain) {
      touches_formula and not leads_on(text, end)
    }
    else => true
  }
}

pub spec fn is_digit_at(text: [u8], at: Int, height: Height) -> Bool {
  any value in 0..10 { appears_at(text, glyph(u8('0' + value), height), at) }
}

// Whether a formula begins here, or the head of an arrow.
pub spec fn leads_on(text: [u8], at: Int) -> Bool {
  is_state = appears_at(text, "(s)", at)
    or appears_at(text, "(l)", at)
    or appears_at(text, "(g)", at)
    or appears_at(text, "(aq)", at)
  is_lone_letter(text, at)
    or (text.get(at) is some('A'..='Z' | '0'..='9' | 'e' | '(' | '[' | '{' | '>') and not is_state)
}

// Whether there's an n or an x here with no digit or small letter after it, but for an electron.
spec fn is_lone_letter(text: [u8], at: Int) -> Bool {
  is_electron =
    text.get(at + 1) == 'e' and text.get(at + 2) is not some('a'..='z' | 'A'..='Z' | '.')
  text.get(at) is some('n' | 'x')
    and (is_electron or text.get(at + 1) is not some('0'..='9' | 'a'..='z'))
}

pub spec fn is_lone_sign(text: [u8], start: Int, end: Int, height: Height) -> Bool {
  0 <= start < end <= text.size
    and (is_sign(text[start..end], :positive, height)
      or is_sign(text[start..end], :negative, height))
}

// Whether no plain count runs into a charge that's just a sign, as it would in `Fe3+`.
pub spec fn leave_no_doubt(tokens: [Token], text: [u8]) -> Bool {
  every at in 1..tokens.size {
    (before, token) = (tokens[at - 1], tokens[at])
    if before.source.end == token.source.start
        and is_plain_count(before.symbol, text, before.source.start) {
      not is_lone_charge(token.symbol, text, token.source.start, token.source.end)
    }
  }
}

// Whether no plain count touches a plus after it, which could make it a charge's number.
pub spec fn keep_counts_from_pluses(tokens: [Token], text: [u8]) -> Bool {
  every token in tokens {
    if is_plain_count(token.symbol, text, token.source.start) { text.get(token.source.end) != '+' }
  }
}

pub spec fn is_plain_count(symbol: Symbol, text: [u8], start: Int) -> Bool {
  symbol.subject is :mark(:count) and text.get(start) is some('0'..='9' | 'n' | 'x')
}

pub spec fn is_lone_charge(symbol: Symbol, text: [u8], start: Int, end: Int) -> Bool {
  symbol.subject is :mark(:positive | :negative)
    and (is_lone_sign(text, start, end, :plain) or is_lone_sign(text, start, end, :raised))
}

// Whether each n or x is all of its number, with no digits, letter or fraction bar on either side.
pub spec fn keep_letters_whole(tokens: [Token]) -> Bool {
  every at in 1..tokens.size {
    (before, symbol) = (tokens[at - 1].symbol, tokens[at].symbol)
    if is_letter(before.number) or is_letter(symbol.number) {
      not (is_amount(before) and is_amount(symbol))
    }
  }
}

spec fn is_amount(symbol: Symbol) -> Bool { symbol.subject is :mark(:count | :coefficient | :over) }

// Whether each condition that begins with a plain number, after any minus sign, begins with a
// quantity.
pub spec fn read_numbers_as_quantities(tokens: [Token], text: [u8]) -> Bool {
  every at in 1..tokens.size {
    if tokens[at - 1].symbol.subject is :mark(:above | :below | :comma)
        and begins_number(text, tokens[at].source.start) {
      tokens[at].symbol.subject is :unit(_)
    }
  }
}

pub spec fn begins_number(text: [u8], at: Int) -> Bool {
  is_digit_at(text, at, :plain)
    or (appears_at(text, "-", at) and is_digit_at(text, at + 1, :plain))
    or (appears_at(text, "\u{2212}", at) and is_digit_at(text, at + 3, :plain))
    or (appears_at(text, "\u{2013}", at) and is_digit_at(text, at + 3, :plain))
}

// Whether each quantity is all of its condition, so that none of it is left to be read as a
// formula.
pub spec fn keep_quantities_whole(tokens: [Token]) -> Bool {
  every at, token in tokens {
    if token.symbol.subject is :unit(_) {
      tokens.get(at - 1)?.symbol.subject is some(:mark(:above | :below | :comma))
        and tokens.get(at + 1)?.symbol.subject is some(:mark(:below | :comma | :done))
    }
  }
}

// Whether these tokens start some conditions, and haven't ended them yet.
pub spec fn end_on_arrow(tokens: [Token]) -> Bool {
  last = tokens.last() else return false
  match last.symbol.subject {
    :mark(:above | :below) => true
    :mark(:done) => false
    else => end_on_arrow(tokens[..tokens.size - 1])
  }
}

// Whether conditions start only after an arrow and always end, with every keyword, quantity and
// comma between their start and their end.
pub spec fn enclose_conditions(tokens: [Token]) -> Bool {
  not end_on_arrow(tokens)
    and every at, token in tokens { may_stand_after(tokens[..at], token.symbol) }
}

pub spec fn may_stand_after(before: [Token], symbol: Symbol) -> Bool {
  follows_arrow = before.last()?.symbol.role() == :arrow
  match symbol.subject {
    :mark(:above) => follows_arrow
    :mark(:below) => follows_arrow or end_on_arrow(before)
    :keyword(_) | :unit(_) | :mark(:comma | :done) => end_on_arrow(before)
    else => true
  }
}

// Whether no plus or arrow is among an arrow's conditions.
pub spec fn keep_sums_off_arrows(tokens: [Token]) -> Bool {
  every at, token in tokens {
    if token.symbol.role() is :plus | :arrow { not end_on_arrow(tokens[..at]) }
  }
}

// Reads what's written over and under an arrow, as in `<=>[Fe][450 °C, 200 atm]`.

part of lexer

// The one or two pairs of square brackets that touch an arrow, by their positions. With one pair,
// `first_close` is `last_close`.
type ArrowBrackets { open: Size, first_close: Size, last_close: Size, are_conditions: Bool }

spec fn ArrowBrackets.are_in(self, text: [u8]) -> Bool {
  @open < @first_close <= @last_close < text.size
    and text[@last_close] == ']'
    and if @are_conditions { text.get(@last_close + 1) != '[' }
}

// Whether reading from `start` up to `end` stops short of any closing square bracket.
spec fn is_before_bracket(text: [u8], start: Int, end: Int) -> Bool {
  every at in start..end { text.get(at) != ']' }
}

// `->[Ni] C2H6` has a catalyst, and `->[Cu(NH3)4]^2+` a product. `->[Ni]C2H6` has the shape of
// `->[Co(NH3)6]Cl3`, and `->[UV][Ag(NH3)2]+` that of `->[Cu(NH3)4][PtCl4](s)`, so none of those is
// guessed at.
fn settle_brackets(text: [u8], open: Size) -> ArrowBrackets {
  require open < text.size
  claim if succeeds { result.open == open and result.are_in(text) }

  first_close = find_close(text, open) else fail Flaw.unclosed_bracket.at(open, open + 1)
  last_close = find_close(text, first_close + 1) else first_close
  end = last_close + 1
  next = skip_blanks(text, end)

  is_word = begins_small_word(text, next) and not is_plain_letter(text, next)
  are_conditions = end < next and begins_term(text, next) and not is_word
  has_charge = is_bare_charge(text, end) or text.get(next) == '^' or is_raised(text, next)
  is_formula = first_close == last_close and (has_charge or is_state(text, next))
  if not are_conditions and not is_formula { fail Flaw.conditions_or_formula.at(open, open + 1) }
  ArrowBrackets { open, first_close, last_close, are_conditions }
}

// If a square bracket opens at `open`, returns where its partner is.
fn find_close(text: [u8], open: Size) -> Size? {
  claim if result is some(close) { open < close < text.size and text[close] == ']' }

  if text.get(open) != '[' { return none }
  var depth = 1
  for at in open + 1..text.size {
    if text[at] == '[' { depth += 1 }
    if text[at] == ']' { depth -= 1 }
    if depth == 0 { return at }
  }

  none
}

// Reads one of the conditions' own brackets, or a comma.
fn read_punctuation(text: [u8], at: Size, pairs: ArrowBrackets) -> (Symbol, Size)? {
  require at < text.size
  claim if result is some((symbol, end)) {
    at < end <= text.size
      and spells(text[at..end], symbol)
      and symbol.subject is :mark(:above | :below | :comma | :done)
      and text[at] is '[' | ']' | ','
  }

  (mark, spelling): (Mark, Str) = if at == pairs.last_close {
    (:done, "]")
  } else if at == pairs.first_close {
    (:below, "][")
  } else if at != pairs.open {
    (:comma, ",")
  } else if text[at..].starts_with("[][") {
    (:below, "[][")
  } else {
    (:above, "[")
  }

  (Symbol { subject: :mark(mark) }, try end_of(text, at, spelling))
}

// Reads a quantity or a keyword. Returns none for what may be part of a formula.
fn read_word(text: [u8], at: Size, before: [Token], glossary: Glossary) -> (Symbol, Size)? {
  require at < text.size
  claim if succeeds and result is some((symbol, end)) {
    at < end <= text.size
      and spells(text[at..end], symbol)
      and symbol.subject is :keyword(_) | :unit(_)
  }

  claim if succeeds and result is not none {
    before.last() is some(last)
      and (last.source.end != at or last.symbol.role().leads_to_condition())
  }

  claim if succeeds
      and before.last() is some(last)
      and last.symbol.role().leads_to_condition()
      and begins_number(text, at) {
    result is some((symbol, _)) and symbol.subject is :unit(_)
  }

  claim if succeeds and result is some((_, end)) { is_before_bracket(text, at, end) }

  previous = try before.last()
  role = previous.symbol.role()
  if previous.source.end == at and not role.leads_to_condition() { return none }

  start = read_any(text, at, plain.minus)?.1 else at
  starts_with_digit = is_at(text, start, plain.digits)

  // After a dot, it's a hydrate's coefficient.
  if role is :dot and (starts_with_digit or is_plain_letter(text, at)) { return none }
  if not starts_with_digit { return read_keyword(text, at, glossary) }

  quantity = read_quantity(text, at, start, glossary)
  if quantity is none and role.leads_to_condition() {
    fail Flaw.bad_quantity.at(at, word_end(text, at))
  }

  quantity
}

fn read_keyword(text: [u8], at: Size, glossary: Glossary) -> (Symbol, Size)? {
  require at <= text.size
  claim if succeeds and result is some((symbol, end)) {
    at < end <= text.size and spells(text[at..end], symbol) and symbol.subject is :keyword(_)
  }

  claim if succeeds and result is some((_, end)) { is_before_bracket(text, at, end) }

  end = word_end(text, at)
  if at < end and text[at..end].utf8() is some(word) {
    keyword = Subject.keyword(main_spelling(word))
    if glossary.has(keyword) { return (Symbol { subject: keyword }, end) }
  }

  if begins_small_word(text, at) { fail Flaw.unknown_word.at(at, end) }
  none
}

// The number is at `start`, after any minus sign at `at`. Returns none if it has no unit.
fn read_quantity(text: [u8], at: Size, start: Size, glossary: Glossary) -> (Symbol, Size)? {
  require at <= start <= text.size
  proved require at == start or is_sign(text[at..start], :negative, :plain)
  proved require is_digit_at(text, start, :plain)
  claim if succeeds and result is some((symbol, end)) {
    at < end <= text.size and spells(text[at..end], symbol) and symbol.subject is :unit(_)
  }

  claim if succeeds and result is some((_, end)) { is_before_bracket(text, at, end) }

  // Unlike a coefficient, it may be zero, and only its whole part is blamed for a leading zero.
  (digits, digits_end) = read_decimal(text, start)
  if has_leading_zero(digits) {
    fail Flaw.bad_number.at(start, start + digits.find_or_end('.'))
  }

  unit_start = skip_blanks(text, digits_end)
  end = word_end(text, unit_start)
  if unit_start < end and text[unit_start..end].utf8() is some(word) and glossary.has(:unit(word)) {
    proof writing.is_blank_in_slice(text, at, digits_end, unit_start, end)
    return (Symbol { subject: :unit(word), number: digits, has_minus: at < start }, end)
  }

  if begins_small_word(text, unit_start) { fail Flaw.unknown_word.at(unit_start, end) }
  none
}

fn word_end(text: [u8], start: Size) -> Size {
  require start <= text.size
  claim start <= result <= text.size and is_before_bracket(text, start, result)

  for at in start..text.size {
    if text[at] is ',' | ']' or is_at(text, at, blanks) { return at }
  }

  text.size
}

fn is_state(text: [u8], at: Size) -> Bool {
  require at <= text.size

  read_mark(text, at) is some((mark, _)) and mark.role is :state
}

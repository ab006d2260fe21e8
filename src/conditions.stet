// Reads what's written over and under an arrow, as in `<=>[Fe][450 °C, 200 atm]`.

part of lexer

// The one or two pairs of square brackets that touch an arrow, by their positions. With one pair,
// `first_close` is `last_close`.
type ArrowBrackets { open: Size, first_close: Size, last_close: Size, are_conditions: Bool }

// `->[Ni] C2H6` has a catalyst, and `->[Cu(NH3)4]^2+` a product. `->[Ni]C2H6` has the shape of
// `->[Co(NH3)6]Cl3`, so neither is guessed at.
fn settle_brackets(text: [u8], open: Size) -> ArrowBrackets {
  require open < text.size

  first_close = find_close(text, open) else fail Flaw.unclosed_bracket.at(open, open + 1)
  last_close = find_close(text, first_close + 1) else first_close
  end = last_close + 1
  next = skip_blanks(text, end)

  are_conditions = end < next and begins_term(text, next) and not begins_small_word(text, next)
  has_charge = is_bare_charge(text, end) or text.get(next) == '^' or is_raised(text, next)
  is_formula = has_charge or is_state(text, next)
  if not are_conditions and not is_formula { fail Flaw.conditions_or_formula.at(open, open + 1) }
  ArrowBrackets { open, first_close, last_close, are_conditions }
}

// If a square bracket opens at `open`, returns where its partner is.
fn find_close(text: [u8], open: Size) -> Size? {
  claim if result is some(close) { open < close < text.size }

  if text.get(open) != '[' { return none }
  var depth = 1
  for at in open + 1..text.size {
    if text[at] == '[' { depth += 1 }
    if text[at] == ']' { depth -= 1 }
    if depth == 0 { return at }
  }

  none
}

// Reads one of the conditions' own brackets, or a comma.
fn read_punctuation(text: [u8], at: Size, pairs: ArrowBrackets) -> (Symbol, Size)? {
  require at < text.size

  (mark, spelling): (Mark, Str) = if at == pairs.last_close {
    (:done, "]")
  } else if at == pairs.first_close {
    (:below, "][")
  } else if at != pairs.open {
    (:comma, ",")
  } else if text[at..].starts_with("[][") {
    (:below, "[][")
  } else {
    (:above, "[")
  }

  (Symbol { subject: :mark(mark) }, try end_of(text, at, spelling))
}

// Reads a keyword. Returns none for what may be part of a formula.
fn read_word(text: [u8], at: Size, touched: Role?, glossary: Glossary) -> (Symbol, Size)? {
  require at < text.size

  if touched is some(role) and not role.leads_to_condition() { return none }

  end = word_end(text, at)
  if at < end and text[at..end].utf8() is some(word) {
    keyword = Subject.keyword(main_spelling(word))
    if glossary.has(keyword) { return (Symbol { subject: keyword }, end) }
  }

  if begins_small_word(text, at) { fail Flaw.unknown_word.at(at, end) }
  none
}

fn word_end(text: [u8], start: Size) -> Size {
  require start <= text.size
  claim start <= result <= text.size

  for at in start..text.size {
    if text[at] is ',' | ']' or is_at(text, at, blanks) { return at }
  }

  text.size
}

fn is_state(text: [u8], at: Size) -> Bool {
  require at <= text.size

  read_mark(text, at) is some((mark, _)) and mark.role is :state
}

// Whether there's a small letter here that isn't an electron, as in `ether` but not `e-`.
fn begins_small_word(text: [u8], at: Size) -> Bool {
  match text.get(at) {
    some('e') => text.get(at + 1) is some('a'..='z' | 'A'..='Z' | '.')
    some('a'..='z') => true
    else => false
  }
}

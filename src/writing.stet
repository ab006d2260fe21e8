// Says what an equation's characters mean, for the lexer's claims.
//
// The digits, signs and blanks are written out again here, so that a slip in one of the lexer's
// tables can't change the claims too.

import ./notation { Mark, Symbol, Token, spellings }

// Where digits and signs stand on the line.
pub type Height = plain | raised | lowered

// Whether the text has nothing but blanks from `start` up to `end`.
pub spec fn is_blank(text: [u8], start: Int, end: Int) -> Bool {
  decreases end

  if not 0 <= start < end <= text.size { return start == end }
  any size in 1..=3 {
    start <= end - size
      and is_one_blank(text[end - size..end])
      and is_blank(text, start, end - size)
  }
}

pub spec fn is_one_blank(written: [u8]) -> Bool {
  written == " "
    or written == "\t"
    or written == "\r"
    or written == "\n"
    or written == "\u{a0}"
    or written == "\u{2009}"
    or written == "\u{202f}"
}

// Whether all that the tokens leave out of the first `size` bytes is blank.
pub spec fn skip_only_blanks(tokens: [Token], text: [u8], size: Int) -> Bool {
  (every at, token in tokens { is_blank(text, end_before(tokens, at), token.source.start) })
    and is_blank(text, end_before(tokens, tokens.size), size)
}

spec fn end_before(tokens: [Token], at: Int) -> Int { tokens.get(at - 1)?.source.end else 0 }

// Lemmas for the claims about an arrow's conditions.

part of writing

pub proof fn is_blank_in_slice(text: [u8], first: Int, start: Int, end: Int, last: Int) {
  require 0 <= first <= start <= end <= last <= text.size and is_blank(text, start, end)
  claim is_blank(text[first..last], start - first, end - first)
  decreases end

  prove every size in 1..=3 {
    if start <= end - size and is_blank(text, start, end - size) {
      is_blank(text[first..last], start - first, end - size - first)
    }
  } by {
    is_blank_in_slice(text, first, start, end - size, last)
  }
}

// Outside conditions, a closing square bracket is always a symbol of its own.
pub proof fn hides_no_bracket(written: [u8], symbol: Symbol) {
  require spells(written, symbol) and symbol.subject is not :keyword(_) | :unit(_) | :mark(:below)
  claim every at in 1..written.size { written[at] != ']' }
}

// Why an equation can't be read. The messages are meant to be spoken, so they hold no symbols.

import ./notation { Span }

pub table Flaw      | message: Str {
  unknown_character | "this character isn't part of a formula"
  count_or_charge   | "this could be a count or a charge, so put a caret where the charge begins"
  bad_charge        | "a charge needs one plus or minus sign, with any number before it"
  bad_number        | "a number can't be zero or begin with zero"
  bond              | "this looks like a bond, and bonds can't be read"
}

// `source` is what's wrong, and `message` is the words to say about it.
pub data EquationError { flaw: Flaw, source: Span, message: Text }

pub fn Flaw.at(self, start: Size, end: Size) -> EquationError {
  EquationError { flaw: self, source: Span { start, end }, message: @message }
}

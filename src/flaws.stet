// Why an equation can't be read. The messages are meant to be spoken, so they say in words what to
// write.

import ./notation { Span }

pub table Flaw          | message: Str {
  unknown_character     | "this character isn't part of a formula"
  count_or_charge       | "this could be a count or a charge, so put a caret where the charge begins"
  bad_charge            | "a charge needs one plus or minus sign, with any number before it"
  bad_number            | "a number can't be zero or begin with zero"
  bond                  | "this looks like a bond, and bonds can't be read"
  oxidation_state       | "this looks like an oxidation state, and those can't be read"
  empty                 | "there's nothing to read"
  out_of_place          | "this can't follow what comes before it"
  stray_space           | "a formula can't have a space in it, and two formulas need a plus between them"
  unfinished            | "a formula is missing after this"
  unclosed_bracket      | "this bracket is never closed"
  unopened_bracket      | "this bracket was never opened"
  wrong_bracket         | "this bracket is of another shape than the one that it closes"
  unknown_element       | "this isn't the symbol of an element"
  charge_or_sum         | "this plus could be a charge, so put spaces around it for a sum, or brackets around each ion"
  conditions_or_formula | "this bracket could begin a formula or conditions, so put a space before it for a formula, or a space between the conditions and the formula after them"
  bad_condition         | "this can't be part of the same condition, and two conditions need a comma between them"
  unknown_word          | "this word isn't known, so the rules need a line for it"
  bad_quantity          | "a number that begins a condition needs a known unit after it"
  misheard_letter       | "this letter would sound like other words in the rules, so those need to be changed"
  copernicium_or_carbon | "this is the symbol of copernicium, so for n carbons write Cₙ, with a lowered n"
  stray_space_on_arrow  | "a formula can't have a space in it, and two conditions need a comma between them"
  letter_beside_digit   | "this letter has to be a whole count or coefficient, with no digit beside it"
}

// `source` is what's wrong, and `message` is the words to say about it.
pub data EquationError { flaw: Flaw, source: Span, message: Text }

pub fn Flaw.at(self, start: Size, end: Size) -> EquationError { @of(Span { start, end }) }

pub fn Flaw.of(self, source: Span) -> EquationError {
  EquationError { flaw: self, source, message: @message }
}

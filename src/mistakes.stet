// Why a tutor's rules can't be compiled.

pub table Mistake | message: Str {
  not_utf8        | "the file has to be saved as UTF-8"
  bad_layout      | "a rule looks like `element Na: sodium` or `element Na: brief words | detailed words`"
  unknown_kind    | "a rule begins with element, ion, group, bracket, arrow, state, condition, unit or word"
  unknown_subject | "there's no such symbol or word for this kind of rule"
  bad_formula     | "this isn't the formula of an ion or a group"
  repeated        | "this already has a rule"
  no_words        | "only a brief count or coefficient can go without words"
  not_words       | "words can have only letters, hyphens, apostrophes and commas"
  number_in_words | "a number in these words would be heard as a count"
  sounds_alike    | "two different things would sound the same"
}

// `line` counts from 1, and `message` says what's wrong with it.
pub data RuleError { mistake: Mistake, line: Size, message: Text }

pub fn Mistake.on(self, line: Size) -> RuleError {
  RuleError { mistake: self, line, message: @message }
}

pub fn Mistake.with_detail(self, line: Size, detail: Str) -> RuleError {
  RuleError { mistake: self, line, message: "{@message}: {detail}" }
}

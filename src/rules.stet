// The words to say for each symbol.

import ./built_in
import ./mistakes { Mistake }
import ./notation { Subject }
import ./rule_file
import ./wording { Wording }

// A tutor's speaking rules, checked and ready to use.
pub type Rules { wordings: Map<Subject, Wording> }

pub fn Rules.compile(file: [u8]) -> Rules {
  var wordings = Map<Subject, Wording>(), lines = Map<Subject, Size>()
  for rule in rule_file.parse(file) {
    if lines.get(rule.subject) is some(earlier) {
      fail Mistake.repeated.with_detail(rule.line, "see line {earlier}")
    }

    lines[rule.subject] = rule.line
    wordings[rule.subject] = rule.wording
  }

  Rules { wordings }
}

// Returns none only for an element that has no name.
pub fn Rules.wording(self, subject: Subject) -> Wording? {
  if @wordings.get(subject) is some(wording) { return wording }

  match subject {
    :mark(mark) => {
      (brief, detailed) = built_in.words_for_mark(mark)
      Wording { brief, detailed }
    }
    :element(symbol) => {
      name = try built_in.element_names.get(symbol)
      Wording { brief: name, detailed: name }
    }
  }
}

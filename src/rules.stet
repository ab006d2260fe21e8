// The words to say for each symbol.

import ./built_in
import ./notation { Mark, Subject }

pub type Style = brief | detailed

// A brief count or coefficient may be just its number, and then its `brief` words are empty.
pub data Wording { brief: Text, detailed: Text }

pub fn Wording.in_style(self, style: Style) -> Str {
  match style {
    :brief => @brief
    :detailed => @detailed
  }
}

// A tutor's speaking rules, ready to use.
pub type Rules { wordings: Map<Subject, Wording> }

pub fn Rules.built_in() -> Rules { Rules { wordings: Map() } }

// Returns none only for an element that has no name.
pub fn Rules.wording(self, subject: Subject) -> Wording? {
  if @wordings.get(subject) is some(wording) { return wording }

  match subject {
    :mark(mark) => {
      (brief, detailed) = built_in.words_for_mark(mark)
      Wording { brief, detailed }
    }
    :element(symbol) => {
      name = try built_in.element_names.get(symbol)
      Wording { brief: name, detailed: name }
    }
  }
}

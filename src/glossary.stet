// The words that can be written on an arrow, which the lexer has to know to tell them from
// formulas.

import ./built_in
import ./notation { Subject }

// Every glossary has the built-in words. `added` has those that the tutor gave a rule for.
pub data Glossary { added: Set<Subject> = Set() }

pub fn Glossary.has(self, subject: Subject) -> Bool {
  built_in.words_on_arrow.has(subject) or @added.has(subject)
}

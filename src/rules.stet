// Compiles a tutor's rules, and looks up the words to say for each symbol and name.

part letters, sounds, proofs/sounds

import ./ambiguity { Clash, can_be_told_apart, strung }
import ./built_in
import ./familiar { Group }
import ./glossary { Glossary }
import ./mistakes { Mistake }
import ./notation { Letter, Mark, Subject, Symbol }
import ./rule_file { Target }
import ./speech { is_said, with_number }
import ./wording { Style, Wording, heard }
import ./writing { is_letter, spells }

// A tutor's speaking rules, checked and ready to use.
pub type Rules {
  wordings: Map<Subject, Wording>,
  pub readonly groups: List<Group>,
  pub readonly glossary: Glossary,
  // A letter that isn't here can't be said.
  manners: Map<Letter, Manner> = Map(),
}
  claim every _, wording in @wordings { not wording.detailed.is_empty() }
  claim every subject, wording in @wordings {
    not wording.brief.is_empty() or subject is :mark(:count | :coefficient)
  }
  claim every group in @groups { group.atoms.all(atom => atom.can_be_named()) }

pub fn Rules.compile(file: [u8]) -> Rules {
  claim if succeeds {
    result.is_unambiguous(:brief) and result.is_unambiguous(:detailed)
  }

  claim if succeeds {
    result.tells_letters_apart(:brief) and result.tells_letters_apart(:detailed)
  }

  var rules = Rules { wordings: Map(), groups: [], glossary: Glossary {} }
  var lines = Map<Target, Size>()
  for rule in rule_file.parse(file) {
    if lines.get(rule.target) is some(earlier) {
      fail Mistake.repeated.with_detail(rule.line, "see line {earlier}")
    }

    lines[rule.target] = rule.line
    match rule.target {
      :symbol(subject) => {
        rules.wordings[subject] = rule.wording
        if subject is :keyword(_) | :unit(_) { rules.glossary.added.add(subject) }
      }
      :group(atoms, charge) =>
        rules.groups.push(Group { atoms, charge, wording: rule.wording, line: rule.line })
    }
  }

  rules.check_elements(lines)
  rules.check_start_and_end(lines)
  for at, style in Style.all {
    invariant every checked in Style.all[..at] { rules.is_unambiguous(checked) }

    rules.check_sounds(style, lines)
  }

  // What was checked in each style stays true, since manners change only how a letter is said.
  spec checked = rules
  rules.choose_manners()
  proof manners_change_no_phrase(checked, rules, :brief)
  proof manners_change_no_phrase(checked, rules, :detailed)
  rules
}

// A group with a mistyped element would silently never match.
fn Rules.check_elements(self, lines: Map<Target, Size>) {
  for target, line in lines {
    :group(atoms, _) = target else continue
    if atoms.first_where(atom => @wording(atom.subject) is none) is some(atom) {
      fail Mistake.bad_formula.with_detail(line, "{atom.subject.title()} isn't an element")
    }
  }
}

// Returns none only for an element, a keyword or a unit that has no words.
pub fn Rules.wording(self, subject: Subject) -> Wording? {
  // No rule can silence a count, a charge or a bracket in the detailed style.
  claim if subject is :mark(_) { result is some(wording) and not wording.detailed.is_empty() }

  // Nor can one leave a brief charge as a bare number, which would be heard as a count.
  claim if subject is :mark(mark) and mark is not :count | :coefficient {
    result is some(wording) and not wording.brief.is_empty()
  }

  // Nor a quantity, and a keyword is always heard.
  claim if subject is :keyword(_) | :unit(_) and result is some(wording) {
    not wording.brief.is_empty() and not wording.detailed.is_empty()
  }

  match subject {
    :mark(mark) => @mark_wording(mark)
    :element(symbol) => {
      if @wordings.get(subject) is some(wording) { return wording }
      name = try built_in.element_names.get(symbol)
      Wording { brief: name, detailed: name }
    }
    :keyword(_) | :unit(_) => {
      if @wordings.get(subject) is some(wording) { return wording }
      words = try built_in.words_on_arrow.get(subject)
      Wording { brief: words, detailed: words }
    }
  }
}

pub fn Rules.mark_wording(self, mark: Mark) -> Wording {
  if @wordings.get(:mark(mark)) is some(wording) { return wording }
  (brief, detailed) = built_in.words_for_mark(mark)
  Wording { brief, detailed }
}

// The brief style says a group's name in place of its atoms. The detailed style keeps the atoms,
// and says `opening` and `closing` around them.
pub data Naming { brief: Text, opening: Text, closing: Text }

pub fn Rules.naming(self, name: Wording) -> Naming {
  claim result.brief == name.brief
  claim @wording(:mark(:start)) is some(start)
    and result.opening == start.detailed + " " + name.detailed
  claim @wording(:mark(:end)) is some(end) and result.closing == end.detailed + " " + name.detailed

  Naming {
    brief: name.brief,
    opening: "{@mark_wording(:start).detailed} {name.detailed}",
    closing: "{@mark_wording(:end).detailed} {name.detailed}",
  }
}

// The words to say for each symbol.

import ./ambiguity
import ./built_in
import ./familiar { Group }
import ./mistakes { Mistake }
import ./notation { Mark, Subject }
import ./rule_file { Target }
import ./wording { Style, Wording, heard }

// A tutor's speaking rules, checked and ready to use.
pub type Rules { wordings: Map<Subject, Wording>, pub readonly groups: List<Group> }
  claim every _, wording in @wordings { not wording.detailed.is_empty() }
  claim every subject, wording in @wordings {
    not wording.brief.is_empty() or subject is :mark(:count | :coefficient)
  }

pub fn Rules.compile(file: [u8]) -> Rules {
  var rules = Rules { wordings: Map(), groups: [] }, lines = Map<Target, Size>()
  for rule in rule_file.parse(file) {
    if lines.get(rule.target) is some(earlier) {
      fail Mistake.repeated.with_detail(rule.line, "see line {earlier}")
    }

    lines[rule.target] = rule.line
    match rule.target {
      :symbol(subject) => rules.wordings[subject] = rule.wording
      :group(atoms, charge) =>
        rules.groups.push(Group { atoms, charge, wording: rule.wording, line: rule.line })
    }
  }

  rules.check_elements(lines)
  for style in Style.all { check_sounds(rules.vocabulary(style, lines), style) }
  rules
}

// A group with a mistyped element would silently never match.
fn Rules.check_elements(self, lines: Map<Target, Size>) {
  for target, line in lines {
    :group(atoms, _) = target else continue
    if atoms.first_where(atom => @wording(atom.subject) is none) is some(atom) {
      fail Mistake.bad_formula.with_detail(line, "{atom.subject.title()} isn't an element")
    }
  }
}

// Returns none only for an element that has no name.
pub fn Rules.wording(self, subject: Subject) -> Wording? {
  // No rule can silence a count, a charge or a bracket in the detailed style.
  claim if subject is :mark(_) { result is some(wording) and not wording.detailed.is_empty() }

  // Nor can one leave a brief charge as a bare number, which would be heard as a count.
  claim if subject is :mark(mark) and mark is not :count | :coefficient {
    result is some(wording) and not wording.brief.is_empty()
  }

  match subject {
    :mark(mark) => @mark_wording(mark)
    :element(symbol) => {
      if @wordings.get(subject) is some(wording) { return wording }
      name = try built_in.element_names.get(symbol)
      Wording { brief: name, detailed: name }
    }
  }
}

fn Rules.mark_wording(self, mark: Mark) -> Wording {
  if @wordings.get(:mark(mark)) is some(wording) { return wording }
  (brief, detailed) = built_in.words_for_mark(mark)
  Wording { brief, detailed }
}

// The brief style says a group's name in place of its atoms. The detailed style keeps the atoms,
// and says `opening` and `closing` around them.
pub data Naming { brief: Text, opening: Text, closing: Text }

pub fn Rules.naming(self, name: Wording) -> Naming {
  claim result.brief == name.brief
  claim @wording(:mark(:start)) is some(start)
    and result.opening == start.detailed + " " + name.detailed
  claim @wording(:mark(:end)) is some(end) and result.closing == end.detailed + " " + name.detailed

  Naming {
    brief: name.brief,
    opening: "{@mark_wording(:start).detailed} {name.detailed}",
    closing: "{@mark_wording(:end).detailed} {name.detailed}",
  }
}

// Something that can be said in one style. `line` is 0 if its words are built in.
type Entry { words: Text, meaning: Text, line: Size }

// Lists every phrase that a style can say, leaving out the numbers.
fn Rules.vocabulary(self, style: Style, lines: Map<Target, Size>) -> List<Entry> {
  var subjects = Set.of(@wordings.keys())
  for mark in Mark.all { subjects.add(:mark(mark)) }
  for symbol, _ in built_in.element_names { subjects.add(:element(symbol)) }

  var entries = List<Entry>()
  for subject in subjects {
    if subject is :mark(:start | :end) { continue }  // These are only said along with a name.
    if @wording(subject) is some(wording) and not wording.in_style(style).is_empty() {
      line = lines.get(:symbol(subject)) else 0
      entries.push(Entry { words: wording.in_style(style), meaning: subject.title(), line })
    }
  }

  for group in @groups {
    (naming, line) = (@naming(group.wording), group.line)
    meaning = "the group on line {line}"
    phrases: List<Text> = if style is :brief {
      [naming.brief]
    } else {
      [naming.opening, naming.closing]
    }

    for words in phrases { entries.push(Entry { words, meaning, line }) }
  }

  entries
}

// Speech is these phrases and numbers, and no phrase has a number in it. So if the phrases can
// always be told apart, a listener can always work out which symbols were spoken.
fn check_sounds(entries: [Entry], style: Style) {
  clash =
    ambiguity.find_clash(entries.map(entry => ambiguity.sound_of(heard(entry.words)))) else return

  var line: Size = 0
  for at in clash.first + clash.second { line = max(line, entries[at].line) }
  (first, second) = (listed(entries, clash.first), listed(entries, clash.second))
  fail Mistake.sounds_alike.with_detail(line, "in the {style.name} style, {first} and {second}")
}

fn listed(entries: [Entry], positions: [Size]) -> Text {
  proved require every at in positions { at < entries.size }

  positions.map(at => "\"{entries[at].words}\" for {entries[at].meaning}").join(" then ")
}

// The words to say for each symbol.

part letters, proofs/rules

import ./ambiguity { can_be_told_apart, strung }
import ./built_in
import ./familiar { Group }
import ./glossary { Glossary }
import ./mistakes { Mistake }
import ./notation { Letter, Mark, Subject, Symbol }
import ./rule_file { Target }
import ./speech { is_said }
import ./wording { Style, Wording, heard }
import ./writing { is_letter, spells }

// A tutor's speaking rules, checked and ready to use.
pub type Rules {
  wordings: Map<Subject, Wording>,
  pub readonly groups: List<Group>,
  pub readonly glossary: Glossary,
  // A letter that isn't here can't be said.
  manners: Map<Letter, Manner> = Map(),
}
  claim every _, wording in @wordings { not wording.detailed.is_empty() }
  claim every subject, wording in @wordings {
    not wording.brief.is_empty() or subject is :mark(:count | :coefficient)
  }
  claim every group in @groups { group.atoms.all(atom => atom.can_be_named()) }

pub fn Rules.compile(file: [u8]) -> Rules {
  claim if succeeds {
    result.is_unambiguous(:brief) and result.is_unambiguous(:detailed)
  }

  claim if succeeds {
    result.tells_letters_apart(:brief) and result.tells_letters_apart(:detailed)
  }

  var rules = Rules { wordings: Map(), groups: [], glossary: Glossary {} }
  var lines = Map<Target, Size>()
  for rule in rule_file.parse(file) {
    if lines.get(rule.target) is some(earlier) {
      fail Mistake.repeated.with_detail(rule.line, "see line {earlier}")
    }

    lines[rule.target] = rule.line
    match rule.target {
      :symbol(subject) => {
        rules.wordings[subject] = rule.wording
        if subject is :keyword(_) | :unit(_) { rules.glossary.added.add(subject) }
      }
      :group(atoms, charge) =>
        rules.groups.push(Group { atoms, charge, wording: rule.wording, line: rule.line })
    }
  }

  rules.check_elements(lines)
  rules.check_start_and_end(lines)
  for at, style in Style.all {
    invariant every checked in Style.all[..at] { rules.is_unambiguous(checked) }

    rules.check_sounds(style, lines)
  }

  // What was checked in each style stays true, since manners change only how a letter is said.
  spec checked = rules
  rules.choose_manners()
  proof manners_change_no_phrase(checked, rules, :brief)
  proof manners_change_no_phrase(checked, rules, :detailed)
  rules
}

// A group with a mistyped element would silently never match.
fn Rules.check_elements(self, lines: Map<Target, Size>) {
  for target, line in lines {
    :group(atoms, _) = target else continue
    if atoms.first_where(atom => @wording(atom.subject) is none) is some(atom) {
      fail Mistake.bad_formula.with_detail(line, "{atom.subject.title()} isn't an element")
    }
  }
}

// The search for phrases that sound alike would find this too, but would blame a group. These words
// are only said around a name, in the detailed style.
fn Rules.check_start_and_end(self, lines: Map<Target, Size>) {
  (start, end) = (@mark_wording(:start).detailed, @mark_wording(:end).detailed)
  if @groups.is_empty() or heard(start) != heard(end) { return }

  line = max(lines.get(:symbol(:mark(:start))) else 0, lines.get(:symbol(:mark(:end))) else 0)
  fail Mistake.sounds_alike.with_detail(
    line,
    "in the detailed style, \"{start}\" for start and \"{end}\" for end",
  )
}

// Returns none only for an element, a keyword or a unit that has no words.
pub fn Rules.wording(self, subject: Subject) -> Wording? {
  // No rule can silence a count, a charge or a bracket in the detailed style.
  claim if subject is :mark(_) { result is some(wording) and not wording.detailed.is_empty() }

  // Nor can one leave a brief charge as a bare number, which would be heard as a count.
  claim if subject is :mark(mark) and mark is not :count | :coefficient {
    result is some(wording) and not wording.brief.is_empty()
  }

  // Nor a quantity, and a keyword is always heard.
  claim if subject is :keyword(_) | :unit(_) and result is some(wording) {
    not wording.brief.is_empty() and not wording.detailed.is_empty()
  }

  match subject {
    :mark(mark) => @mark_wording(mark)
    :element(symbol) => {
      if @wordings.get(subject) is some(wording) { return wording }
      name = try built_in.element_names.get(symbol)
      Wording { brief: name, detailed: name }
    }
    :keyword(_) | :unit(_) => {
      if @wordings.get(subject) is some(wording) { return wording }
      words = try built_in.words_on_arrow.get(subject)
      Wording { brief: words, detailed: words }
    }
  }
}

pub fn Rules.mark_wording(self, mark: Mark) -> Wording {
  if @wordings.get(:mark(mark)) is some(wording) { return wording }
  (brief, detailed) = built_in.words_for_mark(mark)
  Wording { brief, detailed }
}

// The brief style says a group's name in place of its atoms. The detailed style keeps the atoms,
// and says `opening` and `closing` around them.
pub data Naming { brief: Text, opening: Text, closing: Text }

pub fn Rules.naming(self, name: Wording) -> Naming {
  claim result.brief == name.brief
  claim @wording(:mark(:start)) is some(start)
    and result.opening == start.detailed + " " + name.detailed
  claim @wording(:mark(:end)) is some(end) and result.closing == end.detailed + " " + name.detailed

  Naming {
    brief: name.brief,
    opening: "{@mark_wording(:start).detailed} {name.detailed}",
    closing: "{@mark_wording(:end).detailed} {name.detailed}",
  }
}

// What a phrase stands for. A name is that of the group at this position, and in the detailed style
// it's said at the group's start. An amount is a count or a coefficient along with its number,
// which is a letter or else digits. Any other symbol that has a number is `with_digits`.
type Meaning =
  | symbol(Subject)
  | name(Size)
  | end_of_name(Size)
  | amount(Mark, Letter?)
  | with_digits(Subject)

// Which numbers a string of phrases has: none, only those of counts and coefficients, or all.
type Numbers = left_out | amounts | all

spec fn Meaning.is_included(self, numbers: Numbers) -> Bool {
  match self {
    :amount(_, _) => numbers is not :left_out
    :with_digits(_) => numbers is :all
    :symbol(:mark(:count | :coefficient)) => numbers is :left_out
    :symbol(subject) => numbers is not :all or not has_digits(subject)
    :name(_) | :end_of_name(_) => true
  }
}

// Whether two strings of phrases, however long, sound the same only if they mean the same.
pub spec fn Rules.is_unambiguous(self, style: Style) -> Bool {
  @tells_phrases_apart(style, :left_out)
}

spec fn Rules.tells_phrases_apart(self, style: Style, numbers: Numbers) -> Bool {
  every first: List<Meaning>, second: List<Meaning> {
    if @can_say(first, style, numbers) and @can_say(second, style, numbers) and first != second {
      @said(first, style) != @said(second, style)
    }
  }
}

spec fn Rules.can_say(self, meanings: [Meaning], style: Style, numbers: Numbers) -> Bool {
  every meaning in meanings {
    meaning.is_included(numbers) and @words_for(meaning, style) is not none
  }
}

spec fn Rules.said(self, meanings: [Meaning], style: Style) -> [u8] {
  meaning = meanings.first() else return []
  words = @words_for(meaning, style) else return []
  sound(words).bytes + @said(meanings[1..], style)
}

// Returns none if the style has no such phrase, or says only its number.
spec fn Rules.words_for(self, meaning: Meaning, style: Style) -> Text? {
  match (meaning, style) {
    (:symbol(:mark(:start | :end)), _) | (:end_of_name(_), :brief) => none
    (:symbol(subject), _) => {
      wording = try @wording(subject)
      if wording.in_style(style).is_empty() { none } else { wording.in_style(style) }
    }
    (:name(at), :brief) => @naming((try @groups.get(at)).wording).brief
    (:name(at), :detailed) => @naming((try @groups.get(at)).wording).opening
    (:end_of_name(at), :detailed) => @naming((try @groups.get(at)).wording).closing
    (:amount(mark, letter), _) => @amount_words(mark, letter, style)
    (:with_digits(subject), _) => @words_with_digits(subject, style)
  }
}

// Something that can be said in one style. `line` is 0 if its words are built in.
type Entry { words: Text, meaning: Meaning, line: Size }

fn Entry.title(self) -> Text {
  if @meaning is :symbol(subject) { subject.title() } else { "the group on line {@line}" }
}

// Lists every phrase that a style can say, leaving out the numbers.
fn Rules.vocabulary(self, style: Style, lines: Map<Target, Size>) -> List<Entry> {
  claim @is_listed_in(result, style, :left_out)

  var subjects = Set.of(@wordings.keys())
  for mark in Mark.all { subjects.add(:mark(mark)) }
  for symbol, _ in built_in.element_names { subjects.add(:element(symbol)) }
  for subject, _ in built_in.words_on_arrow { subjects.add(subject) }

  // Those are all the subjects that have words.
  prove every mark: Mark { subjects.has(:mark(mark)) }
  prove every subject, _ in @wordings { subjects.has(subject) }
  prove every symbol, _ in built_in.element_names { subjects.has(:element(symbol)) }
  prove every subject, _ in built_in.words_on_arrow { subjects.has(subject) }
  prove every subject: Subject { @wording(subject) is none or subjects.has(subject) }

  var entries = List<Entry>()
  for subject in subjects {
    invariant every done in subjects {
      _rest.has(done) or @has_entry(entries, :symbol(done), style)
    }

    if subject is :mark(:start | :end) { continue }  // These are only said along with a name.
    if @wording(subject) is some(wording) and not wording.in_style(style).is_empty() {
      line = lines.get(:symbol(subject)) else 0
      entries.push(Entry { words: wording.in_style(style), meaning: :symbol(subject), line })
    }
  }

  for at, group in @groups {
    invariant every subject: Subject { @has_entry(entries, :symbol(subject), style) }
    invariant every done: Size {
      if done < at {
        @has_entry(entries, :name(done), style) and @has_entry(entries, :end_of_name(done), style)
      }
    }

    (naming, line) = (@naming(group.wording), group.line)
    if style is :brief {
      entries.push(Entry { words: naming.brief, meaning: :name(at), line })
    } else {
      entries.push(Entry { words: naming.opening, meaning: :name(at), line })
      entries.push(Entry { words: naming.closing, meaning: :end_of_name(at), line })
    }
  }

  prove every subject: Subject { @has_entry(entries, :symbol(subject), style) }
  prove every at: Size { @has_entry(entries, :name(at), style) } by { cases at < @groups.size }
  prove every at: Size { @has_entry(entries, :end_of_name(at), style) } by {
    cases at < @groups.size
  }

  entries
}

// Speech is these phrases and numbers, and no phrase has a number in it. So if the phrases can
// always be told apart, a listener can always work out which symbols were spoken.
fn Rules.check_sounds(self, style: Style, lines: Map<Target, Size>) {
  claim if succeeds { @is_unambiguous(style) }

  entries = @vocabulary(style, lines)
  sounds = entries.map(entry => sound(entry.words))
  clash = ambiguity.find_clash(sounds) else {
    proof search_covers_all(self, entries, sounds, style, :left_out)
    return
  }

  var line: Size = 0
  for at in clash.first + clash.second { line = max(line, entries[at].line) }
  (first, second) = (listed(entries, clash.first), listed(entries, clash.second))
  fail Mistake.sounds_alike.with_detail(line, "in the {style.name} style, {first} and {second}")
}

fn sound(words: Str) -> Text { ambiguity.sound_of(heard(words)) }

fn listed(entries: [Entry], positions: [Size]) -> Text {
  proved require every at in positions { at < entries.size }

  positions.map(at => "\"{entries[at].words}\" for {entries[at].title()}").join(" then ")
}

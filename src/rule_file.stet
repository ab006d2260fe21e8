// Reads a tutor's rule file, which has a rule on each line:
//
//     KIND SUBJECT: words for both styles
//     KIND SUBJECT: brief words | detailed words

import unicode

import ./built_in
import ./grammar
import ./lexer
import ./mistakes { Mistake }
import ./notation { Mark, Role, Subject, Symbol, main_spelling }
import ./wording { Wording, find_number, find_unspeakable, heard }

// What a rule gives words to. A group has its atoms, and its charge if it's an ion.
pub type Target = symbol(Subject) | group(List<Symbol>, Symbol?)

pub data Rule { line: Size, target: Target, wording: Wording }
  where not wording.detailed.is_empty()
    and (not wording.brief.is_empty() or target is :symbol(:mark(:count | :coefficient)))
    and if target is :group(atoms, _) { atoms.all(atom => atom.can_be_named()) }

// Some editors begin a file with a byte order mark.
const byte_order_mark = "\u{feff}"

// A comment would swallow the rules after any of these that wasn't taken to end its line.
const other_line_ends: List<Text> = [
  "\r\n",
  "\r",
  "\u{b}",
  "\u{c}",
  "\u{85}",
  "\u{2028}",
  "\u{2029}",
]

pub fn parse(file: [u8]) -> List<Rule> {
  var contents = copy (file.strip_prefix(byte_order_mark) else file)
  for line_end in other_line_ends { contents = contents.replace(line_end, "\n") }

  var rules = List<Rule>()
  for index, bytes in contents.split('\n').list() {
    line = index + 1
    text = bytes.utf8() else fail Mistake.not_utf8.on(line)
    (before_comment, _) = text.cut('#')
    if not unicode.trim(before_comment).is_empty() { rules.push(parse_rule(before_comment, line)) }
  }

  rules
}

fn parse_rule(text: Str, line: Size) -> Rule {
  (heading, some(words)) = text.cut(':') else fail Mistake.bad_layout.on(line)
  [kind, name] = unicode.words(heading) else fail Mistake.bad_layout.on(line)
  target = parse_target(kind, name, line)
  wording = parse_wording(words, line)

  is_number = target is :symbol(:mark(:count | :coefficient))
  if wording.detailed.is_empty() or (wording.brief.is_empty() and not is_number) {
    fail Mistake.no_words.on(line)
  }

  Rule { line, target, wording }
}

fn parse_target(kind: Str, name: Str, line: Size) -> Target {
  subject = match kind {
    "ion" | "group" => return parse_group(name, kind == "ion", line)
    "element" => written_subject(name, [:element])
    "bracket" => written_subject(name, [:open, :close])
    "arrow" => written_subject(name, [:arrow])
    "state" => written_subject(name, [:state])
    "condition" => keyword_subject(name)
    "unit" => unit_subject(name)
    "word" => named_subject(name)
    else => fail Mistake.unknown_kind.on(line)
  }

  :symbol(subject else fail Mistake.unknown_subject.with_detail(line, name))
}

fn parse_group(text: Str, is_ion: Bool, line: Size) -> Target {
  no_letters = "a rule can't have n or x for a number"
  formula = grammar.parse(text) catch e {
    // The advice to write `Cₙ` is no use in a rule.
    detail: Str = if e.flaw is :copernicium_or_carbon { no_letters } else { e.message }
    fail Mistake.bad_formula.with_detail(line, detail)
  }

  var atoms = formula.tokens.map(token => token.symbol)
  if atoms.any(atom => atom.letter() is not none) {
    fail Mistake.bad_formula.with_detail(line, no_letters)
  }

  if atoms.any(atom => not atom.can_be_named()) {
    fail Mistake.bad_formula.with_detail(line, "give only its atoms and its charge")
  }

  has_charge = atoms.last() is some(last) and last.role() is :charge
  if has_charge != is_ion {
    fail Mistake.bad_formula.with_detail(line, "an ion has a charge, and a group has none")
  }

  charge = if has_charge { atoms.pop() } else { none }
  :group(atoms, charge)
}

// A subject is written as it would be in an equation, and one spelling stands for all of them.
fn written_subject(text: Str, roles: [Role]) -> Subject? {
  tokens = lexer.tokenize(text) catch _ { return none }
  [token] = tokens else return none
  if roles.has(token.symbol.role()) { token.symbol.subject } else { none }
}

fn named_subject(name: Str) -> Subject? {
  mark = try Mark.from_name(name)
  if mark.role is :open | :close | :arrow | :state { none } else { :mark(mark) }
}

fn keyword_subject(written: Str) -> Subject? {
  name = main_spelling(written)
  if is_alphabetic(name.trim_suffix(".")) { :keyword(name) } else { none }
}

fn unit_subject(name: Str) -> Subject? {
  if is_alphabetic(name) or built_in.words_on_arrow.has(:unit(name)) { :unit(name) } else { none }
}

fn is_alphabetic(text: Str) -> Bool { not text.is_empty() and text.bytes.all(c => c.is_letter()) }

fn parse_wording(text: Str, line: Size) -> Wording {
  match text.split('|').list() {
    [both] => Wording { brief: parse_words(both, line), detailed: parse_words(both, line) }
    [brief, detailed] => Wording {
      brief: parse_words(brief, line),
      detailed: parse_words(detailed, line),
    }
    else => fail Mistake.bad_layout.on(line)
  }
}

fn parse_words(text: Str, line: Size) -> Text {
  words = unicode.words(text).join(" ")
  if find_unspeakable(words) is some(c) {
    fail Mistake.not_words.with_detail(line, "remove {described(c)}")
  }

  if find_number(words) is some(word) { fail Mistake.number_in_words.with_detail(line, word) }
  if heard(words).is_empty() { "" } else { words }
}

fn described(c: Char) -> Text {
  is_visible = unicode.is_printable(c) and not unicode.is_default_ignorable(c)
  if is_visible { "the {c}" } else { "the hidden character U+{Int(c).hex(4).upper_ascii()}" }
}

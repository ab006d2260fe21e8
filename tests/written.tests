// Writes equations in every notation, notes what each piece means and where it went, and compares
// that with what the library says. The expected words are written out here, and not looked up.

import ../chemspeak { Reading, compile, read, whole }
import ../src/flaws { EquationError, Flaw }
import ../src/notation { Span }
import ../src/speech { Phrase }
import ../src/wording { Style }
import ./helpers { no_rules, part_speech, walk, whole_speech }

const rule_text = """
  ion OH^-: hydroxide
  ion HO2^+: cation
  group CO: carbonyl
  group Co(OH)2: pink
  """

table Element | symbol: Str {
  hydrogen    | "H"
  oxygen      | "O"
  carbon      | "C"
  cobalt      | "Co"
}

table Shape | left: Str | right: Str {
  round     | "("       | ")"
  square    | "["       | "]"
  curly     | "\{"      | "}"
}

table Joint     | spelling: Str | words: Str {
  plus          | "+"           | "plus"
  dot           | "·"           | "combined with"
  arrow         | "->"          | "reacts to give"
  long_arrow    | "-->"         | "reacts to give"
  backward      | "<-"          | "is formed from"
  resonance     | "<->"         | "is in resonance with"
  typed_balance | "<=>"         | "is in equilibrium with"
  equals        | "="           | "is equal to"
  balance       | "⇌"           | "is in equilibrium with"
}

table Gap  | spelling: Str {
  tight    | ""
  space    | " "
  no_break | "\u{a0}"
}

// How the text before a joint ends. A formula is `closed` by a charge that isn't bare.
type Ending = atom | plain_count | bare_plus | bare_minus | closed | state

// Why a joint can't touch the formula before it, by the rules in NOTES.md and README.md.
table flaw_if_touching(ending: Ending, joint: Joint, after: Gap) -> Flaw? {
  :plain_count | :plus                 | :space or :no_break => :count_or_charge
  :plain_count | :plus                 | :tight              => :charge_or_sum
  :atom        | :plus                 | :space or :no_break => :stray_space
  :bare_plus   | :plus                 | _                   => :bad_charge
  :plain_count | :long_arrow           | _                   => :count_or_charge
  :atom        | :long_arrow           | _                   => :bad_charge
  :bare_minus  | :arrow or :long_arrow | _                   => :bad_charge
  :state       | _                     | _                   => none
  _            | :equals               | _                   => :bond
  _            | _                     | _                   => none
}

type Number = Int where 1 <= it <= 12
type ChargeForm = caret | braces | raised | bare
type Charge { size: Number, is_positive: Bool, form: ChargeForm }
type Count { size: Number, is_lowered: Bool }

// An atom, with any brackets that open before it and close after it.
type Unit { opens: Shape?, element: Element, count: Count?, closes: Bool, group_count: Count? }
type Units = List<Unit> where 1 <= it.size <= 5

type Term {
  before: Gap,
  joint: Joint,
  after: Gap,
  coefficient: Number?,
  units: Units,
  charge: Charge?,
  is_gas: Bool,
}

type Terms = List<Term> where 1 <= it.size <= 3

type Writer { text: Text = "", expected: List<(Text, Span)> = [], ending: Ending = :closed }

fn Writer.write(edit self, spelling: Str, words: Str, ending: Ending = :atom) {
  @expected.push((words, Span { start: @text.size, end: @text.size + spelling.size }))
  @text.add(spelling)
  @ending = ending
}

fn in_digits(number: Number, digits: Str) -> Text {
  Text.from_chars("{number}".bytes.map(digit => digits.char_list()[digit - '0']))
}

fn Writer.write_count(edit self, count: Count?) {
  Count { size, is_lowered } = count else return
  if is_lowered {
    @write(in_digits(size, "₀₁₂₃₄₅₆₇₈₉"), "count {size}")
  } else {
    @write("{size}", "count {size}", :plain_count)
  }
}

fn Writer.write_charge(edit self, charge: Charge) {
  (sign, raised_sign) = if charge.is_positive { ("+", "⁺") } else { ("-", "⁻") }
  spelling = match charge.form {
    :bare if charge.size == 1 and @ending is not :plain_count => "{sign}"
    :raised => "{in_digits(charge.size, "⁰¹²³⁴⁵⁶⁷⁸⁹")}{raised_sign}"
    :braces => "^\{{charge.size}{sign}}"
    else => "^{charge.size}{sign}"
  }

  @write(
    spelling,
    "{if charge.is_positive { "positive" } else { "negative" }} charge {charge.size}",
    match spelling {
      "+" => :bare_plus
      "-" => :bare_minus
      else => :closed
    },
  )
}

fn Writer.write_formula(edit self, units: [Unit]) {
  var unclosed = List<Shape>()
  for unit in units {
    if unit.opens is some(shape) {
      @write(shape.left, "open {shape.name} bracket")
      unclosed.push(shape)
    }

    @write(unit.element.symbol, unit.element.name)
    @write_count(unit.count)
    if unit.closes and unclosed.pop() is some(shape) {
      @write(shape.right, "close {shape.name} bracket")
      @write_count(unit.group_count)
    }
  }

  for shape in reverse unclosed { @write(shape.right, "close {shape.name} bracket") }
}

fn Writer.write_joint(edit self, before: Gap, joint: Joint, after: Gap) {
  @text.add(before.spelling)
  @write(joint.spelling, joint.words)
  @text.add(after.spelling)
}

fn Joint.is_arrow(self) -> Bool { self is not :plus | :dot }

// Whether a term begins with square brackets, and has more than a charge or a state after the
// first pair, or nothing.
fn Term.is_like_conditions(self, has_state: Bool) -> Bool {
  if @coefficient is not none or @units[0].opens != :square { return false }

  var formula = Writer {}, outermost = "", depth = 0
  formula.write_formula(@units)
  for c in formula.text.chars {
    if c == ']' { depth -= 1 }
    if depth == 0 { outermost.push_char(c) }
    if c == '[' { depth += 1 }
  }

  outermost != "[]" or (@charge is none and not has_state)
}

// Puts a space beside a joint that would be refused without one. The refusals have their own test.
fn written(terms: [Term]) -> Writer {
  var writer = Writer {}
  for at, term in terms {
    has_state = term.is_gas and terms.get(at + 1)?.joint != :dot
    if at > 0 {
      is_like_salt =
        writer.ending is :atom and term.joint is :plus and term.charge?.is_positive == false
      may_touch =
        flaw_if_touching(writer.ending, term.joint, term.after) is none and not is_like_salt
      before = if term.before is :tight and not may_touch { :space } else { term.before }
      is_in_doubt = term.joint.is_arrow() and term.is_like_conditions(has_state)
      after = if term.after is :tight and is_in_doubt { :space } else { term.after }
      writer.write_joint(before, term.joint, after)
    }

    if term.coefficient is some(number) { writer.write("{number}", "coefficient {number}") }
    writer.write_formula(term.units)
    if term.charge is some(charge) { writer.write_charge(charge) }
    if has_state { writer.write("(g)", "as a gas", :state) }
  }

  writer
}

// The words and source of each phrase, apart from familiar names.
fn symbols_spoken(reading: Reading, part: Size, style: Style) -> List<(Text, Span)> {
  said = part_speech(reading, part, style)
  said.phrases
    .filter(phrase => phrase.role is not :name)
    .map(phrase => (phrase.words, phrase.source))
}

fn is_within(inner: Span, outer: Span) -> Bool {
  outer.start <= inner.start and inner.end <= outer.end
}

fn source_of(reading: Reading, part: Size) -> Span {
  reading.describe(part)?.source else panic("no such part")
}

const rules = compile(rule_text)

test "the detailed style says just what was written, for the whole and for each part" (
  terms: Terms,
) {
  writer = written(terms)
  reading = read(rules, writer.text)
  expect symbols_spoken(reading, whole, :detailed) == writer.expected

  for visit in walk(reading) {
    expect symbols_spoken(reading, visit.part, :detailed)
      == writer.expected.filter(((_, span)) => is_within(span, visit.about.source))
  }
}

// Every way that a formula can end.
fn endings() -> List<Writer> {
  var atom = Writer {}, group = Writer {}, electron = Writer {}
  atom.write("Co", "cobalt")
  group.write_formula([
    Unit { opens: :square, element: :oxygen, count: none, closes: true, group_count: none },
  ])
  electron.write("e", "electron")

  var neutral: List<Writer> = [atom, group, electron]
  for uncounted in [atom, group] {
    for is_lowered in [false, true] {
      var counted = copy uncounted
      counted.write_count(Count { size: 3, is_lowered })
      neutral.push(counted)
    }
  }

  for (spelling, ending) in [("n", Ending.plain_count), ("ₙ", Ending.atom)] {
    var counted = copy group
    counted.write(spelling, "count n", ending)
    neutral.push(counted)
  }

  var all = copy neutral
  for formula in neutral {
    var gas = copy formula
    gas.write("(g)", "as a gas", :state)
    all.push(gas)
    for form in ChargeForm.all {
      for is_positive in [false, true] {
        var ion = copy formula
        ion.write_charge(Charge { size: 1, is_positive, form })
        all.push(ion)
      }
    }
  }

  all
}

// Every way that a formula can begin, as spellings and their words.
const beginnings: List<List<(Text, Text)>> = [
  [("O", "oxygen")],
  [("e", "electron"), ("-", "negative charge 1")],
  [("2", "coefficient 2"), ("O", "oxygen")],
  [("x", "coefficient x"), ("O", "oxygen")],
  [("n", "coefficient n"), ("e", "electron"), ("-", "negative charge 1")],
  [("0.5", "coefficient 0.5"), ("O", "oxygen")],
  [("1", "coefficient 1"), ("/2", "over 2"), ("O", "oxygen")],
  [("(", "open round bracket"), ("O", "oxygen"), (")", "close round bracket")],
  [("[", "open square bracket"), ("O", "oxygen"), ("]", "close square bracket")],
  [("\{", "open curly bracket"), ("O", "oxygen"), ("}", "close curly bracket")],
]

test "however a plus or an arrow is spaced, it's read as it was meant or else refused" {
  (before, joint, after) = (each(Gap.all), each(Joint.all), each(Gap.all))
  for left in endings() {
    // A state ends its formula, so no dot can follow it.
    flaw = if joint is :dot and left.text.ends_with("(g)") {
      Flaw.out_of_place
    } else if before is :tight {
      flaw_if_touching(left.ending, joint, after)
    } else {
      none
    }

    for right in beginnings {
      var writer = copy left
      writer.write_joint(before, joint, after)
      for (spelling, words) in right { writer.write(spelling, words) }

      // A doubtful bracket is found before a bond is, but after a doubtful sign.
      is_in_doubt = joint.is_arrow() and after is :tight and right[0].0 == "["
      if is_in_doubt and flaw is none | some(:bond) {
        expect read(rules, writer.text) fails EquationError { flaw: :conditions_or_formula, .. }
        continue
      }

      reading = read(rules, writer.text) catch e {
        // In `Co+ 2O`, the space is fine, but a coefficient can't follow a charge.
        is_misplaced = flaw == :stray_space and right[0].1.starts_with("coefficient")
        expect e.flaw == if is_misplaced { :out_of_place } else { flaw }
        continue
      }

      expect flaw is none
      expect symbols_spoken(reading, whole, :detailed) == writer.expected
    }
  }
}

test "in the brief style, each thing written is in exactly one phrase" (terms: Terms) {
  writer = written(terms)
  said = whole_speech(writer.text, rules, :brief)
  for (_, span) in writer.expected {
    expect said.phrases.count(phrase => is_within(span, phrase.source)) == 1
  }
}

// How a detailed phrase begins, and what the brief style says in place of that.
const shortenings: List<(Text, Text)> = [
  ("count ", ""),
  ("coefficient ", ""),
  ("positive charge", "charge plus"),
  ("negative charge", "charge minus"),
  ("open round bracket", "open"),
  ("close round bracket", "close"),
  ("open square bracket", "open square"),
  ("close square bracket", "close square"),
  ("open curly bracket", "open curly"),
  ("close curly bracket", "close curly"),
  ("as a gas", "gas"),
  ("combined with", "dot"),
  ("reacts to give", "gives"),
  ("is formed from", "from"),
  ("is in resonance with", "resonates with"),
  ("is in equilibrium with", "in equilibrium with"),
  ("is equal to", "equals"),
]

fn shortened(detailed: Str) -> Text {
  for (long, short) in shortenings {
    if detailed.strip_prefix(long) is some(number) { return short + number }
  }

  detailed
}

table Name  | atoms: Str {
  hydroxide | "oxygen, hydrogen"
  cation    | "hydrogen, oxygen, count 2"
  carbonyl  | "carbon, oxygen"
  pink      | "cobalt, open round bracket, oxygen, hydrogen, close round bracket, count 2"
}

// Expects the phrases to use up what was written, a symbol or a name at a time.
fn check_brief(phrases: [Phrase], expected: [(Text, Span)]) {
  var at: Size = 0
  for phrase in phrases {
    pieces = expected[at..].filter(((_, span)) => is_within(span, phrase.source))
    expect phrase.source == Span { start: expected[at].1.start, end: pieces[pieces.size - 1].1.end }
    at += pieces.size

    detailed = pieces.map(piece => piece.0).join(", ")
    if Name.from_name(phrase.words) is some(name) {
      is_counted = expected.get(at) is some((next, _)) and next.starts_with("count")
      expect detailed
        == if is_counted {
          "open round bracket, {name.atoms}, close round bracket"
        } else {
          "{name.atoms}"
        }
    } else {
      expect pieces.size == 1 and phrase.words == shortened(detailed)
    }
  }

  expect at == expected.size
}

fn check_brief_parts(writer: Writer) {
  reading = read(rules, writer.text)
  for visit in walk(reading) {
    said = part_speech(reading, visit.part, :brief)
    source = visit.about.source
    check_brief(said.phrases, writer.expected.filter(((_, span)) => is_within(span, source)))
  }
}

test "the brief style says just what was written, for the whole and for each part" (terms: Terms) {
  check_brief_parts(written(terms))
}

// Generated equations seldom have a name, so this puts one among every kind of neighbor.
test "the brief style keeps the counts, charges and brackets around a name" {
  two = Count { size: 2, is_lowered: false }
  atom = Unit { opens: none, element: :carbon, count: none, closes: false, group_count: none }
  var writer = Writer {}
  writer.write_formula([
    Unit {
      ..atom,
      opens: each(none, Shape.round),
      element: each(Element.carbon, :cobalt),
      count: each(none, two),
    },
    Unit { ..atom, opens: each(none, Shape.round, Shape.square), element: :oxygen },
    Unit {
      ..atom,
      element: :hydrogen,
      count: each(none, two),
      closes: true,
      group_count: each(none, two),
    },
  ])

  if each(false, true) {
    writer.write_charge(Charge { size: 2, is_positive: false, form: :caret })
  }

  check_brief_parts(writer)
}

test "the voice gets the words for all that was written, and no others" (terms: Terms) {
  writer = written(terms)
  reading = read(no_rules, writer.text)
  expect reading.speak(whole, :brief)?.words
    == writer.expected.map(piece => shortened(piece.0)).join(" ")
  expect reading.speak(whole, :detailed)?.words.replace(",", "")
    == writer.expected.map(piece => piece.0).join(" ")
}

test "exploring reaches every part once, and every atom, and each move can be undone" (
  terms: Terms,
) {
  writer = written(terms)
  reading = read(rules, writer.text)
  parts = walk(reading).map(visit => visit.part)
  expect parts == List.filled_by(parts.size, at => at) and reading.describe(parts.size) is none
  expect parts.count(part => reading.describe(part)?.kind == :atom)
    == terms.sum(term => term.units.size)

  for part in parts {
    if reading.step(part, :inward) is some(child) { expect reading.step(child, :outward) == part }
    if reading.step(part, :outward) is some(parent) {
      expect is_within(source_of(reading, part), source_of(reading, parent))
    }

    if reading.step(part, :next) is some(next) {
      expect reading.step(next, :previous) == part
      expect source_of(reading, part).end <= source_of(reading, next).start
    }
  }
}

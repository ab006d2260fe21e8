// Writes equations in every notation, notes what each piece means and where it went, and compares
// that with what the library says. The expected words are written out here, and not looked up.

import ../chemspeak { Reading, compile, read, whole }
import ../src/notation { Span }
import ../src/wording { Style }

const rule_text = """
  ion OH^-: hydroxide
  ion HO2^+: cation
  group CO: carbonyl
  group Co(OH)2: pink
  """

table Element | symbol: Str {
  hydrogen    | "H"
  oxygen      | "O"
  carbon      | "C"
  cobalt      | "Co"
}

table Shape | left: Str | right: Str {
  round     | "("       | ")"
  square    | "["       | "]"
  curly     | "\{"      | "}"
}

table Joint | spelling: Str | words: Str {
  plus      | "+"           | "plus"
  dot       | "·"           | "combined with"
  arrow     | "->"          | "reacts to give"
  balance   | "⇌"           | "is in equilibrium with"
}

type Number = Int where 1 <= it <= 12
type ChargeForm = caret | braces | raised | bare
type Charge { size: Number, is_positive: Bool, form: ChargeForm }
type Count { size: Number, is_lowered: Bool }

// An atom, with any brackets that open before it and close after it.
type Unit { opens: Shape?, element: Element, count: Count?, closes: Bool, group_count: Count? }
type Units = List<Unit> where 1 <= it.size <= 5
type Term { joint: Joint, coefficient: Number?, units: Units, charge: Charge?, is_gas: Bool }
type Terms = List<Term> where 1 <= it.size <= 3

type Writer { text: Text = "", expected: List<(Text, Span)> = [] }

fn Writer.write(edit self, spelling: Str, words: Str) {
  @expected.push((words, Span { start: @text.size, end: @text.size + spelling.size }))
  @text.add(spelling)
}

fn in_digits(number: Number, digits: Str) -> Text {
  Text.from_chars("{number}".bytes.map(digit => digits.char_list()[digit - '0']))
}

fn Writer.write_count(edit self, count: Count?) {
  Count { size, is_lowered } = count else return
  @write(in_digits(size, if is_lowered { "₀₁₂₃₄₅₆₇₈₉" } else { "0123456789" }), "count {size}")
}

fn Writer.write_charge(edit self, charge: Charge) {
  (sign, raised_sign) = if charge.is_positive { ("+", "⁺") } else { ("-", "⁻") }
  follows_digit = @text.bytes.last() is some('0'..='9')
  spelling = match charge.form {
    :bare if charge.size == 1 and not follows_digit => "{sign}"
    :raised => "{in_digits(charge.size, "⁰¹²³⁴⁵⁶⁷⁸⁹")}{raised_sign}"
    :braces => "^\{{charge.size}{sign}}"
    else => "^{charge.size}{sign}"
  }

  @write(
    spelling,
    "{if charge.is_positive { "positive" } else { "negative" }} charge {charge.size}",
  )
}

fn Writer.write_formula(edit self, units: [Unit]) {
  var unclosed = List<Shape>()
  for unit in units {
    if unit.opens is some(shape) {
      @write(shape.left, "open {shape.name} bracket")
      unclosed.push(shape)
    }

    @write(unit.element.symbol, unit.element.name)
    @write_count(unit.count)
    if unit.closes and unclosed.pop() is some(shape) {
      @write(shape.right, "close {shape.name} bracket")
      @write_count(unit.group_count)
    }
  }

  for shape in reverse unclosed { @write(shape.right, "close {shape.name} bracket") }
}

fn written(terms: [Term]) -> Writer {
  var writer = Writer {}
  for at, term in terms {
    if at > 0 {
      writer.text.add(" ")
      writer.write(term.joint.spelling, term.joint.words)
      writer.text.add("\u{a0}")
    }

    if term.coefficient is some(number) { writer.write("{number}", "coefficient {number}") }
    writer.write_formula(term.units)
    if term.charge is some(charge) { writer.write_charge(charge) }
    if term.is_gas and terms.get(at + 1)?.joint != :dot { writer.write("(g)", "as a gas") }
  }

  writer
}

// The words and source of each phrase, apart from familiar names.
fn symbols_spoken(reading: Reading, part: Size, style: Style) -> List<(Text, Span)> {
  speech = reading.speak(part, style) else panic("no such part")
  speech.phrases
    .filter(phrase => phrase.role is not :name)
    .map(phrase => (phrase.words, phrase.source))
}

fn is_within(inner: Span, outer: Span) -> Bool {
  outer.start <= inner.start and inner.end <= outer.end
}

fn parts_from(reading: Reading, part: Size) -> List<Size> {
  var parts: List<Size> = [part], child = reading.step(part, :inward)
  while child is some(id) {
    parts.append(parts_from(reading, id))
    child = reading.step(id, :next)
  }

  parts
}

fn source_of(reading: Reading, part: Size) -> Span {
  reading.describe(part)?.source else panic("no such part")
}

const rules = compile(rule_text)

test "the detailed style says just what was written, for the whole and for each part" (
  terms: Terms,
) {
  writer = written(terms)
  reading = read(rules, writer.text)
  expect symbols_spoken(reading, whole, :detailed) == writer.expected

  for part in parts_from(reading, whole) {
    source = source_of(reading, part)
    expect symbols_spoken(reading, part, :detailed)
      == writer.expected.filter(((_, span)) => is_within(span, source))
  }
}

test "in the brief style, each thing written is in exactly one phrase" (terms: Terms) {
  writer = written(terms)
  speech = read(rules, writer.text).speak(whole, :brief) else panic("no whole")
  for (_, span) in writer.expected {
    expect speech.phrases.count(phrase => is_within(span, phrase.source)) == 1
  }
}

test "exploring reaches every part once, and every atom, and each move can be undone" (
  terms: Terms,
) {
  writer = written(terms)
  reading = read(rules, writer.text)
  parts = parts_from(reading, whole)
  expect parts == List.filled_by(parts.size, at => at) and reading.describe(parts.size) is none
  expect parts.count(part => reading.describe(part)?.kind == :atom)
    == terms.sum(term => term.units.size)

  for part in parts {
    if reading.step(part, :inward) is some(child) { expect reading.step(child, :outward) == part }
    if reading.step(part, :outward) is some(parent) {
      expect is_within(source_of(reading, part), source_of(reading, parent))
    }

    if reading.step(part, :next) is some(next) {
      expect reading.step(next, :previous) == part
      expect source_of(reading, part).end <= source_of(reading, next).start
    }
  }
}

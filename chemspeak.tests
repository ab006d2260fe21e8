import ./src/built_in
import ./src/notation { Span }

fn brief(text: Str) -> Text { read(compile(""), text).speak(:brief).words }
fn detailed(text: Str) -> Text { read(compile(""), text).speak(:detailed).words }

test brief {
  "CO + Co"              => "carbon oxygen plus cobalt"
  "Fe^3+"                => "iron charge plus 3"
  "Fe3^+"                => "iron 3 charge plus 1"
  "2H2 + O2 -> 2H2O(l)"  => "2 hydrogen 2 plus oxygen 2 gives 2 hydrogen 2 oxygen liquid"
  "[Fe(CN)6]^4-"         => "open square iron open carbon nitrogen close 6 close square charge minus 4"
  "1/2 Cl2 + e- <=> Cl-" => "1 over 2 chlorine 2 plus electron charge minus 1 in equilibrium with chlorine charge minus 1"
}

test detailed {
  "Fe^3+"      => "iron, positive charge 3"
  "Fe3^+"      => "iron count 3, positive charge 1"
  "SO₄²⁻(aq)"  => "sulfur, oxygen count 4, negative charge 2, in aqueous solution"
  "Ca(OH)2"    => "calcium, open round bracket, oxygen, hydrogen, close round bracket count 2"
  "1/2 O2 → O" => "coefficient 1 over 2, oxygen count 2, reacts to give, oxygen"
  "KF·2H2O"    => "potassium, fluorine, combined with, coefficient 2, hydrogen count 2, oxygen"
}

test "each phrase points at the characters that it came from" {
  text = " 2 Fe₂^\{3+} ⇌ Cl−"
  phrases = read(compile(""), text).speak(each(Style.all)).phrases
  expect phrases.map(phrase => copy text[phrase.source.start..phrase.source.end])
    == ["2", "Fe", "₂", "^\{3+}", "⇌", "Cl", "−"]
}

test "an unknown element is refused" {
  expect read(compile(""), "NaCL") fails EquationError {
    flaw: :unknown_element,
    source: Span { start: 3, end: 4 },
    ..,
  }
}

test "every element has a name" {
  expect built_in.element_names.size == 118
  expect brief("HKAgWOg") == "hydrogen potassium silver tungsten oganesson"
}

const tutor_rules: [u8] = embed "examples/tutor.rules"

test "a tutor's words replace the built-in ones, in every spelling" {
  reading = read(compile(tutor_rules), "R(O)2 {each("->", "→")} Fe")
  expect reading.speak(:brief).words == "R open O close 2 makes iron"
  expect reading.speak(:detailed).words
    == "R group, open parenthesis, oxygen, close parenthesis count 2, reacts to make, iron"
}

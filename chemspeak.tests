import ./src/built_in
import ./src/notation { Span }

fn brief(text: Str) -> Text { read(compile(""), text).speak(:brief).words }
fn detailed(text: Str) -> Text { read(compile(""), text).speak(:detailed).words }

test brief {
  "CO + Co"              => "carbon oxygen plus cobalt"
  "Fe^3+"                => "iron charge plus 3"
  "Fe3^+"                => "iron 3 charge plus 1"
  "2H2 + O2 -> 2H2O(l)"  => "2 hydrogen 2 plus oxygen 2 gives 2 hydrogen 2 oxygen liquid"
  "[Fe(CN)6]^4-"         => "open square iron open carbon nitrogen close 6 close square charge minus 4"
  "1/2 Cl2 + e- <=> Cl-" => "1 over 2 chlorine 2 plus electron charge minus 1 in equilibrium with chlorine charge minus 1"
}

test detailed {
  "Fe^3+"      => "iron, positive charge 3"
  "Fe3^+"      => "iron count 3, positive charge 1"
  "SO₄²⁻(aq)"  => "sulfur, oxygen count 4, negative charge 2, in aqueous solution"
  "Ca(OH)2"    => "calcium, open round bracket, oxygen, hydrogen, close round bracket count 2"
  "1/2 O2 → O" => "coefficient 1 over 2, oxygen count 2, reacts to give, oxygen"
  "KF·2H2O"    => "potassium, fluorine, combined with, coefficient 2, hydrogen count 2, oxygen"
}

test "each phrase points at the characters that it came from" {
  text = " 2 Fe₂^\{3+} ⇌ Cl−"
  expect sources(text, each(Style.all)) == ["2", "Fe", "₂", "^\{3+}", "⇌", "Cl", "−"]
}

test "an unknown element is refused" {
  expect read(compile(""), "NaCL") fails EquationError {
    flaw: :unknown_element,
    source: Span { start: 3, end: 4 },
    ..,
  }
}

test "every element has a name" {
  expect built_in.element_names.size == 118
  expect brief("HKAgWOg") == "hydrogen potassium silver tungsten oganesson"
}

const tutor_rules: [u8] = embed "examples/tutor.rules"

test "a tutor's words replace the built-in ones, in every spelling" {
  reading = read(compile(tutor_rules), "R(O)2 {each("->", "→")} Fe")
  expect reading.speak(:brief).words == "R open O close 2 makes iron"
  expect reading.speak(:detailed).words
    == "R group, open parenthesis, oxygen, close parenthesis count 2, reacts to make, iron"
}

fn tutored(text: Str, style: Style) -> Text { read(compile(tutor_rules), text).speak(style).words }

test tutored {
  "NH4NO3", :brief       => "ammonium nitrate"
  "SO4^2- + SO3", :brief => "sulfate charge minus 2 plus S O 3"
  "Ca(OH)2", :brief      => "calcium hydroxide 2"
  "Ca(OH)", :brief       => "calcium open hydroxide close"
  "Ca[OH]2", :brief      => "calcium open square hydroxide close square 2"
  "Ca(OH^-)2", :brief    => "calcium open hydroxide charge minus 1 close 2"
  "(NH4NO3)2", :brief    => "open ammonium nitrate close 2"
  "HCO3^-", :detailed    => "start hydrogen carbonate, hydrogen, carbon, oxygen count 3, end hydrogen carbonate, negative charge 1"
  "Ca(OH)2", :detailed   => "calcium, open parenthesis, start hydroxide, oxygen, hydrogen, end hydroxide, close parenthesis count 2"
}

fn sources(text: Str, style: Style) -> List<Text> {
  phrases = read(compile(tutor_rules), text).speak(style).phrases
  phrases.map(phrase => copy text[phrase.source.start..phrase.source.end])
}

test "a name points at all the characters that it stands for" {
  expect sources("(NH₄)₂SO₄", :brief) == ["(NH₄)", "₂", "SO₄"]
  expect sources("K₂SO₄", :detailed) == ["K", "₂", "SO₄", "S", "O", "₄", "SO₄"]
}

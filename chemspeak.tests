import ./src/built_in
import ./src/notation { Span }
import ./src/speech { Phrase }
import ./tests/helpers { answer, no_rules, part_speech, sample, sample_with, walk, whole_speech }

fn brief(text: Str) -> Text { answer(text, no_rules, :brief) }
fn detailed(text: Str) -> Text { answer(text, no_rules, :detailed) }

test brief {
  "CO + Co"              => "carbon oxygen plus cobalt"
  "Fe^3+"                => "iron charge plus 3"
  "Fe3^+"                => "iron 3 charge plus 1"
  "2H2 + O2 -> 2H2O(l)"  => "2 hydrogen 2 plus oxygen 2 gives 2 hydrogen 2 oxygen liquid"
  "[Fe(CN)6]^4-"         => "open square iron open carbon nitrogen close 6 close square charge minus 4"
  "1/2 Cl2 + e- <=> Cl-" => "1 over 2 chlorine 2 plus electron charge minus 1 in equilibrium with chlorine charge minus 1"
}

test detailed {
  "Fe^3+"      => "iron, positive charge 3"
  "Fe3^+"      => "iron count 3, positive charge 1"
  "SO₄²⁻(aq)"  => "sulfur, oxygen count 4, negative charge 2, in aqueous solution"
  "Ca(OH)2"    => "calcium, open round bracket, oxygen, hydrogen, close round bracket count 2"
  "1/2 O2 → O" => "coefficient 1 over 2, oxygen count 2, reacts to give, oxygen"
  "KF·2H2O"    => "potassium, fluorine, combined with, coefficient 2, hydrogen count 2, oxygen"
}

test "each state and arrow has its own built-in words" {
  text = "H(s) -> H(l) <- H(g) <=> H(aq) ⇄ H <-> H = H"
  expect brief(text).replace("hydrogen", "H")
    == "H solid gives H liquid from H gas in equilibrium with H aqueous to and from H "
      + "resonates with H equals H"
  expect detailed(text).replace("hydrogen", "H")
    == "H, as a solid, reacts to give, H, as a liquid, is formed from, H, as a gas, "
      + "is in equilibrium with, H, in aqueous solution, gives and is formed from, H, "
      + "is in resonance with, H, is equal to, H"
}

test "each phrase points at the characters that it came from" {
  text = " 2 Fe₂^\{3+} ⇌ Cl−"
  expect sources(text, each(Style.all)) == ["2", "Fe", "₂", "^\{3+}", "⇌", "Cl", "−"]
}

test "an unknown element is refused" {
  expect read(no_rules, "NaCL") fails EquationError {
    flaw: :unknown_element,
    source: Span { start: 3, end: 4 },
    ..,
  }
}

test "every element has a name" {
  expect built_in.element_names.size == 118
  expect brief("HKAgWOg") == "hydrogen potassium silver tungsten oganesson"
}

test "a tutor's words replace the built-in ones, in every spelling" {
  text = "R(O)2 {each("->", "→")} Fe"
  expect answer(text) == "R open O close 2 makes iron"
  expect answer(text, sample, :detailed)
    == "R group, open parenthesis, oxygen, close parenthesis count 2, reacts to make, iron"
}

fn tutored(text: Str, style: Style) -> Text { answer(text, sample, style) }

test tutored {
  "NH4NO3", :brief       => "ammonium nitrate"
  "SO4^2- + SO3", :brief => "sulfate charge minus 2 plus S O 3"
  "Ca(OH)2", :brief      => "calcium hydroxide 2"
  "Ca(OH)", :brief       => "calcium open hydroxide close"
  "Ca[OH]2", :brief      => "calcium open square hydroxide close square 2"
  "Ca(OH^-)2", :brief    => "calcium open hydroxide charge minus 1 close 2"
  "(NH4NO3)2", :brief    => "open ammonium nitrate close 2"
  "NH4NO3", :detailed    => "start ammonium, nitrogen, hydrogen count 4, end ammonium, start nitrate, nitrogen, oxygen count 3, end nitrate"
  "HCO3^-", :detailed    => "start hydrogen carbonate, hydrogen, carbon, oxygen count 3, end hydrogen carbonate, negative charge 1"
  "Ca(OH)2", :detailed   => "calcium, open parenthesis, start hydroxide, oxygen, hydrogen, end hydroxide, close parenthesis count 2"
}

test "a plus between a plain count and a formula is refused" {
  expect answer(each("Fe3+(H2O)6", "Fe3+e-", "Cu2+2e- -> Cu")) == "charge_or_sum at 3 to 4"
  expect answer("H2+O2") == "charge_or_sum at 2 to 3"
  expect answer("Ca(OH)2+CO2") == "charge_or_sum at 7 to 8"
  expect answer("[Fe3+(H2O)6]Cl3") == "charge_or_sum at 4 to 5"
}

test "a plus that has no formula after it keeps its own message" {
  expect answer(each("Fe3+", "Fe3+ O2", "Fe3+(aq)")) == "count_or_charge at 2 to 4"
  expect answer("Fe3+>") == "unknown_character at 4 to 5"
}

test "a plus that touches no plain count can be a sum" {
  expect answer(each("H2 + O2", "H2 +O2", "H₂+O₂")) == "H 2 plus O 2"
  expect answer("Zn+2HCl") == "zinc plus 2 H chlorine"
  expect answer("H2(g)+O2(g)") == "H 2 gas plus O 2 gas"
  expect answer("Fe^3++e-") == "iron charge plus 3 plus electron charge minus 1"
  expect answer("Ag+(NH3)2") == "silver plus ammonia 2"
}

test "an ion in brackets isn't named as if it were a salt" {
  expect answer("[HSO4]^-") == "open square H S O 4 close square charge minus 1"
  expect answer("[FeOH]^2+") == "open square iron O H close square charge plus 2"
  expect answer("[Fe(HSO4)]^2+") == "open square iron open H S O 4 close close square charge plus 2"
  expect answer("[NH4Br]^+") == "open square N H 4 bromine close square charge plus 1"
}

test "all that's in a pair of brackets is named, and so is a salt in them that has no charge" {
  expect answer("[SO4]^2-") == "open square sulfate close square charge minus 2"
  expect answer("[Fe(OH)]^2+") == "open square iron open hydroxide close close square charge plus 2"
  expect answer("Ca(HSO4)2") == "calcium open H sulfate close 2"
}

test "naming the longer group corrects a misleading name" {
  expect answer("2KMnO4 -> K2MnO4 + MnO2 + O2")
    == "2 potassium permanganate makes potassium manganate plus manganese O 2 plus O 2"
  expect answer("Fe(SCN)3") == "iron thiocyanate 3"
  expect answer("[SCN]^-") == "open square thiocyanate close square charge minus 1"

  expect answer("C6H4(NO2)2") == "C 6 H 4 nitrite 2"
  corrected = sample_with("group C6H4(NO2)2: dinitrobenzene")
  expect answer("C6H4(NO2)2", corrected) == "dinitrobenzene"
}

test "an oxidation state is refused in any brackets, or in none" {
  expect answer(each("FeIII", "FeIII2O3", "MnVII")) == "oxidation_state at 2 to 5"
  expect answer(each("CrVI", "CsVI3")) == "oxidation_state at 2 to 4"
  expect answer("VIII") == "oxidation_state at 1 to 4"
  expect answer(each("Fe[III]", "Fe\{III}")) == "oxidation_state at 2 to 7"
}

test "iodine and vanadium are read where they spell no numeral after an element" {
  expect answer("CuI") == "copper iodine"
  expect answer("VI3") == "vanadium iodine 3"
  expect answer("BiVO4") == "bismuth vanadium O 4"
  expect answer("Cs(VI3)") == "caesium open vanadium iodine 3 close"
}

test "the limits are as README.md gives them" {
  expect answer("Mn+") == "manganese charge plus 1"
  expect answer("Fe+3(H2O)6") == "iron plus 3 water 6"
  expect answer("AcOH") == "actinium hydroxide"
  expect answer("CH2 = CH2") == "C H 2 equals C H 2"
  expect answer("Fe2IIO3") == "iron 2 iodine iodine O 3"
  expect answer("H2O(S)") == "H 2 O open S close"
}

test "of two mistakes, the one that's reported isn't always the earlier" {
  expect answer("Cn(O)n + Na+Cl-") == "charge_or_sum at 11 to 12"
  expect answer("Xx + Cn(O)n") == "copernicium_or_carbon at 5 to 7"
  expect answer("Cn(O)n ->[K + O] H") == "bad_condition at 12 to 13"
  expect answer("H ->[e- UV, K + O] H") == "bad_condition at 14 to 15"
  expect answer("H2 O + Fe3+") == "count_or_charge at 9 to 11"
}

test "only the detailed words for start and end are said around a name" {
  rules = compile("word start: a | begin\nword end: b | finish\ngroup H2O: water")
  expect answer("H2O", rules) == "water"
  expect answer("H2O", rules, :detailed) == "begin water, hydrogen count 2, oxygen, finish water"
}

fn sources(text: Str, style: Style) -> List<Text> {
  phrases = whole_speech(text, sample, style).phrases
  phrases.map(phrase => copy text[phrase.source.start..phrase.source.end])
}

test "a name points at all the characters that it stands for" {
  expect sources("(NH₄)₂SO₄", :brief) == ["(NH₄)", "₂", "SO₄"]
  expect sources("K₂SO₄", :detailed) == ["K", "₂", "SO₄", "S", "O", "₄", "SO₄"]
}

test "the words around conditions point at their brackets and commas" {
  expect sources("C ->[ Pt , K ][O] O ->[][e] S", each(Style.all)).join(" ")
    == "C -> [ Pt , K ][ O ] O -> [][ e ] S"
}

// Writes detailed phrases back as their characters, with angle brackets for a name's start and end.
fn marked(phrases: [Phrase], text: Str) -> Text {
  var written = ""
  for phrase in phrases {
    written.add(match phrase.words.cut(' ') {
      ("start", some(name)) => "<{name} "
      ("end", some(name)) => " {name}>"
      else => copy text[phrase.source.start..phrase.source.end]
    })
  }

  written
}

test "each of many names starts and ends around its own symbols, in the whole and in every part" {
  (term, expected) = each(
    ("NH4NO3", "<ammonium NH4 ammonium><nitrate NO3 nitrate>"),
    ("(NH4)2SO4(s)", "(<ammonium NH4 ammonium>)2<sulfate SO4 sulfate>(s)"),
    ("CuSO4·5H2O", "Cu<sulfate SO4 sulfate>·5<water H2O water>"),
    ("2[Al(OH)(H2O)5]^2+", "2[Al(<hydroxide OH hydroxide>)(<water H2O water>)5]^2+"),
  )

  setting = "_{" + _ -> _".repeat(each(0, 1, 10))}"
  text = setting.replace("_", term)
  reading = read(sample, text)
  phrases = part_speech(reading, whole, :detailed).phrases
  expect marked(phrases, text) == setting.replace(" ", "").replace("_", expected)

  for part in 0..reading.tree.nodes.size {
    Span { start, end } = reading.describe(part)?.source else panic("no such part")
    expect reading.speak(part, :detailed)?.phrases
      == phrases.filter(phrase => start <= phrase.source.start and phrase.source.end <= end)
  }
}

// Lists each part's label, characters and brief words.
fn tree_of(text: Str) -> Text {
  reading = read(sample, text)
  lines = walk(reading).map(visit => {
    Span { start, end } = visit.about.source
    words = part_speech(reading, visit.part, :brief).words
    "{"  ".repeat(visit.depth)}{visit.about.label} | {text[start..end]} | {words}"
  })

  lines.join("\n")
}

test "an equation is explored by sides, formulas, groups and atoms" {
  expect tree_of("Ca(OH)2(s) -> Ca^2+ + 2OH-") == """
    equation, with 3 parts | Ca(OH)2(s) -> Ca^2+ + 2OH- | calcium hydroxide 2 solid makes calcium charge plus 2 plus 2 hydroxide charge minus 1
      left side, 1 of 3, with 1 part | Ca(OH)2(s) | calcium hydroxide 2 solid
        formula, 1 of 1, with 3 parts | Ca(OH)2(s) | calcium hydroxide 2 solid
          atom, 1 of 3 | Ca | calcium
          bracketed group, 2 of 3, with 1 part | (OH)2 | hydroxide 2
            familiar group, 1 of 1, with 2 parts | OH | hydroxide
              atom, 1 of 2 | O | O
              atom, 2 of 2 | H | H
          state, 3 of 3 | (s) | solid
      arrow, 2 of 3 | -> | makes
      right side, 3 of 3, with 2 parts | Ca^2+ + 2OH- | calcium charge plus 2 plus 2 hydroxide charge minus 1
        formula, 1 of 2, with 2 parts | Ca^2+ | calcium charge plus 2
          atom, 1 of 2 | Ca | calcium
          charge, 2 of 2 | ^2+ | charge plus 2
        formula, 2 of 2, with 3 parts | 2OH- | 2 hydroxide charge minus 1
          coefficient, 1 of 3 | 2 | 2
          familiar group, 2 of 3, with 2 parts | OH | hydroxide
            atom, 1 of 2 | O | O
            atom, 2 of 2 | H | H
          charge, 3 of 3 | - | charge minus 1
    """
}

test "an arrow holds its conditions, and each of those holds its formula's parts" {
  expect tree_of("C ->[Pt, K·O][OH-] O ->[][e] S") == """
    equation, with 5 parts | C ->[Pt, K·O][OH-] O ->[][e] S | C makes using platinum comma potassium dot O also using hydroxide charge minus 1 end arrow O makes also using electron end arrow S
      left side, 1 of 5, with 1 part | C | C
        formula, 1 of 1, with 1 part | C | C
          atom, 1 of 1 | C | C
      arrow, 2 of 5, with 3 parts | ->[Pt, K·O][OH-] | makes using platinum comma potassium dot O also using hydroxide charge minus 1 end arrow
        condition over the arrow, 1 of 3, with 1 part | Pt | platinum
          atom, 1 of 1 | Pt | platinum
        condition over the arrow, 2 of 3, with 2 parts | K·O | potassium dot O
          atom, 1 of 2 | K | potassium
          attached formula, 2 of 2, with 1 part | ·O | dot O
            atom, 1 of 1 | O | O
        condition under the arrow, 3 of 3, with 2 parts | OH- | hydroxide charge minus 1
          familiar group, 1 of 2, with 2 parts | OH | hydroxide
            atom, 1 of 2 | O | O
            atom, 2 of 2 | H | H
          charge, 2 of 2 | - | charge minus 1
      middle, 3 of 5, with 1 part | O | O
        formula, 1 of 1, with 1 part | O | O
          atom, 1 of 1 | O | O
      arrow, 4 of 5, with 1 part | ->[][e] | makes also using electron end arrow
        condition under the arrow, 1 of 1, with 1 part | e | electron
          electron, 1 of 1 | e | electron
      right side, 5 of 5, with 1 part | S | S
        formula, 1 of 1, with 1 part | S | S
          atom, 1 of 1 | S | S
    """
}

test "a keyword is spoken with its condition, and is in no smaller part" {
  expect tree_of("C ->[conc. K, K·O catalyst, Δ] O").lines()[5..12].map(line => line.trim()) == [
    "condition over the arrow, 1 of 3, with 1 part | conc. K | concentrated potassium",
    "atom, 1 of 1 | K | potassium",
    "condition over the arrow, 2 of 3, with 2 parts | K·O catalyst | potassium dot O catalyst",
    "atom, 1 of 2 | K | potassium",
    "attached formula, 2 of 2, with 1 part | ·O | dot O",
    "atom, 1 of 1 | O | O",
    "condition over the arrow, 3 of 3 | Δ | heat",
  ]
}

test "a quantity is a condition with no parts" {
  lines = tree_of("N2 + 3H2 <=>[Fe][450 °C, 200 atm] 2NH3").lines().map(line => line.trim())
  expect lines[1] == "left side, 1 of 3, with 2 parts | N2 + 3H2 | N 2 plus 3 H 2"
  expect lines[7].starts_with("arrow, 2 of 3, with 3 parts | <=>[Fe][450 °C, 200 atm] | ")
  expect lines[8..13] == [
    "condition over the arrow, 1 of 3, with 1 part | Fe | iron",
    "atom, 1 of 1 | Fe | iron",
    "condition under the arrow, 2 of 3 | 450 °C | 450 degrees Celsius",
    "condition under the arrow, 3 of 3 | 200 atm | 200 atmospheres",
    "right side, 3 of 3, with 1 part | 2NH3 | 2 ammonia",
  ]
}

test "a formula that stands alone is its own root" {
  expect tree_of(" K·1/2F2 ") == """
    formula, with 2 parts | K·1/2F2 | potassium dot 1 over 2 fluorine 2
      atom, 1 of 2 | K | potassium
      attached formula, 2 of 2, with 2 parts | ·1/2F2 | dot 1 over 2 fluorine 2
        coefficient, 1 of 2 | 1/2 | 1 over 2
        atom, 2 of 2 | F2 | fluorine 2
    """
}

test "an attached formula ends at the next dot, state, plus or arrow" {
  text = "K·2H₂O{each("·O", "(s)", " + O", " -> O")}"
  reading = read(no_rules, text)
  parts = List.filled_by(8, id => id).filter_map(id => reading.describe(id))
  expect parts.first_where(part => part.kind is :adduct) is some(about)
    and text[about.source.start..about.source.end] == "·2H₂O"
}

test "a chain of reactions has a middle" {
  reading = read(no_rules, "C -> e -> O")
  kinds = [1, 4, 5, 7, 8, 9].filter_map(part => reading.describe(part)?.kind)
  expect kinds == [:left_side, :arrow, :middle, :electron, :arrow, :right_side]
}

test "inside a name, the atoms are spoken even if they're all of it" {
  reading = read(compile("group O3: ozone"), "O3")
  expect reading.speak(1, :brief)?.words == "ozone"
    and reading.speak(2, :brief)?.words == "oxygen 3"
}

test "a part that doesn't exist has nothing" {
  (reading, part) = (read(no_rules, "H"), each(-1, 2, Int.max_value()))
  expect reading.speak(part, :brief) is none and reading.describe(part) is none
  expect reading.step(part, each(Move.all)) is none
}

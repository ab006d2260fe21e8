// What's heard of the conditions on an arrow, with the sample rules.

import ../chemspeak { compile, read }
import ../src/flaws { Flaw }
import ../src/rules { Rules }
import ./helpers { answer, refusal, sample, sample_with, whole_speech }

test "one pair of brackets that touches an arrow is a formula if a charge or a state follows" {
  expect answer("Cu^2+ + 4NH3->[Cu(NH3)4]^2+")
    == "copper charge plus 2 plus 4 ammonia makes "
      + "open square copper ammonia 4 close square charge plus 2"
  expect answer("Ni + 4CO ->[Ni(CO)4] (g)")
    == "nickel plus 4 C O makes open square nickel open C O close 4 close square gas"

  ending = each("+", "-", "−", "^2+", "^\{2-}", "⁺", "²⁻", "(s)", " (aq)")
  formula = "{each("[Fe]", "[[Fe][O]]", "[[Fe]2O]")}{ending}{each("", " + H2")}"
  expect answer("H2 ->{formula}") == "H 2 makes {answer(formula)}"
  expect answer("H2 ->[Fe]{formula}") == "conditions_or_formula at 5 to 6"
}

test "brackets that don't touch the arrow are a formula" {
  expect answer("CoCl3 + 6NH3 -> [Co(NH3)6]Cl3")
    == "cobalt chlorine 3 plus 6 ammonia makes open square cobalt ammonia 6 close square chlorine 3"
}

test "brackets that could be conditions or a formula are refused" {
  expect answer(each("C2H4 + H2 ->[Ni]C2H6", "N2 + 3H2 <=>[Fe]2NH3"))
    == "conditions_or_formula at 12 to 13"
  expect answer("2H2O2 ->[MnO2]") == "conditions_or_formula at 8 to 9"
  expect Flaw.conditions_or_formula.message.contains("put a space")

  after = each(" ", "2", "₂", "2+", "e-", "(O)", "+O", " + O", "->O", "·O", "[O][O] O", " energy")
  expect answer("H2 ->{each("[Fe]", "[Fe][O]")}{after}") == "conditions_or_formula at 5 to 6"
}

test "two pairs of brackets are refused before a charge or a state" {
  expect answer("Ag+ + 2NH3 ->[UV][Ag(NH3)2]+") == "conditions_or_formula at 13 to 14"
  expect answer("Fe^3+ + SCN- <=>[H+][Fe(SCN)]^2+") == "conditions_or_formula at 16 to 17"
  expect answer("Pt ->[Cu(NH3)4][PtCl4](s)") == "conditions_or_formula at 5 to 6"
  expect answer("Ni + 4CO ->{each("[heat][Ni(CO)4](g)", "[Fe][Ni(CO)4] (g)")}")
    == "conditions_or_formula at 11 to 12"
}

test "a space says what two pairs of brackets are" {
  expect answer("Ag+ + 2NH3 ->[UV] [Ag(NH3)2]+")
    == "silver charge plus 1 plus 2 ammonia makes using ultraviolet end arrow "
      + "open square silver ammonia 2 close square charge plus 1"
  expect answer("Pt -> [Cu(NH3)4][PtCl4](s)")
    == "platinum makes open square copper ammonia 4 close square "
      + "open square platinum chlorine 4 close square solid"
  expect answer("N2 + 3H2 <=>[Fe][450 °C] 2NH3")
    == "N 2 plus 3 H 2 in balance with using iron also using 450 degrees Celsius end arrow 2 ammonia"
}

expect answer("H2 ->[Pt H2") == "unclosed_bracket at 5 to 6"

// Gives what's heard of conditions that begin at byte 6, or else the refusal.
fn conditions(text: Str, rules: Rules = sample) -> Text {
  answer("H2 ->[{text}] H2", rules).trim_prefix("H 2 makes using ").trim_suffix(" end arrow H 2")
}

test "a catalyst is heard between the arrow and the products" {
  expect answer("2H2O2 ->[MnO2] 2H2O + O2")
    == "2 H 2 O 2 makes using manganese O 2 end arrow 2 water plus O 2"
}

test conditions {
  "NO2"                 => "N O 2"
  "H2O(g)"              => "water gas"
  "[Ag(NH3)2]+"         => "open square silver ammonia 2 close square charge plus 1"
  " e- ,CuSO4 · 5 H2O " => "electron charge minus 1 comma copper sulfate dot 5 water"
  "Fe][I"               => "iron also using iodine"
  "Fe3+"                => "count_or_charge at 8 to 10"
  "2H2O"                => "bad_quantity at 6 to 10"
  "Pt Rh"               => "stray_space_on_arrow at 6 to 11"
  "Pt + Rh"             => "bad_condition at 9 to 10"
  "Pt ->[Rh]+"          => "bad_condition at 9 to 11"
  "Pt ->"               => "out_of_place at 11 to 12"
  "Pt,"                 => "unfinished at 8 to 9"
  ",Pt"                 => "unfinished at 5 to 6"
  ""                    => "unfinished at 5 to 6"
  "Pt]["                => "unfinished at 8 to 10"
  "]["                  => "unfinished at 5 to 8"
  " ][Pt"               => "unfinished at 5 to 6"
}

test "two formulas need a comma between them on an arrow, and a plus anywhere else" {
  expect refusal("H2 ->[Pt Rh] H2")?.message is some(on_arrow)
    and on_arrow.contains("comma")
    and not on_arrow.contains("plus")
  expect refusal("H2 O")?.message is some(elsewhere) and elsewhere.contains("plus")
}

test "what a message asks for between two formulas is accepted there" {
  setting = each(
    "_",
    "_ ->[K] H",
    "H ->[_] H",
    "H ->[][_] H",
    "H ->[K][UV, _] H",
    "H ->[conc. K, _][K] H",
    "H ->[K][K] _",
    "H ->[K] H ->[_] H",
    "H ->[K]^+ + _",
  )

  (first, second) = (each("Pt", "H2", "(OH)", "Na+", "e-"), each("Rh", "[OH]^-", "e-"))
  said = refusal(setting.replace("_", "{first} {second}"))?.message else panic("it was accepted")
  expect said.contains("comma") != said.contains("plus")
  joint = if said.contains("comma") { "," } else { " +" }
  expect refusal(setting.replace("_", "{first}{joint} {second}")) is none
}

test "neither a doubtful plus nor a bracket reaches past the end of its formula" {
  expect answer("K+H ->[Cl-] H")
    == "potassium plus H makes using chlorine charge minus 1 end arrow H"
  expect answer("H ->[H2+O2] H") == "charge_or_sum at 7 to 8"
  expect answer("H2 ->[(K, O)] H2") == "unclosed_bracket at 6 to 7"
  expect answer("(H ->[K] O)") == "unclosed_bracket at 0 to 1"
}

test "a space in a product's brackets isn't on the arrow that they touch" {
  expect answer("H ->[K O]+") == "stray_space at 5 to 8"
}

test "a comma means nothing outside conditions" {
  expect answer("H2 ->[Pt] H, O") == "unknown_character at 11 to 12"
  expect answer("H2 ->[Pt,O]+") == "unknown_character at 8 to 9"
}

test "heat is heard over or under the arrow" {
  expect answer("CaCO3 {each("->[Δ]", "→[ heat ]")} CaO + CO2")
    == "calcium carbonate makes using heat end arrow calcium O plus carbon dioxide"
  expect answer("CaCO3 ->[][Δ] CaO + CO2")
    == "calcium carbonate makes also using heat end arrow calcium O plus carbon dioxide"
}

test "a keyword is a whole word in its exact case, and wins over a formula" {
  expect conditions("\u{394},\u{2206},heat") == "heat comma heat comma heat"
  expect conditions("h\u{3bd},hv,light") == "light comma light comma light"
  expect conditions("UV") == "ultraviolet"
  expect conditions("UV2, KUV") == "uranium vanadium 2 comma potassium uranium vanadium"
  expect conditions("[UV]") == "open square uranium vanadium close square"
  expect answer("H2 ->[UV(g)] H2") == "H 2 makes using uranium vanadium gas end arrow H 2"
  expect conditions("Heat") == "unknown_element at 6 to 10"
  expect conditions("heated") == "unknown_word at 6 to 12"
}

test "a formula can have one keyword, with a blank between them" {
  expect conditions("conc.{each(" ", "\u{a0}", " \t")}H2SO4") == "concentrated H 2 sulfate"
  expect conditions("H+, Ni catalyst") == "H charge plus 1 comma nickel catalyst"
  expect conditions("K·2 H2O (s) UV") == "potassium dot 2 water solid ultraviolet"

  expect conditions("conc.H2SO4") == "unknown_word at 6 to 16"
  expect conditions("Ni(s)catalyst") == "unknown_character at 11 to 12"
  expect conditions("conc. HCl catalyst") == "bad_condition at 16 to 24"
  expect conditions("Ni catalyst Pt") == "bad_condition at 18 to 20"
  expect conditions("e- catalyst") == "bad_condition at 9 to 17"
  expect conditions(each("conc. e-", "conc. 2HCl")) == "out_of_place at 12 to 13"
  expect conditions("UV light") == "out_of_place at 9 to 14"
}

test "an unknown word needs a rule" {
  expect conditions(each("yeast", "ether")) == "unknown_word at 6 to 11"
  expect conditions("dil. HCl") == "unknown_word at 6 to 10"
  expect conditions("Ni powder, heat") == "unknown_word at 9 to 15"
  expect Flaw.unknown_word.message.contains("the rules need a line for it")
}

test "a keyword means nothing outside conditions" {
  expect answer("2 K + UV") == "2 potassium plus uranium vanadium"
  expect answer("UV ->[UV] UV")
    == "uranium vanadium makes using ultraviolet end arrow uranium vanadium"
  expect answer("H ->[UV](s)") == "H makes open square uranium vanadium close square solid"
  expect answer("CaCO3 + heat -> CaO + CO2") == "unknown_character at 8 to 9"
}

test "a tutor adds keywords, and rewords the built-in ones in every spelling" {
  rules = compile("condition THF: solvent\ncondition Pt: gauze\ncondition hν: sun")
  expect answer("Pt ->[THF, Pt][hv, light] O", rules)
    == "platinum gives using solvent comma gauze also using sun comma sun end arrow oxygen"
}

test "a quantity is heard with its sign, its number and its unit" {
  expect conditions("K, 298K") == "potassium comma 298 kelvin"
  expect conditions("OH-,{each("-", "−", "–")}78 °C")
    == "hydroxide charge minus 1 comma minus 78 degrees Celsius"
  expect conditions("0 °C, 1.5 bar") == "0 degrees Celsius comma 1.5 bar"
  expect conditions("0.0\u{202f}atm, 0.50  kPa") == "0.0 atmospheres comma 0.50 kilopascals"
}

test "a number that isn't a whole quantity is refused" {
  expect conditions(
    each("450", "-78", "450 C", "450 °F", "450 KOH", "450 K+", "1/2 K", "45. K", "2e-")
  ) == "bad_quantity at 6 to 9"
  expect conditions("1,000 K") == "bad_quantity at 6 to 7"
  expect conditions("400-450 °C") == "bad_quantity at 6 to 13"
  expect conditions("05 K") == "bad_number at 6 to 8"
  expect conditions(each("- 78 K", ".5 K")) == "unknown_character at 6 to 7"
  expect conditions("+5 K") == "out_of_place at 6 to 7"
  expect conditions(each("48 h", "-4 h", "0.0h")) == "unknown_word at 9 to 10"
}

test "a quantity can be zero, unlike a coefficient, and only its whole part is blamed" {
  expect answer("0.05H2") == "0.05 H 2"
  expect answer(each("0.00H2", "00.5H2")) == "bad_number at 0 to 4"
  expect answer("H2 ->[0.00 K] H2") == "H 2 makes using 0.00 kelvin end arrow H 2"
  expect conditions(each("00.5 K", "01.5 K")) == "bad_number at 6 to 8"
}

test "a quantity is a condition of its own" {
  expect conditions(each("Pt 200 atm", "K+ -200  K", "UV 200 kPa")) == "out_of_place at 9 to 16"
  expect conditions(each("298 K Pt", "298 K UV", "298 K 2K")) == "out_of_place at 12 to 14"
}

test "a unit means nothing outside conditions, or after a hydrate's dot" {
  expect answer("2 K ->[2 K] 2 K") == "2 potassium makes using 2 kelvin end arrow 2 potassium"
  expect answer("H2 -> 2 atm") == "unknown_character at 8 to 9"
  expect conditions(each("C·8K", "C · 8 K")) == "C dot 8 potassium"
}

test "a word that's both a keyword and a unit is the unit after a number" {
  expect answer("H ->[h, 2 h, K h] H", compile("condition h: hot\nunit h: hours"))
    == "hydrogen gives using hot comma 2 hours comma potassium hot end arrow hydrogen"
}

test "a formula on an arrow can have a letter for a number" {
  expect conditions("(CH2)x, [S]x") == "open C H 2 close x comma open square S close square x"
  expect conditions("conc. NOₓ") == "concentrated N O x"
  expect conditions(each("K·xH2O", "K · xH2O", "K · x H2O")) == "potassium dot x water"
}

test "a small letter that begins a condition begins a word, even if it's n or x" {
  expect conditions("nickel") == "unknown_word at 6 to 12"
  expect conditions(each("n", "x K", "n H2O")) == "unknown_word at 6 to 7"
  expect conditions("xH2O") == "unknown_word at 6 to 10"
  expect conditions("2x K") == "unknown_word at 7 to 8"
  expect conditions("-x K") == "unknown_character at 6 to 7"

  rules = sample_with("condition x: excess\ncondition nK: base\nunit x: times")
  expect conditions("x K, K x, nK, 2x", rules)
    == "excess potassium comma potassium excess comma base comma 2 times"
}

test "a tutor adds units, and rewords what's said around conditions" {
  more = "condition yeast: yeast\nunit h: hours\ncondition Δ: warmth\nword comma: and"
  expect conditions("yeast, 48 h, heat", sample_with(more)) == "yeast and 48 hours and warmth"

  rules = compile("word minus: less | below freezing\nunit °C: degrees | centigrade")
  reading = read(rules, "H ->[-5°C] H")
  expect reading.speak(5, :brief)?.words == "less 5 degrees"
  expect reading.speak(5, :detailed)?.words == "below freezing 5 centigrade"
}

test "each phrase on an arrow has its detailed words, its characters and its role" {
  said = whole_speech("N2 + 3H2 <=>[Fe][450 °C, 200 atm] 2NH3", sample, :detailed)
  expect said.words
    == "nitrogen count 2, plus, coefficient 3, hydrogen count 2, is in equilibrium with, "
      + "over the arrow, iron, under the arrow, 450 degrees Celsius, comma, 200 atmospheres, "
      + "end arrow, coefficient 2, start ammonia, nitrogen, hydrogen count 3, end ammonia"
  expect said.phrases[7..14].map(
    phrase => "{phrase.role.name} {phrase.source.start} to {phrase.source.end}"
  )
    == [
      "above 12 to 13",
      "element 13 to 15",
      "below 15 to 17",
      "quantity 17 to 24",
      "comma 24 to 25",
      "quantity 26 to 33",
      "done 33 to 34",
    ]
}

import ./grammar
import ./rules { Rules }

const rule_text = """
  ion NH4^+: ammonium
  ion OH^-: hydroxide
  ion CN^-: cyanide
  ion NO2^-: nitrite
  ion NO3^-: nitrate
  ion SO3^2-: sulfite
  ion SO4^2-: sulfate
  ion CO3^2-: carbonate
  ion HCO3^-: bicarbonate
  ion O2^2-: peroxide
  ion NNN^-: azide
  ion Fe^3+: ferric
  ion MnO4^-: permanganate
  ion MnO4^2-: manganate
  ion [Fe(CN)6]^4-: ferrocyanide
  group H2O: water
  group NH4Cl: sal ammoniac
  """

// Replaces each match with its name, between angle brackets.
fn named(text: Str, file: Str = rule_text) -> Text {
  equation = grammar.parse(text)
  var marked = copy text
  for found in reverse find_matches(equation, Rules.compile(file).groups) {
    (first, last) = (equation.tokens[found.first], equation.tokens[found.end - 1])
    marked.replace_range(first.source.start, last.source.end, "<{found.wording.brief}>")
  }

  marked
}

test named {
  "SO4^2- + SO₄²⁻" => "<sulfate>^2- + <sulfate>²⁻"
  "[SO4]^2-"       => "[<sulfate>]^2-"
  "Al2(SO4)3"      => "Al2(<sulfate>)3"
  "2Na2SO4(aq)"    => "2Na2<sulfate>(aq)"
  "NH4Br"          => "<ammonium>Br"
  "NH4NO3"         => "<ammonium><nitrate>"
  "(NH4)2SO4"      => "(<ammonium>)2<sulfate>"
  "(NH4^+)2S"      => "(<ammonium>^+)2S"
  "NaHCO3"         => "Na<bicarbonate>"
  "NH4Cl"          => "<sal ammoniac>"
  "CuSO4·5H2O"     => "Cu<sulfate>·5<water>"
  "[Cu(H2O)6]SO4"  => "[Cu(<water>)6]<sulfate>"
  "K4[Fe(CN)6]"    => "K4<ferrocyanide>"
  "[Fe(CN)6]^3-"   => "[Fe(<cyanide>)6]^3-"
  "Fe^3+ + O2^2-"  => "<ferric>^3+ + <peroxide>^2-"
  "MnO4^2-"        => "<manganate>^2-"
}

test "other atoms, or the same ones in another arrangement, get no name" {
  text = each(
    "SO42^2-",
    "S2O4^2-",
    "O4S^2-",
    "S(O4)^2-",
    "SO2O2^2-",
    "S1O4^2-",
    "NaOH2",
    "NaHO",
    "H2O2",
    "HOH2",
    "Cn^-",
    "NaCo3",
    "NaOHe",
  )
  expect named(text) == text
}

test "a group with another charge gets no name" {
  text = each(
    "SO3",
    "NO2",
    "NO2^+",
    "[NO2]^+",
    "[NO2]",
    "(SO3)3",
    "(SO3)2^2-",
    "SO4^-",
    "H2O^+",
    "Fe^2+",
    "Fe",
    "Na(NO2^+)",
    "HSO4^-",
    "NH4Br^+",
  )
  expect named(text) == text
}

test "a run of atoms that's neither a whole formula nor half of a salt gets no name" {
  text = each("CH2O", "CH3OH", "CH3COOH", "CH3NO2", "NO2Cl", "ClNH4", "CO2", "FeCl2", "Ba(O2)")
  expect named(text) == text
}

test "an ion of one element needs its charge, even if that element is written several times" {
  expect named("NNN^- + ClNNN + Pb(NNN)2") == "<azide>^- + ClNNN + Pb(NNN)2"
}

test "two ions that differ only in an unwritten charge get no name" {
  text = each("KMnO4", "Ca(MnO4)2")
  expect named(text) == text
}

test "nor do more than two, whether there's an odd or an even number of them" {
  lines = List.filled_by(each(3..=6), at => "ion MnO4^{at + 1}-: z{"o".repeat(at)}m")
  text = each("KMnO4", "Ca(MnO4)2")
  expect named(text, lines.join("\n")) == text
}

test "the longer of two names that overlap is used, wherever it starts" {
  (first, second) = ("ion ClO4^-: perchlorate", "ion CuCl^+: chlorocopper")
  file = each("{first}\n{second}", "{second}\n{first}")
  expect named("CuClO4", file) == "Cu<perchlorate>"
  expect named("CuClF", file) == "<chlorocopper>F"
}

test "neither of two names that overlap is used if they're the same length" {
  file = "ion BiO^+: bismuthyl\nion OCl^-: hypochlorite"
  expect named("BiOCl + BiOBr + NaOCl", file) == "BiOCl + <bismuthyl>Br + Na<hypochlorite>"
}

test "a charge inside a name adds nothing to its length" {
  file = "ion (K^+)N^+: cation\nion N(O)^-: equal\nion N(O)2^-: longer"
  expect named("(K^+)N(O) + (K^+)N(O)2", file) == "(K^+)N(O) + (K^+)<longer>"
}

test "a name that gives way to a longer one leaves room for a shorter one" {
  file = "{rule_text}\nion BiO^+: bismuthyl\nion BiOH^+: hydroxybismuth\nion HSO4^-: bisulfate"
  expect named("BiOHSO4", file) == "<bismuthyl><bisulfate>"
  expect named("N2H5HSO4", "{file}\nion N2H5H^+: cation") == "<cation><sulfate>"
}

test "so do two names that tie, except where they begin" {
  expect named("K4[Fe(CN)6]", "{rule_text}\nion [Fe(CN)6]^3-: ferricyanide") == "K4[Fe(<cyanide>)6]"
  expect named("K(NH4Br)", "{rule_text}\nion NH4Br^+: low\nion NH4Br^2+: high") == "K(NH4Br)"
}

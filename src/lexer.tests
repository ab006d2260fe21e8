import ./flaws { EquationError }

// Lists an equation's symbols, or else gives its flaw and the characters that are blamed.
fn lexed(text: Str) -> Text {
  tokens = tokenize(text) catch e {
    return "{e.flaw.name} at {text[e.source.start..e.source.end]}"
  }

  tokens
    .map(token => match token.symbol.subject {
      :element(name) | :keyword(name) | :unit(name) => name
      :mark(mark) => "{mark.name}{token.symbol.number}"
    })
    .join(" ")
}

test "a count is never taken for a charge" {
  expect lexed(each("Fe^3+", "Fe^\{3+}", "Fe³⁺")) == "Fe positive3"
  expect lexed(each("Fe3^+", "Fe₃⁺", "Fe₃+", "Fe3^1+")) == "Fe count3 positive1"
}

// The claims would allow any of these to be refused.
test "every digit and sign is accepted, at every height" {
  expect lexed(each("H1234567890^1234567890-", "H₁₂₃₄₅₆₇₈₉₀¹²³⁴⁵⁶⁷⁸⁹⁰⁻"))
    == "H count1234567890 negative1234567890"
  for (sign, mark) in [("+", "positive"), ("-", "negative"), ("−", "negative"), ("–", "negative")] {
    expect lexed("H{sign} H^{sign} H^\{{sign}}") == "H {mark}1 H {mark}1 H {mark}1"
  }
}

test "a plain number before a bare sign is refused" {
  number = each("3", "42")
  sign = each("+", "-", "−", "⁺", "⁻")
  after = each("", " + Cl", "(aq)", " -> Fe", "+Cl", ")2")
  expect lexed("{each("Fe", "[Fe]")}{number}{sign}{after}") == "count_or_charge at {number}{sign}"
}

test lexed {
  "CO Co"          => "C O Co"
  "SO4²⁻"          => "S O count4 negative2"
  "C₁₂H22"         => "C count12 H count22"
  "Na+ + Cl−"      => "Na positive1 plus Cl negative1"
  "Na+(aq)+OH-(l)" => "Na positive1 aqueous plus O H negative1 liquid"
  "2H₂+O2->2H2O"   => "coefficient2 H count2 plus O count2 forward coefficient2 H count2 O"
  "Cl+e-+(H)"      => "Cl plus electron negative1 plus open_round H close_round"
  "1/2 O\u{a0}"    => "coefficient1 over2 O"
  "S·0.50O"        => "S dot coefficient0.50 O"
  "<-> <- <=> = ⇄" => "resonance backward equilibrium equals both_ways"
  "C02"            => "bad_number at 02"
  "0H"             => "bad_number at 0"
  "0.0H"           => "bad_number at 0.0"
  "01.5H"          => "bad_number at 01.5"
  "1/0H"           => "bad_number at /0"
  "Fe^0+"          => "bad_number at ^0+"
  "Fe^3"           => "bad_charge at ^3"
  "Fe^\{3+"        => "bad_charge at ^\{3+"
  "¹⁴C"            => "bad_charge at ¹⁴"
  "Ca++"           => "bad_charge at ++"
  "Cl-->Cl"        => "bad_charge at --"
  "SO4-2"          => "bad_charge at -2"
  "Fe(III)"        => "oxidation_state at (III)"
  "Cu(I)Cl"        => "oxidation_state at (I)"
  "Pb(I)2"         => "oxidation_state at (I)"
  "Fe(III)2(SO4)3" => "oxidation_state at (III)"
  "Cu(I)₂O"        => "oxidation_state at (I)"
  "Ir(IX)O4"       => "oxidation_state at (IX)"
  "CH3-CH3"        => "bond at -"
  "CuSO4.5H2O"     => "unknown_character at ."
  "H2Ö"            => "unknown_character at Ö"
}

test "every spelling is read whole" {
  for (spelling, mark) in spellings { expect lexed(spelling) == mark.name }
}

// The claims take `spellings` on trust, so it's checked against this list.
test "each mark has just these spellings" {
  mark = each(Mark.all)
  expected = match mark {
    :electron => "e"
    :dot => "· ⋅ • ∙ *"
    :plus => "+"
    :open_round => "("
    :close_round => ")"
    :open_square => "["
    :close_square => "]"
    :open_curly => "\{"
    :close_curly => "}"
    :solid => "(s)"
    :liquid => "(l)"
    :gas => "(g)"
    :aqueous => "(aq)"
    :forward => "-> --> → ⟶"
    :backward => "<- ← ⟵"
    :equilibrium => "<=> ⇌ ⇋"
    :both_ways => "⇄ ⇆"
    :resonance => "<-> ↔ ⟷"
    :equals => "="
    :count | :positive | :negative | :coefficient | :over | :start | :end => ""
    :above | :below | :comma | :done | :minus => ""
  }

  expect spellings.filter(entry => entry.1 == mark).map(entry => entry.0).join(" ") == expected
}

test "a number can have any length" {
  digits = "9".repeat(40)
  expect lexed("H{digits}") == "H count{digits}"
}

test "a byte that isn't UTF-8 is an unknown character" {
  expect tokenize([u8('H'), 0xe2, 0x82]) fails EquationError {
    flaw: :unknown_character,
    source: Span { start: 1, end: 2 },
    ..,
  }
}

test "every kind of blank is skipped" {
  blank = each(" ", "\t", "\r", "\n", "\u{a0}", "\u{2009}", "\u{202f}")
  expect lexed("{blank}H{blank}{blank}+{blank}O{blank}") == "H plus O"
}

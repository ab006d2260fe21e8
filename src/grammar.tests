// Gives an equation's flaw, with the characters that are blamed between bars.
fn verdict(text: Str) -> Text {
  _ = parse(text) catch e {
    (start, end) = (e.source.start, e.source.end)
    return "{e.flaw.name} {text[..start]}|{text[start..end]}|{text[end..]}"
  }

  "accepted"
}

test "equations from a textbook are accepted" {
  expect verdict(
    each(
      "2H2 + O2 -> 2H2O",
      " H₂(g) + 1/2 O₂ (g) → H₂O(l)\n",
      "K4[Fe(CN)6]",
      "[Cu(NH3)4]^2+(aq)",
      "(NH4^+)2(SO4^2-)",
      "CuSO4 · 5 H2O",
      "MnO4^- + 8H+ + 5e- <=> Mn^2+ + 4H2O",
      "C -> CO -> CO2",
    )
  ) == "accepted"
}

test verdict {
  ""          => "empty ||"
  "  "        => "empty |  |"
  "+ H"       => "out_of_place |+| H"
  "₂H"        => "out_of_place |₂|H"
  "H + + O"   => "out_of_place H + |+| O"
  "H2₂"       => "out_of_place H2|₂|"
  "Fe^3+Cl"   => "out_of_place Fe^3+|Cl|"
  "Fe^3+₂"    => "out_of_place Fe^3+|₂|"
  "Fe 3+"     => "out_of_place Fe |3|+"
  "Fe+2(aq)"  => "out_of_place Fe+2|(aq)|"
  "H()"       => "out_of_place H(|)|"
  "(2H)"      => "out_of_place (|2|H)"
  "H(g)(l)"   => "out_of_place H(g)|(l)|"
  "H/2"       => "out_of_place H|/2|"
  "e2"        => "out_of_place e|2|"
  "H2 O"      => "stray_space H|2 O|"
  "Na+ Cl-"   => "stray_space Na|+ Cl|-"
  "Fe ^3+"    => "stray_space |Fe ^3+|"
  "CH2=CH2"   => "bond CH2|=|CH2"
  "Fe+3"      => "unfinished Fe+|3|"
  "H2 ->"     => "unfinished H2 |->|"
  "Ca(OH"     => "unclosed_bracket Ca|(|OH"
  "(H + O)"   => "unclosed_bracket |(|H + O)"
  "CaOH)2"    => "unopened_bracket CaOH|)|2"
  "[Fe(CN]6)" => "wrong_bracket [Fe(CN|]|6)"
}

test "a double bond after a charged atom is refused" {
  expect verdict("H₂N⁺=CH₂") == "bond H₂N⁺|=|CH₂"
  expect verdict("N-=N+=N-") == "bond N-|=|N+=N-"
}

test "a plus that could be the charge in a salt is refused" {
  expect verdict("Mg2+(Cl-)2") == "charge_or_sum Mg2|+|(Cl-)2"
  expect verdict("H₂+Na+Cl-") == "charge_or_sum H₂+Na|+|Cl-"
  expect verdict("[Mg]2+2[Cl]-") == "charge_or_sum [Mg]2|+|2[Cl]-"
  expect verdict("[Mg]₂+2[Cl]-") == "charge_or_sum [Mg]₂|+|2[Cl]-"
}

test "a plus that can't be the charge in a salt is a sum" {
  text = each("Cl2 + 2Br-", "Cl2 +2Br-", "Cl₂+2e-", "H2O+H+", "H₂+O₂+H2O + OH-", "Na+Cl2->Cl-")
  expect verdict(text) == "accepted"
}

expect parse("[Fe(CN)6]").partners == [7, 1, 5, 3, 4, 2, 6, 0]

test "brackets nest to any depth" {
  depth = 20_000
  expect parse("(".repeat(depth) + "H" + ")".repeat(depth)).partners[0] == 2 * depth
}

// Chemists write things that the library has no notation for, and some of them look like things
// that it has. These tests start from what was meant, and expect it to be spoken or else refused.

import ../chemspeak { read }
import ../src/flaws { EquationError, Flaw }
import ../src/notation { Span }
import ./helpers { no_rules, refusal, sequences, whole_speech }

// A charge's size, and each way that people write it, with `_` for the ion's atoms.
const positive_forms: List<(Int, Text)> = [
  (1, "_+"),
  (1, "_^+"),
  (1, "_⁺"),
  (1, "[_]+"),
  (2, "_2+"),
  (2, "_^2+"),
  (2, "_^\{2+}"),
  (2, "_²⁺"),
  (2, "[_]2+"),
  (2, "[_]^2+"),
]

const negative_forms: List<(Int, Text)> = [
  (1, "_-"),
  (1, "_−"),
  (1, "_⁻"),
  (1, "[_]-"),
  (2, "_2-"),
  (2, "_^2-"),
  (2, "[_]²⁻"),
]

test "each charge in a salt is heard as a charge, or else the salt is refused" {
  set_time_limit(120s)
  (positive, cation_form) = each(positive_forms)
  (negative, anion_form) = each(negative_forms)
  cation = cation_form.replace("_", each("K", "NH4", "NH₄", "Co(NH3)"))
  anion = anion_form.replace("_", each("Cl", "NO3", "Al(OH)₄"))

  for salt in ["{cation}{anion}", "{cation}2{anion}", "{cation}({anion})2", "({cation})({anion})"] {
    for text in [salt, "2{salt}(s)", "{salt}·2H2O", "H₂+{salt} -> H2", "H2 -> {salt} + O2"] {
      said = whole_speech(text, no_rules, :detailed) catch _ { continue }
      expect said.phrases.filter(phrase => phrase.role is :charge).map(phrase => phrase.words)
        == ["positive charge {positive}", "negative charge {negative}"]
    }
  }
}

expect refusal("(Mg^2+)(Cl-)2", no_rules) is none

// Oxidation states go up to 9.
const numerals: List<Text> = ["I", "II", "III", "IV", "V", "VI", "VII", "VIII", "IX"]

fn expect_oxidation_state(atom: Str) {
  for setting in ["_", "_O", "_(SO4)3", "_^2+", "K4[_(CN)6]", "[_]^2+", "2_(aq) + O2", "H -> _"] {
    expect read(no_rules, setting.replace("_", atom)) fails EquationError {
      flaw: :oxidation_state,
      ..,
    }
  }
}

test "an oxidation state is never heard as atoms, wherever it stands" {
  state = each("(_)", "[_]", "\{_}").replace("_", each(numerals))
  expect_oxidation_state("{each("Cu", "Cu2", "Cu₂")}{state}{each("", "2", "₂")}")
}

// A lone I or V is an element, and X is none.
const bare_numerals = numerals.filter(numeral => numeral is not "I" | "V" | "IX")

test "nor is one that has no brackets" {
  expect_oxidation_state("{each("Cu", "U", "V", "I")}{each(bare_numerals)}{each("", "2", "₂")}")
}

// Tries every run of symbols but those that begin the formula, earliest and then longest first.
fn find_numeral(symbols: [Text]) -> Span? {
  for first in 1..symbols.size {
    for last in reverse first..symbols.size {
      if bare_numerals.has(symbols[first..last + 1].join("")) {
        return Span {
          start: symbols[..first].join("").size,
          end: symbols[..last + 1].join("").size,
        }
      }
    }
  }

  none
}

test "a run of elements is refused just where whole symbols spell a numeral" {
  for symbols in sequences(["Fe", "I", "V", "In"], 6) {
    expect refusal(symbols.join(""), no_rules)
      == find_numeral(symbols).map(numeral => Flaw.oxidation_state.of(numeral))
  }
}

test "a bond is never heard as an arrow or a charge, whatever it joins" {
  atoms = each("N", "NH2", "NH₂", "N(CH3)", "N(CH3)2")
  bond = each("-", "−", "–", "=", "≡")
  forms = positive_forms + negative_forms
  for left in [copy atoms] + forms.map(((_, form)) => form.replace("_", atoms)) {
    for right in ["O", "O⁻", "CH2", "(CH2)2", "[N]"] {
      expect refusal("{left}{bond}{right}", no_rules) is not none
    }
  }
}

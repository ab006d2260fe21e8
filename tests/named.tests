// Compares where names are used with a plain model of README.md's conditions. The model takes a
// formula's text apart by itself, one pair of brackets at a time, and shares no code with the
// library.

import ../chemspeak { compile }
import ../src/rules { Rules }
import ./helpers { runs, whole_speech }

type Name { word: Text, atoms: Text, charge: Text }

// These overlap in every way: one begins or ends another, some differ only in their charge, some
// have brackets, and some have only one element.
const usual_names: List<Name> = [
  Name { word: "cation", atoms: "NH", charge: "^+" },
  Name { word: "longcation", atoms: "NHO", charge: "^+" },
  Name { word: "anion", atoms: "OH", charge: "^-" },
  Name { word: "longanion", atoms: "HOH", charge: "^-" },
  Name { word: "countedanion", atoms: "NO2", charge: "^-" },
  Name { word: "single", atoms: "KO", charge: "^-" },
  Name { word: "double", atoms: "KO", charge: "^2-" },
  Name { word: "lower", atoms: "ON", charge: "^+" },
  Name { word: "higher", atoms: "ON", charge: "^2+" },
  Name { word: "longer", atoms: "ONK", charge: "" },
  Name { word: "complex", atoms: "K(OH)2", charge: "^-" },
  Name { word: "boxed", atoms: "[NO]", charge: "^+" },
  Name { word: "metal", atoms: "K", charge: "^+" },
  Name { word: "peroxide", atoms: "O2", charge: "^2-" },
  Name { word: "chain", atoms: "OO", charge: "^-" },
  Name { word: "radical", atoms: "HO", charge: "" },
  Name { word: "salt", atoms: "NHK", charge: "" },
]

fn rules_for(names: [Name]) -> Rules {
  lines = names.map(name => {
    kind = if name.charge.is_empty() { "group" } else { "ion" }
    "{kind} {name.atoms}{name.charge}: {name.word}\n"
  })

  compile(lines.join(""))
}

const usual_rules = rules_for(usual_names)

// Its elements, counts and brackets. No count here has two digits.
fn Name.length(self) -> Int {
  @atoms.bytes.count(letter => letter is 'A'..='Z' | '0'..='9' | '(' | ')' | '[' | ']')
}

fn Name.has_several_elements(self) -> Bool {
  Set.of(@atoms.bytes.filter(letter => letter is 'A'..='Z')).size > 1
}

// Splits a formula into its elements and bracketed groups, each with its count, and its charge.
fn taken_apart(formula: Str) -> (List<Text>, Text) {
  var units = List<Text>(), depth = 0
  for at, letter in formula.bytes {
    if depth == 0 and letter == '^' { return (units, formula[at..]) }
    if depth == 0 and not letter.is_digit() { units.push("") }
    units[units.size - 1].add(formula[at..at + 1])
    if letter is '(' | '[' { depth += 1 }
    if letter is ')' | ']' { depth -= 1 }
  }

  (units, "")
}

// Where a formula stands: in brackets beside something else, or alone, with any charge that's
// straight after its brackets.
type Place = beside | alone(Text)

fn Name.is_whole(self, units: [Text], charge: Str, place: Place) -> Bool {
  if units.join("") != @atoms { return false }
  if not charge.is_empty() { return @charge == charge }
  match place {
    :alone(outer_charge) => @charge == outer_charge
    :beside => @charge.is_empty() or @has_several_elements()
  }
}

fn ions_for(names: [Name], units: [Text], sign: Str) -> List<Name> {
  atoms = units.join("")
  names.filter(
    name => name.atoms == atoms and name.charge.ends_with(sign) and name.has_several_elements()
  )
}

// A name that the units from `first` up to `end` could have.
type Fit { first: Size, end: Size, name: Name }

fn all_fits(
  names: [Name],
  units: [Text],
  charge: Str,
  place: Place,
  is_charged: Bool,
) -> List<Fit> {
  var fits = names
    .filter(name => name.is_whole(units, charge, place))
    .map(name => Fit { first: 0, end: units.size, name })
  if is_charged { return fits }

  // Try each way to cut it into the halves of a salt.
  for cut in 1..units.size {
    (cations, anions) = (ions_for(names, units[..cut], "+"), ions_for(names, units[cut..], "-"))
    if (cut > 1 and cations.is_empty()) or (cut < units.size - 1 and anions.is_empty()) { continue }
    for name in cations { fits.push(Fit { first: 0, end: cut, name }) }
    for name in anions { fits.push(Fit { first: cut, end: units.size, name }) }
  }

  fits
}

fn Fit.overlaps(self, other: Fit) -> Bool { @first < other.end and other.first < @end }

fn Fit.is_tied(self, fits: [Fit]) -> Bool {
  fits.any(other => other != self and @overlaps(other) and other.name.length() == @name.length())
}

// A name gives way to a longer one that overlaps it and is used, or that's tied and begins with it.
fn Fit.is_used(self, fits: [Fit]) -> Bool {
  longer = fits.filter(other => @overlaps(other) and other.name.length() > @name.length())
  not @is_tied(fits)
    and not longer.any(other => other.is_used(fits))
    and not longer.any(other => other.first == @first and other.is_tied(fits))
}

// Returns the formula with each name in place of its atoms, between angle brackets. `ends_ion` says
// that only closing brackets stand between it and a charge.
fn modeled(names: [Name], formula: Str, place: Place, ends_ion: Bool = false) -> Text {
  (units, charge) = taken_apart(formula)
  is_charged = ends_ion or not charge.is_empty()
  fits = all_fits(names, units, charge, place, is_charged)

  var marked = "", at: Size = 0
  while at < units.size {
    if fits.first_where(fit => fit.first == at and fit.is_used(fits)) is some(used) {
      marked.add("<{used.name.word}>")
      at = used.end
    } else {
      inner_place: Place = if units.size > 1 { :beside } else { :alone(charge) }
      marked.add(modeled_unit(names, units[at], inner_place, is_charged and at == units.size - 1))
      at += 1
    }
  }

  marked + charge
}

fn modeled_unit(names: [Name], unit: Str, place: Place, ends_ion: Bool) -> Text {
  close = unit.bytes.find_last_where(letter => letter is ')' | ']') else return unit

  // After a count, as in `(OH)2^-`, a charge isn't that of the group.
  has_count = close < unit.size - 1
  inner_place: Place = if has_count and place is :alone(_) { :alone("") } else { place }
  inner = modeled(names, unit[1..close], inner_place, ends_ion and not has_count)
  "{unit[..1]}{inner}{unit[close..]}"
}

// The same, by what the detailed style says.
fn named(rules: Rules, text: Str) -> Text {
  said = whole_speech(text, rules, :detailed)
  var marked = copy text
  for phrase in reverse said.phrases {
    if phrase.words.strip_prefix("start ") is some(name) {
      marked.replace_range(phrase.source.start, phrase.source.end, "<{name}>")
    }
  }

  marked
}

fn check(formula: Str) {
  expect named(usual_rules, formula) == modeled(usual_names, formula, :alone(""))
}

expect modeled(usual_names, "NHOH", :alone("")) == "NH<anion>"
expect modeled(usual_names, "K2[(NH)2NO2]", :alone("")) == "K2[(<cation>)2<countedanion>]"

test "names are used as the model says, in every short formula" {
  set_time_limit(120s)
  charge = each("", "^-")
  for run in runs(["K", "N", "H", "O", "O2"], 5) { check(run + charge) }
  for run in runs(["K", "NH", "OH", "(OH)", "(OH)2", "[NO]", "[NO]2", "(NH^+)"], 3) {
    check(run + charge)
  }
}

test "names are used as the model says, in brackets of every kind" {
  set_time_limit(120s)
  setting = each(
    "_",
    "(_)",
    "(_)2",
    "[_]^+",
    "[_]^-",
    "(_)2^-",
    "K(_)",
    "K(_)2",
    "(_)2K",
    "H(_)H",
    "K(_)^+",
    "NH(_)",
    "(_)OH",
    "[(_)]^-",
    "K[(_)2]",
    "[K(_)2]^-",
    "[K(_)]^+",
    "[(_)K]^+",
    "[NH([(_)])]^-",
    "[([_]2)]^-",
    "K([_]^-)2",
  )
  for run in runs(["K", "N", "H", "O", "O2", "(OH)2", "[NO]"], 3) {
    for charge in ["", "^+", "^-", "^2-"] { check(setting.replace("_", run + charge)) }
  }
}

test "a formula gets the same names whatever stands beside it in an equation" {
  set_time_limit(120s)
  setting = each("2_", "1/2_(g)", "K2 +_ +K", "H^+ + _->K", "K·_·2K", "(K)⇌_ + e-")
  for run in runs(["K", "N", "H", "O", "O2", "(OH)2", "[NO]"], 3) {
    // A square bracket that touched the arrow could begin conditions.
    spaced = setting.replace("⇌", if run.starts_with("[") { "⇌ " } else { "⇌" })
    expect named(usual_rules, spaced.replace("_", run))
      == spaced.replace("_", modeled(usual_names, run, :alone("")))
  }
}

// How many rules there are for some atoms. Two differ only in their charge.
type RuleCount = Int where 0 <= it <= 2
type Unit = Int where 0 <= it < 6
type Units = List<Unit> where 3 <= it.size <= 6

const unit_spellings: List<Text> = ["K", "N", "O2", "(OH)", "[NO]2", "(K^+)"]

test "names are used as the model says, whichever starts and ends of a formula have rules" (
  drawn: Units,
  counts: [(RuleCount, RuleCount); 6],
) {
  set_time_limit(120s)
  units = drawn.map(unit => copy unit_spellings[unit])
  var names: List<Name> = [Name { word: "inner", atoms: "OH", charge: "^-" }]
  for size in 1..=units.size {
    (starts, ends) = counts[size - 1]
    for (count, part, sign) in [(starts, units[..size], "+"), (ends, units.last_items(size), "-")] {
      for number in ["", "2"][..count] {
        word = "z{"o".repeat(names.size)}m"
        names.push(Name { word, atoms: part.join(""), charge: "^{number}{sign}" })
      }
    }
  }

  rules = rules_for(names)
  for setting in ["_", "H(_)2", "[_]^+"] {
    formula = setting.replace("_", units.join(""))
    expect named(rules, formula) == modeled(names, formula, :alone(""))
  }
}

import ./mistakes { RuleError }

fn verdict(file: Str) -> Text {
  _ = Rules.compile(file) catch e { return "{e.mistake.name} on {e.line}" }
  "accepted"
}

fn message(file: Str) -> Text {
  _ = Rules.compile(file) catch e { return e.message }
  "accepted"
}

test verdict {
  ""                               => "accepted"
  "word count: | subscript"        => "accepted"
  "word coefficient: | amount\nword positive: cation charge" => "accepted"
  "element H: हाइड्रोजन | l’hydrogène, léger-gaz" => "accepted"
  "\n# A note\nelement H hydrogen" => "bad_layout on 3"
  "H: hydrogen"                    => "bad_layout on 1"
  "element H He: hydrogen"         => "bad_layout on 1"
  "element H: a | b | c"           => "bad_layout on 1"
  "elephant H: hydrogen"           => "unknown_kind on 1"
  "element NA: sodium"             => "unknown_subject on 1"
  "element ->: gives"              => "unknown_subject on 1"
  "arrow ~>: gives"                => "unknown_subject on 1"
  "word forward: gives"            => "unknown_subject on 1"
  "element H:"                     => "no_words on 1"
  "bracket (: | open"              => "no_words on 1"
  "bracket ): close | - ,"         => "no_words on 1"
  "word negative: | minus"         => "no_words on 1"
  "word done: | end arrow"         => "no_words on 1"
  "word comma: plus"               => "sounds_alike on 1"
  "word count:"                    => "no_words on 1"
  "element Fe: iron 3"             => "not_words on 1"
  "element Fe: iron Ⅲ"             => "not_words on 1"
  "element Fe: iron III"           => "number_in_words on 1"
}

test message {
  "arrow ->: makes\narrow →: gives" => "this already has a rule: see line 1"
  "element D: hydrogen-Two"         => "a number in these words would be heard as a count: two"
  "element D: H+"                   => "words can have only letters, hyphens, apostrophes and commas: remove the +"
  "element D: a\u{200b}"            => "words can have only letters, hyphens, apostrophes and commas: remove the hidden character U+200B"
}

test "a file from a Windows editor is read" {
  rules = Rules.compile("\u{feff}element\u{a0}H :\tthin  gas|hydrogen # A note\r\n\r\n")
  expect rules.wording(:element("H")) == Wording { brief: "thin gas", detailed: "hydrogen" }
}

test "words that a voice makes a number of are refused" {
  // Briefly, `H -> O` would be "hydrogen to oxygen", and `H2O` is "hydrogen 2 oxygen".
  expect verdict("arrow ->: to") == "number_in_words on 1"
  expect verdict("element Ir: iridium IX") == "number_in_words on 1"
  expect verdict("element Fe: iron 𝐈𝐈𝐈") == "number_in_words on 1"
  expect verdict("arrow ->: goes to | reacts to make") == "accepted"
}

test "an accent or an apostrophe isn't a word" {
  expect verdict("word positive: \u{301}") == "no_words on 1"
  expect verdict("word positive: ʼ") == "no_words on 1"
  expect verdict("element Co: carbonʼ") == "sounds_alike on 1"
}

// These are Unicode's blocks of accents, primes and tone marks, and the Arabic letter stretcher.
test "marks that no voice says can't be a charge's words, or tell two things apart" {
  (first, end) = each((0x2b9, 0x2e0), (0x2e5, 0x370), (0x640, 0x641), (0x20d0, 0x20f1))
  for code in first..end {
    mark = Char.of(u32(code)) else panic("no character")
    expect verdict("word positive: {mark}") is "no_words on 1" | "not_words on 1"
    expect verdict("element Co: carbon {mark}") is "sounds_alike on 1" | "not_words on 1"
  }
}

test "a comment ends at a carriage return" {
  rules = Rules.compile("# My rules\relement H: H\rgroup H2O: water\r")
  expect rules.wording(:element("H"))?.brief == "H" and rules.groups.size == 1
}

// These are all of Unicode's mandatory line breaks.
test "a file means the same however its lines end" {
  end = each("\n", "\r\n", "\r", "\u{b}", "\u{c}", "\u{85}", "\u{2028}", "\u{2029}")
  file = "# My rules\n\nelement H: H # A note\ngroup H2O: water\n"
  expect Rules.compile(file.replace("\n", end)) == Rules.compile(file)
  expect verdict("{file}element H: again".replace("\n", end)) == "repeated on 5"
}

test "a line that isn't UTF-8 is named" {
  expect Rules.compile([u8('\n'), 0xe9]) fails RuleError { mistake: :not_utf8, line: 2, .. }
}

test "words that could be misheard are refused, at the last rule that's involved" {
  (file, line) = each(
    ("element Co: Carbon | cobalt", 1),
    ("element Co: cobalt | carbon, oxygen", 1),
    ("element Co: C-O\nelement C: c\nelement O: o\nelement H: h", 3),
    ("word positive: plus | positive charge", 1),
    ("word count: | positive charge", 1),
    ("bracket [: open | open square bracket", 1),
    ("element Q: square", 1),
    ("element Q: é\nelement R: E\u{301}", 2),
  )

  expect verdict(file) == "sounds_alike on {line}"
}

test "one symbol can't sound like four" {
  // Briefly, `CH3R` would sound just like `CH3COOH`.
  file = """
    element H: H | hydrogen
    element C: C | carbon
    element O: O | oxygen
    element R: C O O H | acid group
    """
  expect verdict(file) == "sounds_alike on 4"
  expect message(file).starts_with("two different things would sound the same: in the brief style")
}

test "a clash is explained" {
  expect message("element C: C\nelement O: O\nelement Co: C O")
    == "two different things would sound the same: in the brief style, "
      + `"C O" for Co and "C" for C then "O" for O`
  expect message("element O: O\ngroup H2: hydrogen")
    == "two different things would sound the same: in the brief style, "
      + `"hydrogen" for H and "hydrogen" for the group on line 2`
}

test "words are free once their symbol has others, or if they're in the other style" {
  expect verdict(each("element Q: tin\nelement Sn: stannum", "element Q: count | open"))
    == "accepted"
}

test "a group's formula is checked" {
  heading =
    each("ion SO42-", "ion SO4", "group OH-", "ion Na+Cl-", "group 2H2O", "ion e-", "group Xx2")
  expect verdict("{heading}: name") == "bad_formula on 1"
}

test "a group's formula is refused with its reason, and before any words that sound alike" {
  (file, line, reason): (Str, Size, Str) = each(
    ("group CsVI3: salt", 1, "this looks like an oxidation state, and those can't be read"),
    ("word start: begin\nword end: begin\ngroup Xx2: thing", 3, "Xx isn't an element"),
  )

  expect verdict(file) == "bad_formula on {line}"
  expect message(file) == "this isn't the formula of an ion or a group: {reason}"
}

expect verdict("ion SO4^2-: sulfate\nion SO₄²⁻: sulphate") == "repeated on 2"
expect verdict("group ROH: alcohol\nelement R: R") == "accepted"

test "a name can't sound like other words" {
  // Briefly, `Ca(HCO3)2` and `CaH(CO3)2` would both be "calcium hydrogen carbonate 2".
  expect verdict("ion CO3^2-: carbonate\nion HCO3^-: hydrogen carbonate") == "sounds_alike on 2"
  expect verdict("ion CO3^2-: carbonate\nion HCO3^-: bicarbonate | hydrogen carbonate")
    == "accepted"
  expect verdict("group H2: hydrogen") == "sounds_alike on 1"
  expect verdict("group H2O: water | ice\ngroup H4O2: dimer | ice") == "sounds_alike on 2"
  expect verdict("word end: start\ngroup H2O: water") == "sounds_alike on 1"
}

test "the same words for a name's start and end are refused at the last line that gives them" {
  (file, line) = each(
    ("word start: begin\nword end: begin\nion OH^-: hydroxide", 2),
    ("ion OH^-: hydroxide\nword start: begin\nword end: begin", 3),
    ("word start: end\nion OH^-: hydroxide", 1),
  )

  expect verdict(file) == "sounds_alike on {line}"
  expect message(file).contains("for start") and message(file).contains("for end")
}

test "that line is blamed wherever the other rules are, and however the words are written" {
  clashing: List<Text> = each(
    ["word start: End,"],
    ["word end: finish | start"],
    ["word start: now here", "word end: NOW-HERE"],
    ["word end: stop | mark", "word start: go | mark"],
  )

  var lines: List<Text> = ["ion OH^-: hydroxide", "element H: H", "group H2O: water"], at = -1
  for rule in clashing {
    at = each(at + 1..=lines.size)
    lines.insert(at, rule)
  }

  file = lines.join("\n")
  expect verdict(file) == "sounds_alike on {at + 1}"
  expect message(file).contains("for start") and message(file).contains("for end")
}

test "start and end can have the same words where those are never said" {
  expect verdict("word start: begin\nword end: begin") == "accepted"
  expect verdict("word start: mark | begin\nword end: mark | finish\ngroup H2O: water")
    == "accepted"
}

test "a keyword is letters, which may end in a period, or else a built-in one" {
  expect verdict("condition {each("yeast", "dil.", "THF", "Δ", "∆", "hν")}: word") == "accepted"
  expect verdict("condition {each(".", "r.t.", "dil..", "H2", "o-xylene", "éther", "Δ.")}: word")
    == "unknown_subject on 1"
  expect verdict("condition hv: lamp\ncondition light: sun") == "repeated on 2"
}

test "a keyword's words are checked like any others" {
  expect verdict("condition yeast: | yeast") == "no_words on 1"
  expect verdict("condition iron: iron") == "sounds_alike on 1"
  expect verdict("element H: {each("heat", "light gas", "ultraviolet")}") == "sounds_alike on 1"
}

test "a unit is letters, or else a built-in one" {
  expect verdict("unit {each("h", "MPa", "°C")}: word") == "accepted"
  expect verdict("unit {each("min.", "°F", "cm3", "%")}: word") == "unknown_subject on 1"
}

test "a unit can't sound like an element, nor a quantity's sign like a charge" {
  expect verdict(each("unit K: potassium", "element K: kelvin")) == "sounds_alike on 1"
  expect verdict(each("word negative: minus", "word comma: charge")) == "sounds_alike on 1"
}

test "nothing on an arrow can go without words" {
  word = each("word above", "word below", "word comma", "word done", "word minus", "unit K")
  expect verdict("{word}: {each("| red", "red |")}") == "no_words on 1"
}

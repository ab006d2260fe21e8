// Turns chemical formulas and equations into unambiguous words, for a program in C to speak.
//
// Text comes in as bytes, so that text which isn't UTF-8 is an ordinary failure. C would otherwise
// have to check it first, or be aborted.

// A panic would abort the student's reading program, and an endless loop would silence it.
must not panic
must terminate

import ./src/familiar { is_exactly, is_well_placed }
import ./src/flaws { EquationError }
import ./src/grammar
import ./src/lexer
import ./src/mistakes { RuleError }
import ./src/notation { Span, lie_in_order }
import ./src/outline { PartKind }
import ./src/rules { Rules }
import ./src/speech {
  Script, Speech, encloses_names, keeps_conditions, keeps_letters, keeps_symbols, names_only,
  run_together, says_all, says_briefly,
}
import ./src/tree { Move, Tree }
import ./src/wording { Style }
import ./src/writing {
  enclose_conditions, is_spelled, keep_counts_from_pluses, keep_letters_whole,
  keep_quantities_whole, keep_sums_off_arrows, leave_no_doubt, read_numbers_as_quantities,
  skip_only_blanks, suit_their_places,
}

// An equation that's ready to be spoken. It doesn't refer to the text or the rules that it was
// made from.
pub type Reading { script: Script, tree: Tree }
  claim every node in @tree.nodes { node.section.first < node.section.end <= @script.cues.size }
  claim @tree.nodes.get(whole) is some(root)
    and root.section.first == 0
    and root.section.end == @script.cues.size
  claim every name in @script.names, at in name.first..name.end {
    @script.cues[at].token.symbol.can_be_named()
  }

// A reading's parts are numbered in reading order, and this one is all of it.
export const whole = 0

// `label` is words that say what the part is and where, as in "formula, 1 of 2, with 3 parts".
pub data Part { kind: PartKind, label: Text, source: Span }

// Compiles the contents of a rule file. Whatever it doesn't mention keeps its built-in words, so
// an empty file will do.
export fn compile(file: [u8]) -> Rules fails RuleError {
  // Rules under which two strings of phrases sound alike never compile, however long the strings.
  claim if succeeds {
    result.is_unambiguous(:brief) and result.is_unambiguous(:detailed)
  }

  // Nor can an n or an x be misheard, in the way that these rules say it.
  claim if succeeds {
    result.tells_letters_apart(:brief) and result.tells_letters_apart(:detailed)
  }

  Rules.compile(file)
}

// Reads one formula or equation.
export fn read(rules: Rules, text: [u8]) -> Reading fails EquationError {
  // Every symbol is kept, with its own characters and the words that the rules give it.
  claim if succeeds {
    tokens = lexer.tokenize(text, rules.glossary)
    lie_in_order(tokens, text.size)
      and result.script.cues.size == tokens.size
      and every at, cue in result.script.cues { cue.token == tokens[at] and cue.follows(rules) }
  }

  // Nothing but blanks is left out.
  claim if succeeds {
    skip_only_blanks(lexer.tokenize(text, rules.glossary), text, text.size)
  }

  // Each symbol is what its characters spell, so a count or a charge has their digits and sign.
  claim if succeeds {
    every token in lexer.tokenize(text, rules.glossary) { is_spelled(token, text) }
  }

  // Plain digits and signs are read by what they touch, and `Fe3+` is never guessed at.
  claim if succeeds {
    tokens = lexer.tokenize(text, rules.glossary)
    suit_their_places(tokens, text) and leave_no_doubt(tokens, text)
  }

  // A plain number that touches a plus after it is never a count, whatever comes next.
  claim if succeeds {
    keep_counts_from_pluses(lexer.tokenize(text, rules.glossary), text)
  }

  // An n or an x is never beside digits or another letter, or in a fraction.
  claim if succeeds { keep_letters_whole(lexer.tokenize(text, rules.glossary)) }

  // Conditions start only after an arrow, always end, and hold no plus or arrow.
  claim if succeeds {
    tokens = lexer.tokenize(text, rules.glossary)
    enclose_conditions(tokens) and keep_sums_off_arrows(tokens)
  }

  // A condition that begins with a number is one quantity, with no count, charge, coefficient or
  // element in it.
  claim if succeeds {
    tokens = lexer.tokenize(text, rules.glossary)
    read_numbers_as_quantities(tokens, text) and keep_quantities_whole(tokens)
  }

  // Every name belongs to a rule that its atoms match exactly, and stands where such a group can.
  claim if succeeds {
    tokens = lexer.tokenize(text, rules.glossary)
    every name in result.script.names {
      any group in rules.groups {
        name.naming == rules.naming(group.wording)
          and is_exactly(group, tokens, name.first, name.end)
          and is_well_placed(group, tokens, name.first, name.end)
      }
    }
  }

  equation = grammar.parse(text, rules.glossary)
  matches = familiar.find_matches(equation, rules.groups)
  Reading {
    script: Script(equation, matches, rules),
    tree: Tree(outline.sections(equation, matches)),
  }
}

// Returns the words for a part, and where each phrase came from, or none if there's no such part.
export fn Reading.speak(self, part: Int, style: Style) -> Speech? {
  claim (result is not none) == (0 <= part < @tree.nodes.size)
  claim if result is some(said) { names_only(said.phrases, @script.names, @script.cues, style) }
  claim if result is some(said) and style is :detailed {
    section = @tree.nodes[part].section
    says_all(said.phrases, @script.cues[section.first..section.end])
  }

  // Each name in the part starts and ends, with just its own symbols between. A part that's inside
  // a name has no names.
  claim if result is some(said) and style is :detailed {
    node = @tree.nodes[part]
    (first, end) = (node.section.first, node.section.end)
    if node.is_inside_name {
      every phrase in said.phrases { phrase.role is not :name }
    } else {
      encloses_names(said.phrases, @script.names, @script.cues[..end], first, end)
    }
  }

  // The brief style leaves out only what a name stands for, so it never drops a count or a charge.
  claim if result is some(said) and style is :brief {
    section = @tree.nodes[part].section
    says_briefly(
      said.phrases,
      @script.names,
      @script.cues[..section.end],
      section.first,
      section.end,
    ) and keeps_symbols(said.phrases, @script.names, @script.cues, section.first, section.end)
  }

  // No name hides where conditions start or end, or a keyword or a quantity, in either style.
  claim if result is some(said) {
    section = @tree.nodes[part].section
    keeps_conditions(said.phrases, @script.cues[section.first..section.end], style)
  }

  // Nor does one hide an n or an x.
  claim if result is some(said) {
    section = @tree.nodes[part].section
    keeps_letters(said.phrases, @script.cues[section.first..section.end], style)
  }

  // The voice is given just what the phrases say.
  claim if result is some(said) { said.words == run_together(said.phrases, style) }

  node = try @tree.nodes.get(part)
  @script.speak(node.section.first, node.section.end, style, uses_names: not node.is_inside_name)
}

// Returns none if there's no such part.
export fn Reading.describe(self, part: Int) -> Part? {
  section = (try @tree.nodes.get(part)).section
  Part {
    kind: section.kind,
    label: @tree.label(part),
    source: @script.source(section.first, section.end),
  }
}

// Returns the part that a move leads to, or none if it leads nowhere. Moving inward reaches the
// first part inside this one, and the next and previous parts are those that are beside it.
export fn Reading.step(self, part: Int, move: Move) -> Size? {
  if 0 <= part < @tree.nodes.size { @tree.step(part, move) } else { none }
}

// A student can't get lost. Every move leads to a part that exists, and the opposite move leads
// back.
pub proof fn moves_can_be_undone(reading: Reading, part: Int) {
  claim every move: Move {
    if reading.step(part, move) is some(to) { to < reading.tree.nodes.size }
  }

  claim if reading.step(part, :inward) is some(to) { reading.step(to, :outward) == part }
  claim if reading.step(part, :next) is some(to) { reading.step(to, :previous) == part }
  claim if reading.step(part, :previous) is some(to) { reading.step(to, :next) == part }
}

// Every part but the whole is one move inward or onward from an earlier part, so all of them can be
// reached. Moving outward leads to an earlier part too, so it always ends at the whole.
pub proof fn every_part_is_connected(reading: Reading, part: Int) {
  require whole < part < reading.tree.nodes.size

  claim reading.step(part, :outward) is some(outer)
    and outer < part
    and if reading.step(part, :previous) is some(before) {
      before < part and reading.step(before, :next) == part
    } else {
      reading.step(outer, :inward) == part
    }
}

// Checks that tokens make an equation, and pairs up their brackets.
//
//     equation   = term ((plus | arrow conditions?) term)*
//     conditions = (above list | above list below list | below list) done
//     list       = condition (comma condition)*
//     condition  = term | quantity | keyword | keyword term | term keyword
//     term       = species (dot species)* state?
//     species    = (coefficient over?)? (formula | electron charge?)
//     formula    = unit+ charge?
//     unit       = (element | open formula close) count?
//
// A condition's term can't begin with a coefficient, or with an electron if it has a keyword.
// A coefficient that's a letter has no `over`.
//
// An equation stays a flat list, so brackets can nest to any depth without using the host's stack.

part brackets

import ./flaws { Flaw }
import ./glossary { Glossary }
import ./lexer
import ./notation { Mark, Role, Span, Symbol, Token }
import ./writing { end_on_arrow, keep_letters_whole, keep_quantities_whole, keep_sums_off_arrows }

pub type Equation {
  pub readonly tokens: List<Token>,
  // For a bracket, the position of its other half. For any other token, its own position.
  pub readonly partners: List<Size>,
  // Whether each token is a charge, or in a run of closing brackets that ends at one. Nested salts
  // share such a run, so searching it for each would take time by the square of their depth.
  charges_ahead: List<Bool>,
}
  claim @tokens.size > 0 and are_partners(@partners, @tokens)
  claim every token in @tokens { token.symbol.role() is not :name }
  claim counts_follow_units(@tokens)
  claim keep_letters_whole(@tokens)
  claim keep_quantities_whole(@tokens) and keep_sums_off_arrows(@tokens)
  claim @charges_ahead.size == @tokens.size
    and every at, is_ahead in @charges_ahead { is_ahead == leads_to_charge(@tokens, at) }

spec fn are_partners(partners: [Size], tokens: [Token]) -> Bool {
  partners.size == tokens.size and every at, partner in partners {
    partner < tokens.size and (at <= partner or tokens[at].symbol.role() is :close)
  }
}

spec fn counts_follow_units(tokens: [Token]) -> Bool {
  every at, token in tokens {
    if token.symbol.role() is :count {
      at > 0 and tokens[at - 1].symbol.role() is :element | :close
    }
  }
}

// Whether there's a charge at `at`, or after nothing but closing brackets from there.
pub spec fn leads_to_charge(tokens: [Token], at: Int) -> Bool {
  decreases tokens.size - at

  role = tokens.get(at)?.symbol.role() else return false
  role is :charge or (role is :close and leads_to_charge(tokens, at + 1))
}

pub fn parse(text: [u8], glossary: Glossary = Glossary {}) -> Equation {
  claim if succeeds { result.tokens == lexer.tokenize(text, glossary) }

  tokens = lexer.tokenize(text, glossary)
  if tokens.is_empty() { fail Flaw.empty.at(0, text.size) }

  // The order of these checks decides which of two mistakes is reported.
  partners = check_structure(tokens)
  check_pluses_in_salts(tokens)
  check_sums_on_arrows(tokens)
  check_keywords(tokens)
  check_copernicium(tokens)
  Equation { tokens, partners, charges_ahead: find_charges_ahead(tokens) }
}

// Returns each token's partner. These checks share a pass so that, of the mistakes that they find,
// the one that's met first is reported.
fn check_structure(tokens: [Token]) -> List<Size> {
  proved require every token in tokens {
    if token.symbol.is_mark(:over) { token.symbol.letter() is none }
  }

  claim if succeeds { are_partners(result, tokens) }
  claim if succeeds {
    counts_follow_units(tokens) and keep_letters_whole(tokens) and keep_quantities_whole(tokens)
  }

  var pairing = Pairing(tokens.size), is_on_arrow = false
  for at, token in tokens {
    invariant counts_follow_units(tokens[..at])

    // Straight after an arrow, as in `->[][K]`, there's no condition to finish.
    role = token.symbol.role()
    if role.follows_condition() and tokens.get(at - 1)?.symbol.role() != :arrow {
      check_finished(tokens[..at], pairing, role)
    }

    check_spacing(tokens[..at], token, is_on_arrow)
    check_order(tokens[..at], token)
    pairing.add(tokens, at)
    is_on_arrow = is_next_on_arrow(role, is_on_arrow)
  }

  check_finished(tokens, pairing, :plus)
  pairing.partners
}

// Checks that a condition, or the whole equation, can end with these tokens, before `next`.
fn check_finished(tokens: [Token], pairing: Pairing, next: Role) {
  proved require every open in pairing.unclosed { open < tokens.size }

  pairing.check_closed(tokens)
  if tokens.last() is some(last) and not may_follow(last.symbol.role(), next) {
    fail Flaw.unfinished.of(last.source)
  }
}

fn check_spacing(before: [Token], token: Token, is_on_arrow: Bool) {
  previous = before.last() else return
  if not is_in_formula(previous.symbol.role()) { return }

  // `Fe 3+` and `H2 O` could each be one formula or the start of two.
  is_spaced = previous.source.end < token.source.start
  if is_spaced and is_in_formula(token.symbol.role()) {
    flaw: Flaw = if is_on_arrow { :stray_space_on_arrow } else { :stray_space }
    fail flaw.at(previous.source.start, token.source.end)
  }

  // `CH2=CH2` and `H2N^+=CH2` would be heard as equations.
  if not is_spaced and token.symbol.is_mark(:equals) { fail Flaw.bond.of(token.source) }
}

fn check_order(before: [Token], token: Token) {
  role = token.symbol.role()
  divides_letter =
    role is :over and before.last() is some(last) and last.symbol.letter() is not none
  if divides_letter or not may_follow(before.last()?.symbol.role() else :plus, role) {
    fail Flaw.out_of_place.of(token.source)
  }
}

fn find_charges_ahead(tokens: [Token]) -> List<Bool> {
  claim result.size == tokens.size
  claim every at, is_ahead in result { is_ahead == leads_to_charge(tokens, at) }

  var found = List.filled(tokens.size, false)
  for at, token in reverse tokens {
    role = token.symbol.role()
    found[at] = role is :charge or (role is :close and found.get(at + 1) == true)
  }

  found
}

// `Na+Cl-` is a salt and `HF+OH-` is a sum. They have the same shape, so neither is guessed at.
// Only the species straight after the plus could be the salt's other half, so a dot ends the doubt.
fn check_pluses_in_salts(tokens: [Token]) {
  // The plus before this species, if it's where a charge could be.
  var doubtful: Span? = none
  for at in 1..tokens.size {
    (previous, token) = (tokens[at - 1], tokens[at])
    if token.symbol.role().follows_species() {
      could_be_charge = token.symbol.is_mark(:plus)
        and previous.source.end == token.source.start
        and may_follow(previous.symbol.role(), :charge)
      doubtful = if could_be_charge { token.source } else { none }
    }

    is_anion = token.symbol.is_mark(:negative) and previous.symbol.role() is not :electron
    if is_anion and doubtful is some(plus) { fail Flaw.charge_or_sum.of(plus) }
  }
}

// A plus or an arrow among conditions would make them sound like a reaction.
fn check_sums_on_arrows(tokens: [Token]) {
  claim if succeeds { keep_sums_off_arrows(tokens) }

  var is_on_arrow = false
  for at, token in tokens {
    invariant is_on_arrow == end_on_arrow(tokens[..at])

    role = token.symbol.role()
    if is_on_arrow and role is :plus | :arrow { fail Flaw.bad_condition.of(token.source) }
    is_on_arrow = is_next_on_arrow(role, is_on_arrow)
  }
}

// A keyword goes with a formula, and not with an electron or another keyword.
fn check_keywords(tokens: [Token]) {
  var may_add_keyword = true
  for at in 1..tokens.size {
    role = tokens[at].symbol.role()
    if tokens[at - 1].symbol.role().leads_to_condition() {
      may_add_keyword = role is :element | :open
    } else if role is :keyword {
      if not may_add_keyword { fail Flaw.bad_condition.of(tokens[at].source) }
      if tokens.get(at + 1) is some(next) and is_in_formula(next.symbol.role()) {
        fail Flaw.bad_condition.of(next.source)
      }
    }
  }
}

// In a term that has an unknown number, `Cn` could be n carbons. That holds across a dot, since
// `Cn·nH2O` is another way to write `Cn(H2O)n`. A coefficient before the term is no part of it.
fn check_copernicium(tokens: [Token]) {
  var copernicium: Span? = none, has_unknown_number = false
  for at, token in tokens {
    symbol = token.symbol
    if symbol.role().follows_term() { (copernicium, has_unknown_number) = (none, false) }

    if copernicium is none and symbol.subject is :element("Cn") { copernicium = token.source }
    is_after_dot = tokens.get(at - 1)?.symbol.role() == :dot
    if (symbol.role() is :count or is_after_dot) and symbol.letter() is not none {
      has_unknown_number = true
    }

    if has_unknown_number and copernicium is some(source) {
      fail Flaw.copernicium_or_carbon.of(source)
    }
  }
}

// Whether the next token is on an arrow, given this one's role and whether this one is.
fn is_next_on_arrow(role: Role, is_on_arrow: Bool) -> Bool {
  role.starts_conditions() or (is_on_arrow and role is not :done)
}

fn is_in_formula(role: Role) -> Bool {
  role is :element | :electron | :count | :charge | :open | :close
}

// An equation begins and ends as if there were a plus on each side of it.
fn may_follow(previous: Role, next: Role) -> Bool {
  may_end_unit = previous is :element | :close | :count
  begins_species = previous is :plus | :arrow | :dot | :done
  is_amount = previous is :coefficient | :over
  may_end_formula = may_end_unit or previous is :charge | :electron
  may_end_term = may_end_formula or previous is :state
  may_end_condition = may_end_term or previous is :keyword | :quantity
  begins_formula = begins_species or is_amount or previous.leads_to_condition()

  match next {
    :coefficient => begins_species
    :over => previous is :coefficient
    :electron => begins_formula
    :element | :open => begins_formula or may_end_unit or previous is :open | :keyword
    :count => previous is :element | :close
    :charge => may_end_unit or previous is :electron
    :close => may_end_unit or previous is :charge
    :dot | :state => may_end_formula
    :plus | :arrow => may_end_term
    :above => previous is :arrow
    :below => previous is :arrow or may_end_condition
    :comma | :done => may_end_condition
    :keyword => previous.leads_to_condition() or may_end_term
    :quantity => previous.leads_to_condition()
    :name => false
  }
}

// Returns none before the first token and after the last.
pub fn Equation.role_at(self, at: Int) -> Role? { (try @tokens.get(at)).symbol.role() }

// If an element or a bracketed group begins at `first`, returns where it ends, after its count.
pub fn Equation.unit_end(self, first: Int) -> Size? {
  claim if result is some(end) { first < end <= @tokens.size }

  if @role_at(first) is not some(:element | :open) { return none }
  end = @partners[first] + 1
  if @role_at(end) == :count { end + 1 } else { end }
}

// If an element or a bracketed group ends at `end`, after its count, returns where it begins.
pub fn Equation.unit_start(self, end: Size) -> Size? {
  last = if @role_at(end - 1) == :count { end - 2 } else { end - 1 }
  if @role_at(last) is some(:element | :close) { @partners[last] } else { none }
}

pub fn Equation.charge_at(self, at: Size) -> Symbol? {
  if @role_at(at) == :charge { @tokens[at].symbol } else { none }
}

pub fn Equation.has_charge_ahead(self, at: Size) -> Bool { @charges_ahead.get(at) == true }

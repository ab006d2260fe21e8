// Finds the places in an equation where a familiar group's name can be used.
//
// The same symbols in the same order aren't enough. The `SO3` in sulfur trioxide isn't sulfite, and
// the `H2O` in `CH2O` isn't water. Where there's doubt, the atoms are spoken and the name isn't.

import ./grammar { Equation, leads_to_charge }
import ./notation { Mark, Symbol, Token }
import ./wording { Wording }

// An ion has a charge, and any other group has none. `atoms` has the counts and brackets too, and
// `line` is where the tutor gave the rule.
pub data Group { atoms: List<Symbol>, charge: Symbol?, wording: Wording, line: Size }

// The tokens from `first` up to `end` are the atoms of the group that has this wording.
pub data Match { first: Size, end: Size, wording: Wording }

// Whether the matches are in order, and all among the first `size` tokens.
pub spec fn are_in_order(matches: [Match], size: Int) -> Bool {
  (every found in matches { found.first < found.end <= size })
    and every i in 0..matches.size, j in i + 1..matches.size { matches[i].end <= matches[j].first }
}

// Whether the tokens from `first` up to `end` are the group's atoms, counts and brackets in the
// same order, with no further count after them, and no charge but the group's own.
pub spec fn is_exactly(group: Group, tokens: [Token], first: Int, end: Int) -> Bool {
  0 <= first < end <= tokens.size
    and end - first == group.atoms.size
    and (every offset, atom in group.atoms { tokens[first + offset].symbol == atom })
    and if tokens.get(end) is some(next) {
      next.symbol.subject is not :mark(:count)
        and if next.symbol.subject is :mark(:positive | :negative) { group.charge == next.symbol }
    }
}

// Whether naming these tokens avoids the worst mistakes. No name is cut from the middle of a
// formula, only a positive ion from its start, and only a negative one from its end. An ion's name
// isn't given to a whole formula that has neither a charge nor brackets around it.
pub spec fn is_well_placed(group: Group, tokens: [Token], first: Int, end: Int) -> Bool {
  (before, after) = (tokens.get(first - 1)?.symbol.role(), tokens.get(end)?.symbol.role())
  sign = group.charge?.subject
  match (before is some(:element | :count | :close), after is some(:element | :open)) {
    (true, true) => false
    (false, true) => sign is some(:mark(:positive))
    (true, false) => sign is some(:mark(:negative)) and not leads_to_charge(tokens, end)
    (false, false) => sign is none or after is some(:charge) or before is some(:open)
  }
}

pub spec fn Match.is_exact(self, tokens: [Token], groups: [Group]) -> Bool {
  any group in groups {
    group.wording == @wording
      and is_exactly(group, tokens, @first, @end)
      and is_well_placed(group, tokens, @first, @end)
  }
}

// The group at position `group` fits the tokens from `first` up to `end`. `length` is how many
// elements, counts and brackets it has.
type Candidate { group: Size, first: Size, end: Size, length: Size }

spec fn Candidate.is_exact(self, tokens: [Token], groups: [Group]) -> Bool {
  groups.get(@group) is some(group)
    and is_exactly(group, tokens, @first, @end)
    and is_well_placed(group, tokens, @first, @end)
}

fn Candidate.to_match(self, groups: [Group]) -> Match {
  require @group < groups.size
  claim every tokens: List<Token> {
    if @is_exact(tokens, groups) { result.is_exact(tokens, groups) }
  }

  Match { first: @first, end: @end, wording: groups[@group].wording }
}

fn Candidate.overlaps(self, other: Candidate) -> Bool { @first < other.end and other.first < @end }

// Two that tie may share some of their atoms, as `BiO` and `OCl` do in `BiOCl`, or all of them, as
// manganate and permanganate do in `KMnO4`.
fn Candidate.ties(self, other: Candidate) -> Bool { @length == other.length and @overlaps(other) }

fn Candidate.is_whole_formula(self, equation: Equation) -> Bool {
  equation.unit_start(@first) is none and equation.unit_end(@end) is none
}

// Puts the longest first, and those of one length in reading order, so ties are side by side.
fn rank(edit candidates: List<Candidate>) {
  candidates.sort_by(candidate => (-candidate.length, candidate.first))
}

fn is_tied(ranked: [Candidate], at: Size) -> Bool {
  require at < ranked.size

  (ranked.get(at - 1) is some(before) and ranked[at].ties(before))
    or (ranked.get(at + 1) is some(after) and ranked[at].ties(after))
}

// Returns matches in order. They don't overlap, so there are no names inside a named group.
pub fn find_matches(equation: Equation, groups: [Group]) -> List<Match> {
  claim are_in_order(result, equation.tokens.size)
  claim every found in result { found.is_exact(equation.tokens, groups) }

  var candidates = List<Candidate>(), at: Size = 0
  while at < equation.tokens.size {
    invariant every candidate in candidates { candidate.is_exact(equation.tokens, groups) }

    here = candidates_at(equation, groups, at)
    candidates.extend(here)

    // This only saves time, since `choose` would use no name inside that of a whole formula.
    is_settled = not here.is_empty() and here[0].is_whole_formula(equation) and not is_tied(here, 0)
    at = if is_settled { here[0].end } else { at + 1 }
  }

  rank(edit candidates)
  choose(candidates, equation.tokens.size)
    .sorted_by(used => used.first)
    .map(used => used.to_match(groups))
}

// Returns the candidates that begin at `first`, ranked.
fn candidates_at(equation: Equation, groups: [Group], first: Size) -> List<Candidate> {
  claim every candidate in result {
    candidate.first == first and candidate.is_exact(equation.tokens, groups)
  }

  var candidates = List<Candidate>()
  if equation.unit_end(first) is none { return candidates }

  for at, group in groups {
    if not group.is_written_at(equation, first) { continue }

    // Two for the same atoms make a tie, and keeping more could take a great deal of memory.
    end = first + group.atoms.size
    if candidates.count(candidate => candidate.end == end) == 2 { continue }
    if not fits(equation, groups, group, first, end) { continue }

    length = group.atoms.count(atom => atom.role() is not :charge)
    candidates.push(Candidate { group: at, first, end, length })
  }

  // Most atoms begin no name, and even an empty sort for each of them would slow reading.
  if candidates.size > 1 { rank(edit candidates) }
  candidates
}

// Whether a candidate that begins at `first` overlaps another of the same length.
spec fn has_tie_at(candidates: [Candidate], first: Int) -> Bool {
  any at, candidate in candidates {
    candidate.first == first
      and any other_at, other in candidates { other_at != at and candidate.ties(other) }
  }
}

// Whether this candidate is used, or else one that overlaps it and is at least as long.
spec fn is_covered(candidate: Candidate, chosen: [Candidate]) -> Bool {
  any used in chosen { used.overlaps(candidate) and used.length >= candidate.length }
}

// This is the whole rule for choosing names. A candidate is used unless it ties, a longer one that
// overlaps it is used, or it begins where a tie does.
//
// One of the tied names may well be right, and a shorter name at their start would tell the student
// that another group begins there. So `K(NH4Br)` has no ammonium if two names for `NH4Br` tie. A
// name that gave way to a longer one is ruled out, so it leaves room even at its start.
fn choose(ranked: [Candidate], size: Size) -> List<Candidate> {
  proved require every candidate in ranked { candidate.first < candidate.end <= size }
  proved require every i in 0..ranked.size, j in i..ranked.size {
    ranked[i].length >= ranked[j].length
  }

  claim every used in result { ranked.has(used) }
  claim every i in 0..result.size, j in 0..result.size {
    i == j or not result[i].overlaps(result[j])
  }

  // No name is left out for the sake of a shorter one.
  claim every candidate in ranked {
    has_tie_at(ranked, candidate.first) or is_covered(candidate, result)
  }

  var chosen = List<Candidate>()
  var is_named = List.filled(size, false)
  var begins_tie = List.filled(size, false)
  for at, candidate in ranked {
    invariant every used in chosen {
      ranked[..at].has(used) and every token in used.first..used.end { is_named[token] }
    }

    invariant every token in 0..size {
      if is_named[token] {
        any used in chosen { used.first <= token < used.end }
      }
    }

    invariant every token in 0..size {
      if begins_tie[token] { has_tie_at(ranked, token) }
    }

    // Whatever took a candidate's atoms came earlier, so it's at least as long.
    invariant every done in ranked[..at] { begins_tie[done.first] or is_covered(done, chosen) }

    (first, end) = (candidate.first, candidate.end)
    if is_tied(ranked, at) { begins_tie[first] = true }
    if begins_tie[first] or is_named[first..end].has(true) { continue }
    is_named[first..end].fill(true)
    chosen.push(candidate)
  }

  chosen
}

// A count after the last atom would make it another group, as in `OH2`.
fn Group.is_written_at(self, equation: Equation, first: Int) -> Bool {
  if not 0 <= first <= equation.tokens.size - @atoms.size { return false }
  for offset, atom in @atoms {
    if equation.tokens[first + offset].symbol != atom { return false }
  }

  equation.role_at(first + @atoms.size) != :count
}

// A group has to be a whole formula, which may be in brackets, or else one half of a salt.
fn fits(equation: Equation, groups: [Group], group: Group, first: Size, end: Size) -> Bool {
  claim if result { is_well_placed(group, equation.tokens, first, end) }

  match (equation.unit_start(first), equation.unit_end(end)) {
    (none, none) => fits_whole(equation, group, first, end)
    (none, some(next_end)) => group.can_be_half(:positive)
      and (ends_salt(equation, next_end) or is_anion_at(equation, groups, end))
    (some(previous), none) => group.can_be_half(:negative)
      and ends_salt(equation, end)
      and (equation.unit_start(previous) is none or is_cation_before(equation, groups, first))
    (some(_), some(_)) => false
  }
}

fn fits_whole(equation: Equation, group: Group, first: Size, end: Size) -> Bool {
  charge = equation.charge_at(end)
  if charge is not none { return group.charge == charge }

  // A formula with no charge and no brackets around it is neutral.
  open = first - 1
  brackets_end = equation.unit_end(open) else return group.charge is none

  // Brackets that stand alone, as in `[NO2]^+`, have the group's charge after them.
  if equation.unit_start(open) is none and equation.unit_end(brackets_end) is none {
    has_count = equation.role_at(brackets_end - 1) == :count
    return group.charge == if has_count { none } else { equation.charge_at(brackets_end) }
  }

  group.charge is none or group.has_several_elements()
}

// An ion of one element is known only by its charge. The `O2` in `CO2` isn't peroxide.
fn Group.has_several_elements(self) -> Bool {
  first = @atoms.first_where(atom => atom.role() is :element) else return false
  @atoms.any(atom => atom.role() is :element and atom != first)
}

fn Group.can_be_half(self, sign: Mark) -> Bool {
  @charge is some(charge) and charge.is_mark(sign) and @has_several_elements()
}

// A salt as a whole has no charge, even outside its brackets, as in `[HSO4]^-`.
fn ends_salt(equation: Equation, end: Size) -> Bool {
  equation.unit_end(end) is none and not equation.has_charge_ahead(end)
}

fn is_anion_at(equation: Equation, groups: [Group], first: Size) -> Bool {
  groups.any(
    group => group.can_be_half(:negative)
      and group.is_written_at(equation, first)
      and ends_salt(equation, first + group.atoms.size)
  )
}

fn is_cation_before(equation: Equation, groups: [Group], end: Size) -> Bool {
  groups.any(group => {
    first = end - group.atoms.size
    group.can_be_half(:positive)
      and group.is_written_at(equation, first)
      and equation.unit_start(first) is none
  })
}

// Divides an equation into the parts that a student can explore.

import ./familiar { Match, are_in_order }
import ./grammar { Equation }
import ./notation { Role }

// An atom or a bracketed group includes its count. An adduct is what a dot adds to a formula, such
// as a crystal's water. An arrow includes its conditions.
pub table PartKind | title: Str {
  equation         | "equation"
  left_side        | "left side"
  middle           | "middle"
  right_side       | "right side"
  arrow            | "arrow"
  term             | "formula"
  coefficient      | "coefficient"
  familiar_group   | "familiar group"
  bracketed_group  | "bracketed group"
  atom             | "atom"
  electron         | "electron"
  charge           | "charge"
  adduct           | "attached formula"
  state            | "state"
  condition_over   | "condition over the arrow"
  condition_under  | "condition under the arrow"
}

// A part that's made of the tokens from `first` up to `end`.
pub data Section { kind: PartKind, first: Size, end: Size }

// Lists the sections in reading order, each before those inside it. The first is the whole text.
pub fn sections(equation: Equation, matches: [Match]) -> List<Section> {
  proved require are_in_order(matches, equation.tokens.size)
  claim result.first() is some(all) and all.first == 0 and all.end == equation.tokens.size
  claim every section in result { section.first < section.end <= equation.tokens.size }

  size = equation.tokens.size
  has_arrow = find_role(equation, 0, role => role is :arrow) < size

  var found = List<Section>(), next_match: Size = 0, condition = PartKind.condition_over
  if find_role(equation, 0, role => role.follows_term()) < size {
    found.push(Section { kind: :equation, first: 0, end: size })
  }

  for first in 0..size {
    invariant if found.first() is some(all) {
      all.first == 0 and all.end == size
    } else {
      first == 0 and not has_arrow and find_role(equation, 0, role => role.follows_term()) == size
    }

    previous = equation.role_at(first - 1)
    begins_side = previous is none | some(:done)
      or (previous == :arrow and not begins_conditions(equation, first))
    if has_arrow and begins_side { found.push(side_at(equation, first)) }
    if begins_side or previous == :plus {
      found.push(Section {
        kind: :term,
        first,
        end: find_role(equation, first + 1, role => role.follows_term()),
      })
    }

    if previous is some(role) and role.leads_to_condition() {
      if role is :above { condition = :condition_over }
      if role is :below { condition = :condition_under }
      end = find_role(equation, first + 1, next => next.follows_condition())
      found.push(Section { kind: condition, first, end })
    }

    if matches.get(next_match) is some(group) and group.first == first {
      found.push(Section { kind: :familiar_group, first, end: group.end })
      next_match += 1
    }

    if piece_at(equation, first) is some(piece) { found.push(piece) }
  }

  found
}

fn side_at(equation: Equation, first: Size) -> Section {
  require first < equation.tokens.size

  end = find_role(equation, first + 1, role => role is :arrow)
  kind: PartKind = if first == 0 {
    :left_side
  } else if end == equation.tokens.size {
    :right_side
  } else {
    :middle
  }

  Section { kind, first, end }
}

// Returns the smallest section that begins with this token, if any does.
fn piece_at(equation: Equation, first: Size) -> Section? {
  require first < equation.tokens.size

  next = first + 1
  (kind, end): (PartKind, Size) = match equation.tokens[first].symbol.role() {
    :element => (:atom, try equation.unit_end(first))
    :open => (:bracketed_group, try equation.unit_end(first))
    :coefficient => (:coefficient, if equation.role_at(next) == :over { next + 1 } else { next })
    :dot => (:adduct, find_role(equation, next, follows_adduct))
    :electron => (:electron, next)
    :charge => (:charge, next)
    :state => (:state, next)
    :arrow => (:arrow, arrow_end(equation, next))
    :count | :close | :over | :plus | :name => return none
    :above | :below | :comma | :done | :keyword | :quantity => return none
  }

  Section { kind, first, end }
}

// A state or a keyword is about the whole term, so it's no part of the last adduct.
fn follows_adduct(role: Role) -> Bool { role.follows_species() or role is :state | :keyword }

fn begins_conditions(equation: Equation, at: Size) -> Bool {
  equation.role_at(at) is some(role) and role.starts_conditions()
}

// Returns where the arrow before `next` ends, after any conditions.
fn arrow_end(equation: Equation, next: Size) -> Size {
  require next <= equation.tokens.size

  if begins_conditions(equation, next)
      and equation.tokens[next..].find_where(token => token.symbol.role() is :done) is some(done) {
    return next + done + 1
  }

  next
}

// Returns the first position from `start` on whose role is wanted, or else the end.
fn find_role(equation: Equation, start: Size, is_wanted: pure fn(Role) -> Bool) -> Size {
  require start <= equation.tokens.size
  claim start <= result <= equation.tokens.size
  claim every at in start..result { not is_wanted(equation.tokens[at].symbol.role()) }
  claim if equation.tokens.get(result) is some(token) { is_wanted(token.symbol.role()) }

  for at in start..equation.tokens.size {
    if is_wanted(equation.tokens[at].symbol.role()) { return at }
  }

  equation.tokens.size
}

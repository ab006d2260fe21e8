// The symbols that equations are made of, and the ways that each can be written.

// A stretch of the caller's text, in UTF-8 bytes, from `start` up to but not including `end`.
pub data Span { start: Size, end: Size }

// The job that a symbol does in an equation. `name` is for a familiar group's name. An arrow's
// conditions begin at `above` or `below`, have a `comma` between them, and end at `done`.
pub type Role =
  | element
  | electron
  | count
  | charge
  | open
  | close
  | coefficient
  | over
  | dot
  | state
  | plus
  | arrow
  | name
  | above
  | below
  | comma
  | done
  | keyword
  | quantity

// Whether this role starts the conditions that are over an arrow, or those that are under it.
pub fn Role.starts_conditions(self) -> Bool { self is :above | :below }

// Whether a condition comes straight after a symbol with this role.
pub fn Role.leads_to_condition(self) -> Bool { @starts_conditions() or self is :comma }

// A condition runs up to the next symbol with one of these roles.
pub fn Role.follows_condition(self) -> Bool { self is :below | :comma | :done }

// A term runs up to the next of these. It's a formula with all that dots attach to it, such as
// `CuSO4·5H2O(s)`, and may be on a side or on an arrow.
pub fn Role.follows_term(self) -> Bool { self is :plus | :arrow or @follows_condition() }

// A species is what has a charge of its own, so it also stops at a dot. `CuSO4·5H2O` has two.
pub fn Role.follows_species(self) -> Bool { self is :dot or @follows_term() }

// The fixed subjects, which are all but the elements, keywords and units that a tutor can add to.
// `start` and `end` are never written, but the detailed style says them on each side of a familiar
// group. `minus` is only said as part of a quantity.
pub table Mark | role: Role {
  count        | :count
  positive     | :charge
  negative     | :charge
  coefficient  | :coefficient
  over         | :over
  electron     | :electron
  dot          | :dot
  plus         | :plus
  open_round   | :open
  close_round  | :close
  open_square  | :open
  close_square | :close
  open_curly   | :open
  close_curly  | :close
  solid        | :state
  liquid       | :state
  gas          | :state
  aqueous      | :state
  forward      | :arrow
  backward     | :arrow
  equilibrium  | :arrow
  both_ways    | :arrow
  resonance    | :arrow
  equals       | :arrow
  start        | :name
  end          | :name
  above        | :above
  below        | :below
  comma        | :comma
  done         | :done
  minus        | :quantity
}

// What a symbol stands for, apart from its number. Each subject has words of its own.
pub type Subject = element(Text) | mark(Mark) | keyword(Text) | unit(Text)

// A keyword goes by one of its spellings, so that a rule for any of them covers them all.
pub table main_spelling(keyword: Str) -> Str {
  "Δ" or "∆"   => "heat"
  "hν" or "hv" => "light"
  else         => keyword
}

// What to call a subject in a message.
pub fn Subject.title(self) -> Text {
  match self {
    :element(written) | :keyword(written) | :unit(written) => written
    :mark(mark) => mark.name.replace("_", " ")
  }
}

// The letters that can stand for an unknown number, as all of a count or a coefficient.
pub type Letter = n | x

// A symbol is the same however it was written, so `^2-` and `²⁻` are equal. Only counts, charges,
// coefficients, denominators and quantities have numbers. Those are only ever spoken and compared,
// so they stay as text, and can be of any length. A quantity is one symbol, whose subject is its
// unit, and only a quantity can have a minus.
pub data Symbol { subject: Subject, number: Text = "", has_minus: Bool = false }

pub fn Symbol.role(self) -> Role {
  // A voice may tell a count from a charge by its role, and other claims go by it too.
  claim (result is :count) == (@subject is :mark(:count))
  claim (result is :charge) == (@subject is :mark(:positive | :negative))
  claim (result is :name) == (@subject is :mark(:start | :end))
  claim (result is :quantity) == (@subject is :unit(_) | :mark(:minus))

  match @subject {
    :element(_) => :element
    :mark(mark) => mark.role
    :keyword(_) => :keyword
    :unit(_) => :quantity
  }
}

pub fn Symbol.letter(self) -> Letter? { Letter.from_name(@number) }

// Whether a familiar group can have this symbol in it.
pub fn Symbol.can_be_named(self) -> Bool {
  @role() is :element | :count | :open | :close | :charge and @letter() is none
}

pub fn Symbol.is_mark(self, mark: Mark) -> Bool { @subject == :mark(mark) }

pub data Token { symbol: Symbol, source: Span }

// Whether each token has characters of its own, in order, among the first `size` bytes.
pub spec fn lie_in_order(tokens: [Token], size: Int) -> Bool {
  (every token in tokens { token.source.start < token.source.end <= size })
    and every i in 1..tokens.size { tokens[i - 1].source.end <= tokens[i].source.start }
}

// The marks that have fixed spellings. A spelling comes before any other that it begins with.
pub const spellings: List<(Text, Mark)> = [
  ("(s)", :solid),
  ("(l)", :liquid),
  ("(g)", :gas),
  ("(aq)", :aqueous),
  ("(", :open_round),
  (")", :close_round),
  ("[", :open_square),
  ("]", :close_square),
  ("\{", :open_curly),
  ("}", :close_curly),
  ("+", :plus),
  ("e", :electron),
  ("·", :dot),
  ("⋅", :dot),
  ("•", :dot),
  ("∙", :dot),
  ("*", :dot),
  ("->", :forward),
  ("-->", :forward),
  ("→", :forward),
  ("⟶", :forward),
  ("<->", :resonance),
  ("↔", :resonance),
  ("⟷", :resonance),
  ("<-", :backward),
  ("←", :backward),
  ("⟵", :backward),
  ("<=>", :equilibrium),
  ("⇌", :equilibrium),
  ("⇋", :equilibrium),
  ("⇄", :both_ways),
  ("⇆", :both_ways),
  ("=", :equals),
]

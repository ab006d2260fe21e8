// Pairs up the brackets in an equation's formulas, a token at a time.

part of grammar

// `partners` is as in an Equation, except that a bracket has its own position until it's closed.
type Pairing { partners: List<Size>, unclosed: List<Size> }

fn Pairing.new(size: Size) -> Pairing {
  Pairing { partners: List.filled_by(size, at => at), unclosed: [] }
}

// Takes in the token at `at`. Brackets can hold only a formula, so all must close before it ends.
fn Pairing.add(edit self, tokens: [Token], at: Size) {
  proved require at < tokens.size and @partners.size == tokens.size
  proved require every open in @unclosed { open < at }

  token = tokens[at]
  role = token.symbol.role()
  if role is :open {
    @unclosed.push(at)
  } else if role is :close {
    open = @unclosed.pop() else fail Flaw.unopened_bracket.of(token.source)
    if not are_a_pair(tokens[open].symbol, token.symbol) {
      fail Flaw.wrong_bracket.of(token.source)
    }

    @partners[open] = at
    @partners[at] = open
  } else if not is_in_formula(role) {
    @check_closed(tokens)
  }
}

fn Pairing.check_closed(self, tokens: [Token]) {
  proved require every open in @unclosed { open < tokens.size }

  if @unclosed.last() is some(open) { fail Flaw.unclosed_bracket.of(tokens[open].source) }
}

const bracket_pairs: List<(Mark, Mark)> = [
  (:open_round, :close_round),
  (:open_square, :close_square),
  (:open_curly, :close_curly),
]

fn are_a_pair(open: Symbol, close: Symbol) -> Bool {
  bracket_pairs.any(((left, right)) => open.is_mark(left) and close.is_mark(right))
}

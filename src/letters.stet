// Chooses how to say an n or an x that stands for a number.
//
// No rule's words can have a number in them, but they can have these letters. If nitrogen is "N",
// then a brief `nO2` would sound like `NO2`.

part of rules

// A letter that's `labeled` has a count's or a coefficient's detailed words before it wherever
// digits would stand alone.
type Manner = like_digits | labeled

// The words that go with a symbol's number. Returns none if its subject has no words, or its letter
// can't be said.
pub fn Rules.symbol_wording(self, symbol: Symbol) -> Wording? {
  // Only a letter changes a subject's words, and only by filling in brief ones that are empty.
  claim if not is_letter(symbol.number) { result == @wording(symbol.subject) }
  claim if result is some(said) {
    @wording(symbol.subject) is some(given)
      and said.detailed == given.detailed
      and (said.brief == given.brief or (given.brief.is_empty() and said.brief == given.detailed))
  }

  wording = try @wording(symbol.subject)
  letter = symbol.letter() else return wording
  manner = try @manners.get(letter)
  if manner is :like_digits or not wording.brief.is_empty() { return wording }
  Wording { ..wording, brief: wording.detailed }
}

const manners_by_preference: List<Manner?> = [Manner.like_digits, Manner.labeled, none]

// Takes the first manners that can't be misheard. The last that's tried says neither letter.
fn Rules.choose_manners(edit self) {
  claim @tells_letters_apart(:brief) and @tells_letters_apart(:detailed)

  for for_n in manners_by_preference {
    for for_x in manners_by_preference {
      @manners = Map()
      if for_n is some(manner) { @manners[:n] = manner }
      if for_x is some(manner) { @manners[:x] = manner }
      if @are_letters_clear(:brief) and @are_letters_clear(:detailed) { return }
    }
  }
}

fn clash_among(phrases: [Str]) -> Clash? {
  find_clash(phrases.map(phrase => sound_of(phrase.words().map(word => copy word))))
}

expect clash_among(["tin", "lead", "tin"]) == Clash { first: [0], second: [2] }
expect clash_among(["c", "o", "c o"]) is not none
expect clash_among(["c", "o", "co"]) is none
expect clash_among(["open", "open square", "square root"]) is none

// The shortest clash is "b", "a b a", "b a" against "b a", "b", "a b a".
expect clash_among(["b", "a b a", "b a"]) is not none

type Word = a | b
type Phrase = List<Word> where 1 <= it.size <= 3
type Phrases = List<Phrase> where it.size <= 4

// Tries every sequence of up to five phrases.
fn has_short_clash(phrases: [Phrase]) -> Bool {
  var heard = Set<List<Word>>(), latest: List<List<Word>> = [[]]
  for _ in 0..5 {
    var longer = List<List<Word>>()
    for words in latest {
      for phrase in phrases {
        if not heard.add(words + phrase) { return true }
        longer.push(words + phrase)
      }
    }

    latest = longer
  }

  false
}

test "every clash that's found is real, and none is missed" (phrases: Phrases) {
  if find_clash(phrases.map(phrase => sound_of(phrase.map(word => copy word.name))))
      is some(clash) {
    expect clash.first != clash.second
    expect clash.first.flat_map(at => phrases[at]) == clash.second.flat_map(at => phrases[at])
  } else {
    expect not has_short_clash(phrases)
  }
}

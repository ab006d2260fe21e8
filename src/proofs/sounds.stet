// Shows that a search of the vocabulary covers all that the rules can say.

part of rules

spec fn Rules.is_listed_in(self, entries: [Entry], style: Style, numbers: Numbers) -> Bool {
  every meaning: Meaning {
    if meaning.is_included(numbers) { @has_entry(entries, meaning, style) }
  }
}

// What's never said needs no entry.
spec fn Rules.has_entry(self, entries: [Entry], meaning: Meaning, style: Style) -> Bool {
  opaque

  if @words_for(meaning, style) is some(words) {
    any entry in entries { entry.meaning == meaning and entry.words == words }
  }
}

// Where each of these phrases is among the entries.
spec fn Rules.positions(self, entries: [Entry], meanings: [Meaning], style: Style) -> [Size] {
  meaning = meanings.first() else return []
  at = entries.find_where(
    entry => entry.meaning == meaning and @words_for(meaning, style) == entry.words
  ) else return []
  position = Size.of(at) else return []
  [position] + @positions(entries, meanings[1..], style)
}

spec fn are_sounds_of(sounds: [Text], entries: [Entry]) -> Bool {
  sounds.size == entries.size
    and Size.of(entries.size) is not none
    and every at, entry in entries { sounds[at] == sound(entry.words) }
}

proof fn positions_sound_the_same(
  rules: Rules,
  entries: [Entry],
  sounds: [Text],
  meanings: [Meaning],
  style: Style,
  numbers: Numbers,
) {
  require rules.is_listed_in(entries, style, numbers)
    and are_sounds_of(sounds, entries)
    and rules.can_say(meanings, style, numbers)

  spec positions = rules.positions(entries, meanings, style)
  claim positions.size == meanings.size
    and every i, at in positions { at < entries.size and entries[at].meaning == meanings[i] }
  claim strung(sounds, positions) == rules.said(meanings, style)

  decreases meanings.size

  if meanings.size > 0 {
    positions_sound_the_same(rules, entries, sounds, meanings[1..], style, numbers)
  }
}

proof fn search_covers_all(
  rules: Rules,
  entries: [Entry],
  sounds: [Text],
  style: Style,
  numbers: Numbers,
) {
  require rules.is_listed_in(entries, style, numbers)
    and are_sounds_of(sounds, entries)
    and can_be_told_apart(sounds)
  claim rules.tells_phrases_apart(style, numbers)

  prove every first: List<Meaning>, second: List<Meaning> {
    if rules.can_say(first, style, numbers)
        and rules.can_say(second, style, numbers)
        and first != second {
      rules.said(first, style) != rules.said(second, style)
    }
  } by {
    positions_sound_the_same(rules, entries, sounds, first, style, numbers)
    positions_sound_the_same(rules, entries, sounds, second, style, numbers)
    prove rules.positions(entries, first, style) != rules.positions(entries, second, style)
  }
}

proof fn manners_change_no_phrase(before: Rules, after: Rules, style: Style) {
  require identical(before.wordings, after.wordings) and identical(before.groups, after.groups)
  require before.is_unambiguous(style)
  claim after.is_unambiguous(style)

  prove every meanings: List<Meaning> {
    if after.can_say(meanings, style, :left_out) {
      before.can_say(meanings, style, :left_out)
        and before.said(meanings, style) == after.said(meanings, style)
    }
  } by {
    say_the_same(before, after, meanings, style)
  }
}

proof fn say_the_same(before: Rules, after: Rules, meanings: [Meaning], style: Style) {
  require identical(before.wordings, after.wordings) and identical(before.groups, after.groups)
  require after.can_say(meanings, style, :left_out)
  claim before.can_say(meanings, style, :left_out)
  claim before.said(meanings, style) == after.said(meanings, style)
  decreases meanings.size

  if meanings.size > 0 { say_the_same(before, after, meanings[1..], style) }
}

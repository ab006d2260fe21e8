// Lemmas for the claims about the brief style, and about which names a part has.

part of speech

proof fn goes_on_with_cues(
  phrases: [Phrase],
  names: [Name],
  cues: [Cue],
  first: Int,
  at: Int,
  end: Int,
) {
  require 0 <= first <= at <= end <= cues.size and says_briefly(phrases, names, cues, first, at)
  require every cue in cues { cue.token.symbol.role() is not :name }
  claim says_briefly(phrases + cues[at..end].map(cue => cue.in_brief()), names, cues, first, end)
  decreases end

  if at < end { goes_on_with_cues(phrases, names, cues, first, at, end - 1) }
}

proof fn holds_with_more_names(
  phrases: [Phrase],
  names: [Name],
  more: [Name],
  cues: [Cue],
  first: Int,
  end: Int,
) {
  require says_briefly(phrases, names, cues, first, end)
  require every name in names { more.has(name) }
  claim says_briefly(phrases, more, cues, first, end)

  if phrases.last() is some(last) {
    earlier = phrases[..phrases.size - 1]
    prove every start in first..end {
      if last.stands_for(names, cues, start, end)
          and says_briefly(earlier, names, cues, first, start) {
        last.stands_for(more, cues, start, end) and says_briefly(earlier, more, cues, first, start)
      }
    } by {
      holds_with_more_names(earlier, names, more, cues, first, start)
    }
  }
}

proof fn loses_no_symbol(phrases: [Phrase], names: [Name], cues: [Cue], first: Int, end: Int) {
  require says_briefly(phrases, names, cues, first, end)
  claim keeps_symbols(phrases, names, cues, first, end)

  if phrases.last() is some(last) {
    earlier = phrases[..phrases.size - 1]
    prove every start in first..end {
      if last.stands_for(names, cues, start, end)
          and says_briefly(earlier, names, cues, first, start) {
        keeps_symbols(phrases, names, cues, first, end)
      }
    } by {
      loses_no_symbol(earlier, names, cues, first, start)
    }
  }
}

proof fn are_just_those_within(names: [Name], skipped: Int, size: Int, first: Int, end: Int) {
  require 0 <= skipped <= skipped + size <= names.size
  require every at, name in names {
    name.is_within(first, end) == (skipped <= at < skipped + size)
  }

  claim names[skipped..skipped + size] == names.filter(name => name.is_within(first, end))

  // The filter drops the names on each side of that run, and keeps all of those in it.
  filter_none(names[..skipped], name => name.is_within(first, end))
  filter_none(names[skipped + size..], name => name.is_within(first, end))
  filter_all(names[skipped..skipped + size], name => name.is_within(first, end))
}

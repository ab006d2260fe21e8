// Shows that the search misses no clash. When it ends, whatever is added to a race leads to another
// race or to a disagreement, and never to a tie.

part of ambiguity

spec fn has_lead(races: [Race], phrase: Int, start: Int) -> Bool {
  any race in races { race.lead.phrase == phrase and race.lead.start == start }
}

// Whether there's a race for each whole phrase, and for each lead that's been crossed off.
spec fn are_entered(races: [Race], untried: [List<Bool>]) -> Bool {
  (every phrase in 0..untried.size { has_lead(races, phrase, 0) })
    and every phrase, starts in untried {
      every start, is_untried in starts { is_untried or has_lead(races, phrase, start) }
    }
}

// Whether adding this phrase makes no tie, and any lead that it leaves has a race. Two sequences
// that begin with the same phrase needn't be tried.
spec fn is_settled(races: [Race], sounds: [Text], lead: Lead, added: Int) -> Bool {
  if not (lead.is_among(sounds) and 0 <= added < sounds.size) { return false }
  if lead.start == 0 and lead.phrase == added { return true }

  (extra, sound) = (sounds[lead.phrase].bytes[lead.start..], sounds[added].bytes)
  sound != extra
    and (not sound.is_prefix_of(extra) or has_lead(races, lead.phrase, lead.start + sound.size))
    and (not extra.is_prefix_of(sound) or has_lead(races, added, extra.size))
}

// Whether every phrase has been tried in each of the first `count` races.
spec fn are_settled(races: [Race], sounds: [Text], count: Int) -> Bool {
  every at, race in races {
    if at < count {
      every added in 0..sounds.size { is_settled(races, sounds, race.lead, added) }
    }
  }
}

proof fn keeps_leads(races: [Race], next: Race) {
  claim has_lead(races + [next], next.lead.phrase, next.lead.start)
  claim every phrase: Int, start: Int {
    if has_lead(races, phrase, start) { has_lead(races + [next], phrase, start) }
  }
}

spec fn is_complete(races: [Race], sounds: [Text]) -> Bool {
  are_settled(races, sounds, races.size)
    and every phrase, sound in sounds { sound.size > 0 and has_lead(races, phrase, 0) }
}

proof fn no_clash_is_missed(races: [Race], sounds: [Text]) {
  require is_complete(races, sounds)
  claim can_be_told_apart(sounds)

  prove every first: List<Size>, second: List<Size> {
    if are_among(first, sounds) and are_among(second, sounds) and first != second {
      strung(sounds, first) != strung(sounds, second)
    }
  } by {
    sound_different(races, sounds, first, second)
  }
}

// Skips the phrases that the two share. Where they part, one leads by a whole phrase.
proof fn sound_different(races: [Race], sounds: [Text], first: [Size], second: [Size]) {
  require is_complete(races, sounds)
  require are_among(first, sounds) and are_among(second, sounds) and first != second
  claim strung(sounds, first) != strung(sounds, second)
  decreases first.size

  if first.size > 0 and second.size > 0 {
    if first[0] == second[0] {
      sound_different(races, sounds, first[1..], second[1..])
    } else {
      never_tie(races, sounds, first[0], 0, first[1..], second)
    }
  }
}

// However the two sequences of a race go on, they don't end up sounding the same.
proof fn never_tie(
  races: [Race],
  sounds: [Text],
  phrase: Int,
  start: Int,
  ahead: [Size],
  behind: [Size],
) {
  require is_complete(races, sounds) and has_lead(races, phrase, start)
  require 0 <= phrase < sounds.size and 0 <= start < sounds[phrase].size
  require are_among(ahead, sounds) and are_among(behind, sounds)
  require start > 0 or behind.size == 0 or behind[0] != phrase
  claim sounds[phrase].bytes[start..] + strung(sounds, ahead) != strung(sounds, behind)
  decreases ahead.size + behind.size

  if behind.size > 0 {
    (added, rest) = (behind[0], behind[1..])
    (extra, sound) = (sounds[phrase].bytes[start..], sounds[added].bytes)
    if sound.size <= extra.size {
      if sound.is_prefix_of(extra) {
        never_tie(races, sounds, phrase, start + sound.size, ahead, rest)
      }
    } else {
      if extra.is_prefix_of(sound) { never_tie(races, sounds, added, extra.size, rest, ahead) }
    }
  }
}

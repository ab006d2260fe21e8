// Finds two ways to string phrases together that sound the same. It's the Sardinas-Patterson test,
// which finds such a pair whenever there is one, however long.

part proofs/ambiguity

// Two different sequences of phrases, given by their positions, that have the same words.
pub data Clash { first: List<Size>, second: List<Size> }

// Two sequences agree until one runs out. The other's lead is the rest of its last phrase, from
// the byte `start` on. A copy of each lead would take memory by the square of a phrase's length.
type Lead { phrase: Size, start: Size }

spec fn Lead.is_among(self, sounds: [Text]) -> Bool {
  @phrase < sounds.size and @start <= sounds[@phrase].size
}

// How a lead came about: the sequence that was behind in an `earlier` race got the phrase `added`.
type Race { lead: Lead, added: Size, earlier: Size? }

spec fn are_linked(races: [Race], sounds: [Text]) -> Bool {
  every at, race in races {
    race.lead.is_among(sounds)
      and race.added < sounds.size
      and if race.earlier is some(earlier) { earlier < at }
  }
}

// With a space after every word, one sound can begin with another only by whole words.
pub fn sound_of(words: [Text]) -> Text { words.join(" ") + " " }

// What's heard when the phrases at these positions are said one after another.
pub spec fn strung(sounds: [Text], phrases: [Size]) -> [u8] {
  phrase = phrases.first() else return []
  sound = sounds.get(phrase) else return []
  sound.bytes + strung(sounds, phrases[1..])
}

spec fn are_among(phrases: [Size], sounds: [Text]) -> Bool {
  every phrase in phrases { phrase < sounds.size }
}

// Whether two sequences of these phrases, however long, sound the same only if they are the same.
pub spec fn can_be_told_apart(sounds: [Text]) -> Bool {
  every first: List<Size>, second: List<Size> {
    if are_among(first, sounds) and are_among(second, sounds) and first != second {
      strung(sounds, first) != strung(sounds, second)
    }
  }
}

// Takes the `sound_of` each phrase.
pub fn find_clash(sounds: [Text]) -> Clash? {
  proved require every sound in sounds { sound.size > 0 }
  claim if result is none { can_be_told_apart(sounds) }
  claim if result is some(clash) {
    every at in clash.first + clash.second { at < sounds.size }
  }

  var races = List.filled_by(sounds.size, phrase => Race {
    lead: Lead { phrase, start: 0 },
    added: phrase,
    earlier: none,
  })

  // Only its lead decides how a race can go on, so each lead is tried once.
  var untried = sounds.map(sound => List.filled(sound.size + 1, true)), at: Size = 0
  while at < races.size {
    invariant are_linked(races, sounds)
    invariant untried.size == sounds.size
    invariant every phrase, starts in untried { starts.size == sounds[phrase].size + 1 }

    invariant at <= races.size and are_entered(races, untried)
    invariant are_settled(races, sounds, at)

    spec work = races.size + untried.sum(starts => starts.count_of(true))

    decreases work - at

    lead = races[at].lead
    for added, sound in sounds {
      invariant races.size + untried.sum(starts => starts.count_of(true)) == work
      invariant at < races.size and races[at].lead == lead
      invariant are_entered(races, untried) and are_settled(races, sounds, at)
      invariant every tried in 0..added { is_settled(races, sounds, lead, tried) }

      if lead.start == 0 and lead.phrase == added { continue }
      if sound.bytes == lead.bytes(sounds) { return retraced(races, at, added, sounds) }
      if lead.after(added, sounds) is some(next) and untried[next.phrase][next.start] {
        untried[next.phrase][next.start] = false
        proof keeps_leads(races, Race { lead: next, added, earlier: at })
        races.push(Race { lead: next, added, earlier: at })
      }
    }

    at += 1
  }

  proof no_clash_is_missed(races, sounds)
  none
}

fn Lead.bytes(self, sounds: [Text]) -> [u8] {
  require @phrase < sounds.size and @start <= sounds[@phrase].size

  sounds[@phrase].bytes[@start..]
}

// Adds a phrase to the sequence that's behind, unless the two would then disagree.
fn Lead.after(self, added: Size, sounds: [Text]) -> Lead? {
  proved require @is_among(sounds) and added < sounds.size

  (extra, sound) = (@bytes(sounds), sounds[added].bytes)
  if extra.starts_with(sound) { return Lead { phrase: @phrase, start: @start + sound.size } }
  if sound.starts_with(extra) { Lead { phrase: added, start: extra.size } } else { none }
}

// Lists the two sequences of a race that the phrase `equalizer` has tied, working backward.
fn retraced(races: [Race], last: Size, equalizer: Size, sounds: [Text]) -> Clash {
  proved require are_linked(races, sounds) and last < races.size and equalizer < sounds.size
  claim every phrase in result.first + result.second { phrase < sounds.size }

  var first = List<Size>(), second: List<Size> = [equalizer], is_first_ahead = true, at = last
  loop {
    decreases at

    race = races[at]
    gap = if race.earlier is some(earlier) { races[earlier].lead.bytes(sounds).size } else { 0 }
    took_lead = sounds[race.added].size > gap
    if took_lead == is_first_ahead { first.push(race.added) } else { second.push(race.added) }
    if took_lead { is_first_ahead = not is_first_ahead }
    at = race.earlier else return Clash { first: first.reversed(), second: second.reversed() }
  }
}

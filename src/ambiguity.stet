// Finds two ways to string phrases together that sound the same. It's the Sardinas-Patterson test,
// which finds such a pair whenever there is one, however long.

// Two different sequences of phrases, given by their positions, that have the same words.
pub data Clash { first: List<Size>, second: List<Size> }

// Two sequences that agree until `behind` runs out, which leaves `ahead` with `extra` words.
type Race { ahead: List<Size>, behind: List<Size>, extra: Text }

spec fn Race.is_among(self, count: Int) -> Bool {
  (every at in @ahead { at < count }) and every at in @behind { at < count }
}

// Each phrase is a list of words, and isn't empty.
pub fn find_clash(phrases: [List<Text>]) -> Clash? {
  claim if result is some(clash) {
    every at in clash.first + clash.second { at < phrases.size }
  }

  // With a space after every word, one text can begin with another only by whole words.
  sounds = phrases.map(words => words.join(" ") + " ")

  var races = Deque<Race>(), seen = Set<Text>()
  for index, sound in sounds {
    races.push_back(Race { ahead: [index], behind: [], extra: sound })
  }

  // Only `extra` decides how a race can go on, and that's always the end of some phrase. So there
  // are few to try.
  while races.pop_front() is some(race) {
    invariant every waiting in races { waiting.is_among(sounds.size) }

    for index, sound in sounds {
      if race.behind.is_empty() and race.ahead.first() == index { continue }
      if sound == race.extra {
        return Clash { first: race.ahead, second: race.behind + [index] }
      }

      if race.extended(index, sound) is some(next) and seen.add(next.extra) {
        races.push_back(next)
      }
    }
  }

  none
}

// Adds a phrase to the sequence that's behind, unless the two would then disagree.
fn Race.extended(self, index: Size, sound: Str) -> Race? {
  if @extra.strip_prefix(sound) is some(extra) {
    return Race { ahead: @ahead, behind: @behind + [index], extra }
  }

  extra = try sound.strip_prefix(@extra)
  Race { ahead: @behind + [index], behind: @ahead, extra }
}

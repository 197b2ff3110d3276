// How a draft's readers have done, one by one and in all.
import /share/casefile { Casefile }
import ./solving { Verdict }

// One for each reading, in the same order. There are none until the culprit is marked.
pub fn verdicts_in(file: Casefile) -> List<Verdict> {
  claim match file.solution.ending.culprit {
    some(marked) => result.size == file.readings.size and every i, reading in file.readings {
      result[i] == solving.verdict(reading.named(), marked, file.story.chapters.size)
    }
    none => result.is_empty()
  }

  culprit = file.solution.ending.culprit else return []
  file.readings.map(reading => solving.verdict(reading.named(), culprit, file.chapter_count()))
}

// `on_track` are those of the `still_reading` whose latest suspect is the culprit.
pub data Tally { early: Int, needed_reveal: Int, missed: Int, still_reading: Int, on_track: Int }

pub fn Tally.new(verdicts: [Verdict], reveal_chapter: Int) -> Tally {
  claim result.early == verdicts.count(it => it is :solved(at) and at < reveal_chapter)
  claim result.needed_reveal == verdicts.count(it => it is :solved(at) and at >= reveal_chapter)
  claim result.missed == verdicts.count(it => it is :missed)
  claim result.still_reading == verdicts.count(it => it is :on_track(_) | :searching)
  claim result.on_track == verdicts.count(it => it is :on_track(_))

  // No reader is left out of the headline, or counted in it twice.
  claim result.early + result.needed_reveal + result.missed + result.still_reading == verdicts.size

  var tally = Tally { early: 0, needed_reveal: 0, missed: 0, still_reading: 0, on_track: 0 }
  for verdict in verdicts {
    match verdict {
      :solved(chapter) if chapter < reveal_chapter => tally.early += 1
      :solved(_) => tally.needed_reveal += 1
      :missed => tally.missed += 1
      :on_track(_) | :searching => tally.still_reading += 1
    }

    if verdict is :on_track(_) { tally.on_track += 1 }
  }

  tally
}

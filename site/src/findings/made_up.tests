// Casefiles for the tests that need no server. A character is a number, counting from 0, which is
// also their id and their name.
import /share/casefile { Casefile, Reading }
import /share/guess { Guess, Sureness, Suspicion }
import /share/solution { Ending, Solution }
import /share/story { Chapter, ChapterId, Character, CharacterId, Profile, Story }

// It names no one if `suspect` is none.
pub fn guess_at(suspect: Int?, sureness: Sureness = :hunch) -> Guess {
  Guess { suspicion: suspect.map(n => Suspicion { suspect: CharacterId("{n}"), sureness }) }
}

// `paths` has each reader's guesses.
pub fn casefile_of(
  paths: [List<Guess>],
  cast_size: Size,
  culprit: Int?,
  chapter_count: Size = 0,
  reveal_chapter: Int? = none,
) -> Casefile {
  chapters = List.filled_by(chapter_count, i => Chapter { id: ChapterId("{i + 1}"), title: "" })
  cast = List.filled_by(cast_size, n => Character {
    id: CharacterId("{n}"),
    profile: Profile { name: "{n}" },
  })

  ending = Ending {
    culprit: culprit.map(n => CharacterId("{n}")),
    revealed_in: reveal_chapter.map(n => ChapterId("{n}")),
  }

  Casefile {
    story: Story { chapters, cast },
    solution: Solution { ending },
    readings: paths.map(guesses => Reading { reader_id: "", name: "", guesses }),
  }
}

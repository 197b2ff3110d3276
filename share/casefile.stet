// All that a draft's findings are worked out from. Only its authors are sent this.
import ./guess { Guess }
import ./solution { Solution }
import ./story { CharacterId, Story }

// `guesses` has one for each chapter that they've reported on, in order.
pub data Reading { key reader_id: Text, name: Text, guesses: List<Guess> }

// `returning` are the readers who have reported on an earlier draft. They're only listed.
pub data Casefile {
  story: Story,
  solution: Solution,
  readings: List<Reading>,
  returning: List<Reading> = [],
}

pub fn Reading.named(self) -> List<CharacterId?> {
  claim result.size == @guesses.size
  claim every i, guess in @guesses { result[i] == guess.suspicion?.suspect }

  @guesses.map(guess => guess.suspect())
}

pub fn Casefile.chapter_count(self) -> Int { @story.chapters.size }

// How far the furthest reader has got.
pub fn Casefile.chapters_read(self) -> Int {
  @readings.map(reading => reading.guesses.size).max() else 0
}

pub fn Casefile.reveal_chapter(self) -> Int {
  claim match @solution.ending.revealed_in {
    some(marked) => @story.chapters.get(result - 1)?.id == marked
    none => result == @story.chapters.size
  }

  id = @solution.ending.revealed_in else return @chapter_count()
  @story.number_of(id) else panic("a chapter that the solution marks isn't removed")
}

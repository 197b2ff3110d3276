// What a reader says after a chapter.
import ./story { CharacterId }
import ./words { Note }

pub table Sureness | level: Int | label: Str {
  guessing         | 1          | "A wild guess"
  hunch            | 2          | "A hunch"
  fairly           | 3          | "Fairly sure"
  very             | 4          | "Very sure"
  certain          | 5          | "Certain"
}

pub data Suspicion { suspect: CharacterId, sureness: Sureness }

// `suspicion` is none if they suspect no one.
pub data Guess { suspicion: Suspicion?, note: Note = "" }

pub fn Guess.suspect(self) -> CharacterId? { @suspicion?.suspect }

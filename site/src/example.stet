// A made-up book, with made-up readers, which shows visitors what the app does. None of it is
// saved.
import ../../share/casefile { Casefile, Reading }
import ../../share/guess { Guess, Sureness, Suspicion }
import ../../share/solution { Ending, Plant, Solution, Trail }
import ../../share/story { Chapter, ChapterId, Character, CharacterId, Profile, Story }
import ../../share/words { Caption, ChapterTitle, Name, Note }

pub const title = "Low Water at Gull House"

const chapter_titles: List<ChapterTitle> = [
  "The Causeway", "A Service Revolver", "The Colonel's Debts", "What the Tide Left",
  "The Empty Mooring", "Tom Tells a Lie", "The Second Will", "Digitalis",
  "Mrs Hale's Keys", "The Linen Room", "High Water", "The Library",
]

// Each one's id is their letter in the answers below.
const cast: List<(Text, Name)> = [
  ("C", "Colonel Pryce"), ("E", "Edith Marsh"), ("T", "Tom Rudd"),
  ("H", "Mrs Hale"), ("V", "The Vicar"), ("D", "Dr Lorne"),
]

// An answer is a suspect's letter and a sureness from 1 to 5, or a dash for no one.
const answers: List<(Text, Text)> = [
  ("Priya", "E1 C2 C3 C3 T2 T3 T2 D3 D4 D4 D4 D5"),
  ("Marcus", "-  C2 C4 C3 C3 T3 T3 D2 D3 D3 D4 D5"),
  ("Ingrid", "E2 E2 C3 C2 T3 T4 T3 T2 H2 H3 D3 D5"),
  ("Tunde", "D1 C2 C3 V2 V2 V3 D2 D4 D4 D5 D5 D5"),
  ("Helen", "-  -  C2 E2 E3 E3 E3 D3 D3 D4 D4 D5"),
  ("Jorge", "V1 V2 V2 V2 T2 T3 E2 E3 E3 E4 E4 D5"),
  ("Wen", "E1 C2 C3 C3 C2 T2 D2 D3 H2 D3 D4 D5"),
  ("Sam", "-  E1 C2 C2 T3 T3 T2 D3 D4 D4 D5 D5"),
  ("Aoife", "E2 C3 C3 E2 E2 T2 T2 D2 D3"),
  ("Noor", "-  C1 C2 C2 T2 T3"),
]

table note_by(reader: Str, chapter: Int) -> Note {
  "Marcus" | 3  => "He owes the dead man money, and he has a gun."
  "Ingrid" | 6  => "Why lie about the boat?"
  "Tunde"  | 7  => "He witnessed both wills, and nobody finds that odd."
  "Priya"  | 8  => "He names the poison before the lab report arrives."
  "Helen"  | 8  => "How did he know it was digitalis?"
  "Jorge"  | 8  => "The new will leaves her everything."
  "Wen"    | 9  => "She has a key to every room."
  "Jorge"  | 12 => "Never saw it coming."
  _        | _  => ""
}

pub fn file() -> Casefile {
  chapters = List.filled_by(chapter_titles.size, i => Chapter {
    id: chapter_id(i + 1),
    title: chapter_titles[i],
  })

  characters =
    cast.map(((letter, name)) => Character { id: CharacterId(letter), profile: Profile { name } })
  trails = [
    trail("C", [2, 3], "The revolver, and his gambling debts"),
    trail("T", [5, 6], "His boat was out on the night of the murder"),
    trail("H", [9, 10], "The missing key turns up in her apron"),
  ]

  ending = Ending { culprit: CharacterId("D"), revealed_in: chapter_id(chapters.size) }
  Casefile {
    story: Story { chapters, cast: characters },
    solution: Solution { ending, trails },
    readings: answers.map(
      ((name, said)) => reading(name, said.split(' ').list().filter(it => it != ""))
    ),
  }
}

fn chapter_id(number: Int) -> ChapterId { ChapterId("{number}") }

fn trail(letter: Text, numbers: [Int], clue: Caption) -> Trail {
  chapters = numbers.map(number => chapter_id(number))
  Trail { id: letter, plant: Plant { suspect: CharacterId(letter), chapters, clue } }
}

fn reading(name: Text, said: [Str]) -> Reading {
  guesses = List.filled_by(said.size, i => Guess {
    suspicion: suspicion(said[i]),
    note: note_by(name, i + 1),
  })

  Reading { reader_id: name, name, guesses }
}

fn suspicion(answer: Str) -> Suspicion? {
  level = try answer[1..].to_int()
  Suspicion { suspect: CharacterId(Text(answer[..1])), sureness: Sureness.all[level - 1] }
}

// What every view of a draft's findings starts from. Only `new` can make one, so its parts always
// belong together, and the headline, the flags and Compare all have the same leak.
import /share/casefile { Casefile }
import ./legend { Legend }
import ./solving { leak, Verdict }
import ./tally { verdicts_in }

pub type DraftFindings {
  pub readonly file: Casefile,
  pub readonly colors: Legend,
  pub readonly verdicts: List<Verdict>,
  pub readonly leak_chapter: Int?,
}
  claim @verdicts == verdicts_in(@file)
  claim @leak_chapter == leak(verdicts_in(@file), @file.reveal_chapter())

// `beside` is an earlier draft, whose innocent suspects keep their colors in this one.
pub fn DraftFindings.new(file: Casefile, beside: read Casefile? = none) -> DraftFindings {
  claim result.file == file

  verdicts = verdicts_in(file)
  leak_chapter = leak(verdicts, file.reveal_chapter())
  DraftFindings { file, colors: Legend(file, beside: beside), verdicts, leak_chapter }
}

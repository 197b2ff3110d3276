// The example in README.md, press by press.
import test_tabs { BrowserTab, css, open_tab }
import server/scenarios
import ./account { join_by_form }
import ./main { play }
import ./screens { headline_on, texts_on }

with scenarios, test_tabs

const titles: List<Text> = ["Arrival", "The Boathouse", "The Will", "Unmasked"]

fn set_up_book(ann: BrowserTab) {
  ann.type("Title of your mystery", "Fog")
  ann.click("Start a book")

  ann.click("Manuscript")
  ann.type("New chapters", titles.join("\n"))
  ann.click("Add chapters")
  for name in ["Dr Lorne", "Mrs Finch", "Tom Reed"] {
    ann.type("New character", name)
    ann.click("Add character")
  }

  ann.click("Solution")
  ann.type("The culprit", "Dr Lorne")
  ann.type("Revealed in", "Chapter 4: Unmasked")
  ann.click("Save the solution")
  ann.type("Points at", "Tom Reed")
  for label in ["Chapter 2", "Add false trail", "Start taking reports"] { ann.click(label) }
}

test "a newcomer who follows the README gets its headline and its trail's score" {
  set_time_limit(2m)
  play(() => {
    ann = open_tab("/")
    join_by_form(ann, "ann")
    set_up_book(ann)
    for label in ["People", "Copy link"] { ann.click(label) }
    (_, some(code)) = (ann.copied() else "").cut_text("/join/") else panic("no link was copied")

    bo = open_tab("/join/{code}", browser: "private")
    join_by_form(bo, "bo")
    bo.click("Join as a test reader")
    for i, suspect in ["Mrs Finch", "Tom Reed", "Dr Lorne", "Dr Lorne"] {
      bo.click("I've finished “{titles[i]}”")
      for label in [suspect, "Fairly sure", "Seal my report", "Seal it"] { bo.click(label) }
    }

    ann.click("Findings")
    expect headline_on(ann)[..2] == [
      "The solution leaks in chapter 3",
      "By then, 1 of 1 finished reader had settled on Dr Lorne for good. That's 1 chapter before the reveal.",
    ]
    expect texts_on(ann, ".trail h3, .trail .score") == ["Tom Reed", "Won over 1 of 1 reader"]
  })
}

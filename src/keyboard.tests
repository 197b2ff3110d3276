import test_tabs { css }
import server/scenarios
import ./fixture { open_book }
import ./main { play }

// The findings' small pictures are left out, since choosing a chapter shows the same reports.
const out_of_reach = "[data-tip]:not(button, a, label, [role=img])"

test "each tooltip is on something that the keyboard can reach" with scenarios, test_tabs {
  play(() => {
    draft = open_book()
    draft.mark_culprit("Niece")
    draft.lay_trail("Vicar", [1])
    reader = draft.read_by("bo", ["Vicar", "Niece"])
    for section in ["", "/manuscript", "/solution", "/people"] {
      expect draft.author.open_tab("/books/{draft.id}{section}").count(css(out_of_reach)) == 0
    }

    tab = draft.open_reading(reader)
    tab.click("I've finished “Low Tide”")
    expect tab.count(css(out_of_reach)) == 0
  })
}

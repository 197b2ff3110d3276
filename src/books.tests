import test_tabs { css, open_tab }
import server/scenarios
import ./account { join_by_form, joined }
import ./main { play }

test "a newcomer starts a book, which is on their shelf and nobody else's"
    with scenarios, test_tabs {
  play(() => {
    tab = open_tab("/")
    join_by_form(tab, "ann")
    tab.type("Title of your mystery", " ")
    tab.click("Start a book")
    expect tab.is_visible("Enter a title of up to 120 characters.")
    tab.type("Title of your mystery", "The Ninth Guest")
    tab.click("Start a book")
    tab.visit("/")
    expect tab.texts(css(".shelf h3")) == ["The Ninth Guest"]
    expect joined("bo").send(Server.books.written()).is_empty()
  })
}

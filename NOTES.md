# Notes

## Open questions about the spec
- Should two chapters with the same title, such as a narrator's name, be told apart for readers? The next chapter goes by its title alone, so for now both are "Now read “Anna”", and only the count of chapters reported differs.

## Rules that must always hold
Anyone can make an account. Nobody is in charge of the whole site, and a person's role is their role in one book.

**Drafts**
- A book has 1 to 10 drafts, numbered from 1 with no gaps. Its title, authors and invitation are the same in all of them. Each draft has its own chapters, characters, solution, code, readers and reports, and is opened and closed by itself.
- A draft begins as an exact copy of the chapters, characters and solution of the one before, unopened and with no readers.
- Only the newest draft is ever discarded, and never draft 1 or one that someone has joined, even if they've been removed.
- Starting, editing or discarding a draft never changes another draft's chapters, characters, solution or reports.
- Someone who has reported on an earlier draft is returning, even if they were removed there. A returning reader never counts in that draft's findings, or in its side of a comparison.
- Someone who has reported on a draft can't report on an earlier one, even if they've been removed from the later one. What they had sent counts as before.

**Authors**
- A book has at most two authors: whoever started it, and one whom they invite by email address. A person keeps the address that they confirmed as they joined.
- Nobody becomes an author of more than 100 books at a time, counting those of which they are the second author. A book counts once, however many drafts it has.
- Only its authors can change a book, start or discard a draft, or change a draft's solution or remove its readers.
- Only its authors see the solutions, everyone's reports and the comparisons.
- Only the author who started a book can delete it, and every draft and everything in it then goes.
- A reader who is removed from a draft counts in none of its findings, whether it's open or closed.
- A verdict never reads as final while fewer than half of the readers in the findings have finished.
- A trail's grade never reads as final while a reader who counts is partway through it.
- A false trail never points at the culprit, and has at least one chapter.
- A character is never added or renamed with another's name, or as "No one". A new draft copies such a name if the one before has it.
- A chapter or a character that the solution marks stays in its draft, and so does a chapter in which someone first appears.
- A chapter that someone has reported on keeps its place, and a character whom someone has named stays in that draft. A returning reader's reports hold them too.

**Readers**
- A reader of any draft never sees any draft's solution, anyone else's guesses or a comparison, even after the last chapter.
- A reader's path has the same suspects, sureness and number of switches as the authors' row for them. Nothing in it depends on the solution or on anyone else's reports.
- A reader who has chapters left to report on is never told that they've settled.
- Nothing that a reader sees depends on where the reveal is, or names a chapter beyond their next.
- In any theme, a path's line runs only from where that reader settled.
- No warning, and no wording of a book's headline, ever reaches a reader.
- A newcomer joins only a draft that isn't closed.
- A reader reports on chapters in order, once each, and only in their own name. A fair report is accepted, and saved as it was sent.
- Nobody can change a report or take it back. It goes only when the whole book is deleted.
- A reader can always stay with their last suspect. They can only switch to a character who has appeared by that chapter, as the draft stands when they report.
- A reader solved the book at the first chapter from which they named the culprit without ever switching again.
- Nobody is both an author of a book and a reader of any of its drafts, and neither can become the other.

**Everyone else**
- Someone who has no part in a book learns nothing about it without a draft's code or an invitation. A reader of one draft is refused the others just as a stranger is, until they join them.

## Other rules that a user would notice
- Calls aren't rationed. So one account with 100 long books of 10 drafts can fill a small server, and several together can push a real invitation off a shelf.
- A book has one culprit. A conspiracy has to be listed as one character.
- A draft has up to 200 chapters, 100 characters and 100 false trails.
- Characters' names are compared without regard to case, spaces at their ends or how an accent was typed, and any run of spaces inside one, no-break ones included, counts as one space. A name that was saved earlier and fails that comparison stays, and doesn't block editing the rest of that character.
- Authors may rename a character whom a reader has named. The reports then show the new name.
- A draft takes reports only after an author opens it, which needs a chapter and two characters. Authors can close it and open it again.
- Anyone with a draft's code can join it as a reader, unless it's closed. Replacing the code stops the old one, and keeps the readers.
- An invitation to be the second author isn't mailed. It waits on the shelf of whoever signs in with that address, and they can't join any draft as a reader meanwhile, even if they've read another. The case of A to Z doesn't matter, and nor does the way that an accented domain is spelled.
- A shelf shows up to 200 invitations, to the newest books first. Answering one brings up the next.
- Neither author can leave a book, or remove the other.
- Authors see a reader's name, which two readers may share, and not their address.
- A removed reader loses that draft, and keeps any others. Their reports are kept, and count again if they're brought back.
- A reader says how sure they are in five steps, and may add a note. They can look back at their own reports.
- From their first report on a draft, a reader sees "Your path" above their notebook, even if they're returning or the draft is closed. It has a block for each report, an empty place for each chapter that's left, a legend and their switches. A long path wraps onto more rows.
- Once a reader has reported on every chapter, their path says that they settled on their last suspect, right or wrong, at the first chapter from which they named nobody else. A line runs from there. If their last report names no one, there's no line, and it says "You ended with no suspect."
- A reader's path gives out its colors in the order in which they first named each suspect, and never red. Its legend is in that order, with "No one" last.
- A reader may suspect no one. Going from the culprit to "no one" counts as switching. On every form, "No one" also says "If the book has told you who did it, choose them instead."
- Only a reader who has reported on every chapter counts as having solved the book. One who is still reading is at best on the culprit so far.
- Wherever a reader is asked to read, report on or seal their next chapter, the shelf included, it goes by its title alone, as in "Now read “Prologue”". An untitled one goes by its number. Their notebook, their path, the refusal of a second report and the authors' figures keep the numbers.
- A reader is sent no chapter title or character beyond their next chapter, nor that one's while they can't report. They see its title before they read it, and its new characters when they say that they've finished it. Their own reports still name whoever they named, even if that first appearance has since been put later, and their last suspect is then offered with no description.
- The solution can be changed at any time, and the findings follow it.
- The solution leaks at the first chapter by which at least half of the finished readers had solved it, if that's before the reveal.
- The leak is worked out a second time, reading each "No one" at or after the reveal as that reader's previous choice. If that gives a leak where there was none, or an earlier one, a note under the headline gives its chapter, on Findings and Compare. The verdicts, the figures and Compare's sentence go by the reports as they were sent.
- While fewer than half of the readers in the findings have finished, either verdict begins "So far", and says how many are still reading. Until one has finished, it's "Too early to tell".
- The reveal is the chapter that the authors mark, or else the last one. While it's unmarked, either verdict (leaks or holds) says which chapter it took, and asks them to mark it.
- A false trail can't be added or edited with a chapter that comes before its suspect appears, as the book stands then. Its score is out of the readers who have reported on its first chapter.
- A false trail wins a reader over when they switch to its suspect in their report on one of its chapters. If they do so twice, the first counts. Someone who names its suspect in one of its chapters, but switched at some other chapter, "suspected already", even if they have more of it to read. Anyone else who has reached it is "partway" until they've reported on all its chapters, and is then "unmoved".
- A false trail drew a reader away from the culprit if their report just before it won them over named the culprit. Its hold on them lasts from then until they next switch.
- Authors can correct a first appearance at any time, or move its chapter until that has a report. Reports and false trails that now come before it stay as they are, and still count. Such a trail can be removed, but can only be edited so that it fits.
- The reveal may be marked before the culprit's first appearance. Authors get a warning of that, and one for each false trail whose first chapter is before its suspect's, on Solution and with the findings once there are any. Each names the character and both chapters, and goes as soon as they fit.
- If a first appearance is put later, a reader who last named that character may go on naming them. Once they switch, they wait for the new chapter like everyone else.
- On the authors' screens, red is the culprit's color, and gray is that of "No one". No two of the first 30 innocent suspects look alike.
- In a contrast theme (forced colors), light or dark, the blocks, legends, bars, dots, circles, bands' names and current tab show what they do in the ordinary theme. The suspects keep their colors. A form's chosen tile is filled with the theme's highlight, wherever the focus is.
- No band's name overlaps another, or is taller than its band anywhere along the name. Only a thick band's name may stick out where the band climbs or falls. The band that's thicker over the whole book chooses its place first, and a name with no room is left to the legend.
- Adding a chapter makes finished readers unfinished, until they report on it.
- Each draft has its own address, and a link from before there were drafts leads to draft 1. The shelf and an accepted invitation lead to the newest.
- Asking for the next draft from one that's no longer the newest starts nothing, and opens the newest.
- An author's shelf shows a book once, with the number (from 2), the stage and the readers of its newest draft, returning ones included. A reader's has each draft that they've joined.
- From draft 2, readers see the title as "Fog (draft 2)": on their shelf, as they join and read, and on slips.
- A reader who has reported on a later draft is asked no more questions about an earlier one, and is told why. They can still join it, and look back at their reports.
- People marks a returning reader, removed or not. Unless they're removed from that draft, Findings lists them apart, with their path and notes and no verdict, or with "No reports yet". A suspect whom only they name isn't in the bands' legend, and changes no band's color.
- Compare sets a draft against the one before. Its sentence is "Too early to compare" if either has no culprit or no finished reader. Otherwise it says whether the solution holds in both, or the leak is closed or has opened. If both leak, it goes by how many chapters before its own reveal each does. It begins "So far," whenever either headline does.
- In Compare, a draft with no reports that count has its warnings and headline, and no bands. A character who is innocent in both drafts has one color, which may differ from theirs on Findings, and the 30 colors cover both drafts together.
- A copied false trail is paired with its original whenever both point at the same character. It's "Better", "Worse" or "Same" by the exact share of readers won over, or "Too early" if nobody has reached one of them. While anyone who counts is "partway" through it in either draft, it's "So far, better", "So far, worse" or "So far, the same", in neither red nor green. Someone who was won over or "suspected already" isn't partway, even with some of it left. Under every score, Compare says how many are partway, if any. Any other trail is "Only in draft" 1, 2 and so on. A trail or a character that's removed and added again is a new one.

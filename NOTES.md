# Notes

## Rules that must always hold
Anyone can make an account. Nobody is in charge of the whole site, and a person's role is their role in one book.

**Authors**
- A book has at most two authors: whoever started it, and one whom they invite by email address. Neither can leave or remove the other. A person keeps the address that they confirmed as they joined.
- Nobody becomes an author of more than 100 books at a time, counting those of which they are the second author. A book counts once, however many drafts it has.
- Only its authors can change a book, its drafts or their solutions, or remove a reader. Only the one who started it can delete it, and every draft and everything in it then goes.
- Nobody is both an author of a book and a reader of any of its drafts, and neither can become the other.

**Drafts**
- A book has 1 to 10 drafts, numbered from 1 with no gaps. Its title, authors and invitation are the same in all of them. Each draft has its own chapters, characters, solution, code, readers and reports, and is opened and closed by itself. Starting, editing or discarding one never changes another's chapters, characters, solution or reports.
- A draft begins as an exact copy of the chapters, characters and solution of the one before, unopened and with no readers.
- Only the newest draft is ever discarded, and never draft 1 or one that someone has joined, even if they've been removed.
- A false trail never points at the culprit, and has at least one chapter.
- A character is never added or renamed with another's name, or as "No one". Such a name that was saved earlier may stay, and is copied to the next draft.
- A chapter or a character that the solution marks stays in its draft, and so do a chapter in which someone first appears and a character whom someone has named. A chapter that someone has reported on keeps its place. A removed or returning reader's reports hold them too.

**Readers and their reports**
- A newcomer joins only a draft that isn't closed.
- A reader reports on chapters in order, once each, and only in their own name. A fair report is accepted, and saved as it was sent.
- Nobody can change a report or take it back. It goes only when the whole book is deleted.
- A reader can always stay with their last suspect. They can only switch to a character who has appeared by that chapter, as the draft stands when they report.
- Someone who has reported on a draft can't report on an earlier one, and is "returning" in every later one. Both hold even if they've been removed from it.

**Secrets**
- Only a book's authors see its solutions, everyone's reports, the headlines, the warnings and the comparisons. Nothing that a reader sees depends on a solution, on where the reveal is or on anyone else's reports, even after the last chapter.
- Nothing that a reader sees names a chapter beyond their next.
- Someone who has no part in a book learns nothing about it without a draft's code or an invitation. A reader of one draft is refused the others just as a stranger is, until they join them.

**Findings and paths**
- A reader who is removed from a draft, or is returning in it, never counts in its findings or in its side of a comparison, whether it's open or closed.
- A reader solved the book at the first chapter from which they named the culprit without ever switching again.
- A verdict never reads as final while fewer than half of the readers in the findings have finished.
- A trail's grade never reads as final while a reader who counts is partway through it.
- A reader's own path has the same suspects, sureness and number of switches as the authors' row for them.
- In any theme, a path's line runs only from where that reader settled. A reader who has chapters left to report on is never told that they've settled.

## Other rules that a user would notice
**Books and authors**
- Calls aren't rationed. So one account with 100 long books of 10 drafts can fill a small server, and several together can push a real invitation off a shelf.
- An invitation to be the second author isn't mailed. It waits on the shelf of whoever signs in with that address, and they can't join any draft as a reader meanwhile, even if they've read another. The case of A to Z doesn't matter, and nor does the way that an accented domain is spelled.
- A shelf shows up to 200 invitations, to the newest books first. Answering one brings up the next.
- Each draft has its own address. An author's shelf shows a book once, with the number (from 2), the stage and the readers of its newest draft, returning ones included. It leads to that draft, as an accepted invitation does.
- Asking for the next draft from one that's no longer the newest starts nothing, and opens the newest.

**Chapters, characters and the solution**
- A draft has up to 200 chapters, 100 characters and 100 false trails. It has one culprit, so a conspiracy has to be listed as one character.
- Characters' names are compared without regard to case, spaces at their ends or how an accent was typed, and any run of spaces inside one, no-break ones included, counts as one space. An older name that fails that comparison doesn't block editing the rest of that character.
- Authors may rename a character whom a reader has named, and the reports then show the new name. They may change the solution at any time, and the findings follow it.
- A false trail can't be added or edited with a chapter that comes before its suspect appears, as the draft stands then.
- Authors can correct a first appearance at any time, or move its chapter until that has a report. Reports and false trails that now come before it still count, and such a trail can be removed. A reader whose last suspect now appears later is offered them with no description, until they switch.
- The reveal may be marked before the culprit's first appearance. Authors get a warning of that, and one for each false trail whose first chapter is before its suspect's, on Solution and with the findings once there are any. Each names the character and both chapters, and goes as soon as they fit.

**Reading**
- A draft takes reports only after an author opens it, which needs a chapter and two characters. Authors can close it and open it again.
- Anyone with a draft's code can join it as a reader. Replacing the code stops the old one, and keeps the readers.
- Authors see a reader's name, which two readers may share, and not their address.
- A removed reader loses that draft, and keeps any others. Their reports are kept, and count again if they're brought back.
- A reader's shelf has each draft that they've joined. From draft 2, they see the title as "Fog (draft 2)": on their shelf, as they join and read, and on slips.
- A reader says how sure they are in five steps, and may add a note. They can look back at their own reports, in a notebook that numbers the chapters.
- A reader may suspect no one. On every form, "No one" also says "If the book has told you who did it, choose them instead."
- A reader is sent their next chapter's title and new characters only while they can report. They see those characters when they say that they've finished it, and are sent none from a later chapter, apart from any whom they've already named.
- A reader who is barred from an earlier draft is told why. They can still join it, and look back at their reports.
- From their first report on a draft, a reader sees "Your path" above their notebook, even if they're returning or the draft is closed. It has a block for each report, an empty place for each chapter that's left, a legend and their switches. A long path wraps onto more rows. Its colors and its legend go in the order in which they first named each suspect, with "No one" last, and none is red.
- Once a reader has reported on every chapter, their path says that they settled on their last suspect, right or wrong, at the first chapter from which every report names that suspect. "No one" breaks that run, as anyone else does. If their last report names no one, there's no line, and it says "You ended with no suspect."

**Findings**
- Only a reader who has reported on every chapter has finished, and can have solved the book. One who is still reading is at best on the culprit so far. Adding a chapter makes finished readers unfinished, until they report on it.
- While fewer than half of the readers in the findings have finished, either verdict (leaks or holds) begins "So far", and says how many are still reading. Until one has finished, it's "Too early to tell".
- A leak is "hidden" if reading each "No one" at or after the reveal as that reader's previous choice gives a leak where there was none, or an earlier one. Its note is under the headline on both Findings and Compare, and changes no verdict or figure.
- A false trail wins a reader over when they switch to its suspect in their report on one of its chapters. Naming that suspect in chapter 1 counts as switching to them. If they do so twice, the first counts. Someone who names its suspect in one of its chapters, but switched at some other chapter, "suspected already", even if they have more of it to read. Anyone else who has reached it is "partway" until they've reported on all its chapters, and is then "unmoved". Its score is out of the readers who have reported on its first chapter.
- A false trail drew a reader away from the culprit if their report just before it won them over named the culprit. Its hold on them lasts from then until they next switch.
- People marks a returning reader, removed or not. Unless they're removed from that draft, Findings lists them apart, with their path and notes and no verdict, or with "No reports yet". A suspect whom only they name isn't in the bands' legend, and changes no band's color.

**Compare**
- Compare sets a draft against the one before. Its sentence is "Too early to compare" if either has no culprit or no finished reader. Otherwise it says whether the solution holds in both, or the leak is closed or has opened. If both leak, it goes by how many chapters before its own reveal each does. It begins "So far," whenever either headline does.
- A draft with no reports that count has its warnings and headline, and no bands. A character who is innocent in both drafts has one color, which may differ from theirs on Findings.
- A copied false trail is paired with its original whenever both point at the same character. Any other trail is "Only in draft" 1, 2 and so on. A trail or a character that's removed and added again is a new one.
- A pair is "Better", "Worse" or "Same" by the exact share of readers won over, or "Too early" if nobody has reached one of them. While anyone who counts is "partway" through it in either draft, it's "So far, better", "So far, worse" or "So far, the same", in neither red nor green. Under every score, Compare says how many are partway, if any.

**Colors and names on the screen**
- On the authors' screens, red is the culprit's color, and gray is that of "No one".
- In a contrast theme (forced colors), light or dark, the blocks, legends, bars, dots, circles, bands' names and current tab show what they do in the ordinary theme, in the suspects' own colors. A form's chosen tile is filled with the theme's highlight, wherever the focus is.
- No band's name overlaps another, or is taller than its band anywhere along the name. Only a thick band's name may stick out where the band climbs or falls. The band that's thicker over the whole draft chooses its place first, and a name with no room is left to the legend.

# Notes

## Open questions about the spec
There are none.

## Rules that must always hold
Anyone can make an account. Nobody is in charge of the whole site, and a person's role is their role in one book.

**Authors**
- A book has at most two authors: whoever started it, and one whom they invite by email address. A person keeps the address that they confirmed as they joined.
- Nobody becomes an author of more than 100 books at a time, counting those of which they are the second author.
- Only its authors can change a book, its solution, or which of its readers count.
- Only its authors see the solution and everyone's reports.
- Only the author who started a book can delete it, and everything in it then goes.
- A removed reader counts in no finding, whether the book is open or closed.
- A verdict never reads as final while fewer than half of the readers in the findings have finished.
- A false trail never points at the culprit, and has at least one chapter.
- A character is never added or renamed with another's name, or as "No one".
- A chapter or a character that the solution marks stays in the book, and so does a chapter in which someone first appears.
- A chapter that someone has reported on keeps its place, and a character whom someone has named stays in the book.

**Readers**
- A reader never sees the solution or anyone else's guesses, even after the last chapter.
- No warning, and no wording of a book's headline, ever reaches a reader.
- A newcomer joins only a book that isn't closed.
- A reader reports on chapters in order, once each, and only in their own name. A fair report is accepted, and saved as it was sent.
- Nobody can change a report or take it back. It goes only when the whole book is deleted.
- A reader can always stay with their last suspect. They can only switch to a character who has appeared by that chapter, as the book stands when they report.
- A reader solved the book at the first chapter from which they named the culprit without ever switching again.
- Nobody is both an author and a reader of one book, and neither can become the other.

**Everyone else**
- Someone who has no part in a book learns nothing about it without its code or an invitation.

## Other rules that a user would notice
- Calls aren't rationed. So several accounts together can fill the server, or push a real invitation off a shelf.
- A book has one culprit. A conspiracy has to be listed as one character.
- A book has up to 200 chapters, 100 characters and 100 false trails.
- Characters' names are compared without regard to case, spaces at their ends or how an accent was typed, and any run of spaces inside one, no-break ones included, counts as one space. A name that was saved earlier and fails that comparison stays, and doesn't block editing the rest of that character.
- Authors may rename a character whom a reader has named. The reports then show the new name.
- A book takes reports only after an author opens it, which needs a chapter and two characters. Authors can close it and open it again.
- Anyone with a book's code can join as a reader, unless the book is closed. Replacing the code stops the old one, and keeps the readers.
- An invitation to be the second author isn't mailed. It waits on the shelf of whoever signs in with that address, and they can't join as a reader meanwhile. The case of A to Z doesn't matter, and nor does the way that an accented domain is spelled.
- A shelf shows up to 200 invitations, to the newest books first. Answering one brings up the next.
- Neither author can leave a book, or remove the other.
- Authors see a reader's name, which two readers may share, and not their address.
- A removed reader loses the book. Their reports are kept, and count again if they're brought back.
- A reader says how sure they are in five steps, and may add a note. They can look back at their own reports.
- A reader may suspect no one. Going from the culprit to "no one" counts as switching.
- Only a reader who has reported on every chapter counts as having solved the book. One who is still reading is at best on the culprit so far.
- A reader is sent no chapter title or character beyond their next chapter, and is shown that one's when they say that they've finished it. Their own reports still name whoever they named, even if that first appearance has since been put later, and their last suspect is then offered with no description.
- The solution can be changed at any time, and the findings follow it.
- The solution leaks at the first chapter by which at least half of the finished readers had solved it, if that's before the reveal.
- While fewer than half of the readers in the findings have finished, either verdict begins "So far", and says how many are still reading. Until one has finished, it's "Too early to tell".
- The reveal is the chapter that the authors mark, or else the last one. While it's unmarked, either verdict (leaks or holds) says which chapter it took, and asks them to mark it.
- A false trail can't be added or edited with a chapter that comes before its suspect appears, as the book stands then. Its score is out of the readers who have reported on its first chapter.
- A false trail wins a reader over when they switch to its suspect in their report on one of its chapters. If they do so twice, the first counts. Someone who names its suspect in one of its chapters, but switched at some other chapter, "suspected already", even if they have more of it to read. Anyone else who has reached it is "partway" until they've reported on all its chapters, and is then "unmoved".
- A false trail drew a reader away from the culprit if their report just before it won them over named the culprit. Its hold on them lasts from then until they next switch.
- Authors can correct a first appearance at any time, or move its chapter until that has a report. Reports and false trails that now come before it stay as they are, and still count. Such a trail can be removed, but can only be edited so that it fits.
- The reveal may be marked before the culprit's first appearance. Authors get a warning of that, and one for each false trail whose first chapter is before its suspect's, on Solution and with the findings once there are any. Each names the character and both chapters, and goes as soon as they fit.
- If a first appearance is put later, a reader who last named that character may go on naming them. Once they switch, they wait for the new chapter like everyone else.
- Red is the culprit's color, and gray is that of "No one". No two of the first 30 innocent suspects look alike.
- No band's name overlaps another, or is taller than its band anywhere along the name. Only a thick band's name may stick out where the band climbs or falls. The band that's thicker over the whole book chooses its place first, and a name with no room is left to the legend.
- Adding a chapter makes finished readers unfinished, until they report on it.

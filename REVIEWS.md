# Reviews

## 2027-01-09, of ba2035b
**Two bugs found, both only in a high-contrast theme.** I saw no wrong figure, lost report or leaked secret. I ran the built server and its page in Chromium, and looked where the review below hadn't.

### Bugs
To see them, turn on a contrast theme in Windows, or emulate `forced-colors: active` in Chromium, as I did. Both use the book of the ticket's cases: six chapters, with Dr Lorne as the culprit.

1. **Every path has the "settled" line, and no blocks.**
   - **Input:** the ticket's case 2. Bo names Tom Reed after chapter 1, no one after 2, and Mrs Finch after 3. Cy names Tom Reed after 1 to 3, and Dr Lorne after 4 to 6. Di names Mrs Finch after all six, and Ed names no one after all six.
   - **Right answer:** Bo's "Your path" has three blocks and no line, as that case says. NOTES.md says that a reader with chapters left is never told that they've settled. Under "Reader by reader", only Cy has a line, under chapters 4 to 6. Its caption says that the line "runs from where they named the culprit and never switched again".
   - **What it did:** Bo sees a solid line under chapters 1 to 3. The authors see one from chapter 1 in all four rows, so Di and Ed seem to have named the culprit throughout, beside "Didn't solve it". No block can be seen on either screen, and no legend has its colors. The words and figures are right.
2. **A form doesn't show what has been chosen.**
   - **Input:** Bo presses "I've finished chapter 4", and clicks "Dr Lorne" and "Certain". On Solution, an author ticks chapters 2 and 3 for a false trail.
   - **Right answer:** the chosen tiles look different from the rest, as they do in the light theme. A tile has no other sign of being chosen.
   - **What it did:** chosen and unchosen tiles look the same, and each sureness has five empty dots. Bo first sees his choice in "Seal chapter 4?". The author can't see which chapters are ticked, so can't tell whether a click adds one or takes it away.

### What I tried
- About 7,000 random clicks, keys and entries in the real page, by two authors and two readers at once, in two drafts. Nothing panicked or logged an error.
- Dragging chapters, also while a report locked them. Moving, renaming or removing what an open form had chosen. Unsaved edits carried between drafts, whose characters share ids.
- Joining and resetting a password through a mail relay, on plain http under a local network's name. A relay that refused, stalled or was down over a restart. Lookalike addresses for an invitation.
- Sealing a report while offline, while the server restarted, and while it couldn't write to its files. Each was saved once, or refused with the form kept. A second server on the same data, and data reached through a link.
- Markup and control characters in names, titles and notes, in the pages that the server draws. Those that a reader is sent held no solution.
- Sorting the table, 250 readers, the data from before drafts in a browser, the dark theme, a slow connection and printing.
- README.md's `stet release` passed, in a copy. This machine lacks the tools for `--verify` and `stet deploy docker`, so I didn't try the Dockerfile or a backup.

### For the owner to decide
SPEC.md, NOTES.md or README.md allows each of these, but each could hurt someone. I saw them all, and the likeliest come first.
1. **"No one" after the reveal hides a leak.** The reveal is marked as chapter 5 of 6. Three readers name the culprit after 2 to 5. After the epilogue, with the case closed, they choose "No one: I don't suspect anybody just now". The headline is "The solution holds until the reveal", and all three "Didn't solve it". Nothing warns them or the authors.
2. **The wrong draft's link ends a reader's draft for good.** Bo is halfway through draft 1, and is sent draft 2's link. Neither joining nor sealing warns him, and one report there bars him from draft 1. Removing him from draft 2 doesn't undo it.
3. **A chapter that was left off the list can't be put in** once anyone has reported past its place, so the later numbers stay one off the paper's. One reader who clicks through the book locks every chapter, even after they're removed. A new draft doesn't help, since its readers would be returning.
4. **An invitation to the wrong address can't be taken back once it's accepted.** That person sees the solution for good. The only way out is to delete the book, with its reports.
5. **Two readers called Sam can't be told apart.** People shows the same row for each, so an author may remove the wrong one.
6. **"Stop taking reports" also turns away anyone who hasn't used their slip yet.** They're told "This book's test reading has closed", even if it's only a pause.

### Smaller things
- Printed with the browser's default of no backgrounds, Findings has no blocks, trail bars or legend colors, and its bands' names are cut short. The slips print well.
- A suspect's color can change while the authors watch. The Butler was gold until a reader first named the Vicar, who is listed before him and took that color.
- On a phone, a reader's row in the authors' table is 176 pixels wide however much room there is. With 120 chapters, a block is little more than a pixel.
- On a slow connection, pressing "Sign in" before the page has finished loading does nothing, and says nothing. What was typed stays.
- Pasting the copied link into "Book code" gets "No book has that code".
- If an open draft's only chapter is removed, a reader's shelf says "Chapter 1 is next", and their screen says that the authors aren't taking reports.

## 2027-01-09, of edf03c4
**No bug found.** I ran the built server, and its page in Chromium.

### What I tried
- 40 random books of two drafts each, against a model of my own: the headline and its totals, each reader's row, a trail's score, the bands, Compare and "Your path". Nothing differed.
- 600 random attempts to edit or report, with seven screens open. Every 30 steps, each screen showed the same as a fresh load.
- Both authors editing one trail, ending or chapter at once. Double clicks, Back between drafts, a reload or a closed draft during a report, and an answer from a second device.
- The authors' queries as a reader, a stranger and a visitor. Back after signing out, and a password changed while another device was watching. Nobody saw a solution or another's guess.
- Eight answers at once for one chapter, eight requests at once for the next draft, and a kill while four readers were reporting. No report that had been answered was lost. The server refuses to start on a data file that's cut short.
- 200 chapters, 100 characters, 100 trails and 40 readers with full notes. Findings opened, and followed a new report, within a couple of seconds. Odd names and addresses, and windows 320 and 390 pixels wide.

### For the owner to decide
NOTES.md or README.md allows each of these, but each could hurt someone. I saw them all, and the likeliest come first.
1. **A prologue puts readers a chapter ahead.** List "Prologue", "Arrival" and "The Will". The reader is told "Now read chapter 1", and only sees "Chapter 1: Prologue" after saying that they've finished it. Then comes "Now read chapter 2", which means the paper's chapter 1. Someone who goes by the numbers on paper reports on more than the app thinks, so the leak shows too early and trails get the wrong credit. Nothing warns the authors.
2. **Readers who can never finish are "still reading".** Bo finishes draft 1. Cy and Di report on its first chapter, and then on draft 2, which bars them from draft 1 for good. Even closed, draft 1 says "So far…" and "2 of 3 readers are still reading, so this may change", and Compare says "So far" too. Only removing them ends that, which also takes their reports out of the findings.
3. **Compare grades a trail that readers are partway through.** A trail in chapters 2 to 4 won over 1 of 2 readers in draft 1, at chapter 4. Draft 2's one reader has reached chapter 2. It's marked "Worse", with "Won over 0 of 1 reader". Unlike Findings, the card doesn't say that anyone has more of it to read.
4. **One quick reader can give a final verdict.** Five have joined, and one finishes before the others send anything. It says "The solution leaks in chapter 1" and "Still reading 0", with no "So far".
5. **A second account counts as a fresh reader.** Bo needs the reveal, and then joins as Rob and names the culprit throughout. The solution now "leaks in chapter 1".
6. **Renaming changes what a reader seems to have said.** After two characters' names are swapped, a reader who named Dr Lorne is told "You settled on Mrs Finch at chapter 3."
7. **An unmarked reveal before an epilogue shows as a leak.** The headline does say which chapter it took.
8. **Strangers can crowd out an invitation, or fill the server.** Two accounts with 100 invitations each pushed a real one off a shelf. One account's 10 largest books, of 10 drafts each, took about 140 MB of memory in 11 seconds, and it may have 100.
9. **Two choices can look the same.** "Dr Lorne" with a zero-width space after it, as a paste might bring, is accepted beside "Dr Lorne". A reader's form then offers both.

### Smaller things
- NOTES.md says that a reader settles "at the first chapter from which they named nobody else". Read plainly, Dr Lorne, no one, Dr Lorne would settle at the first of those. The program says the third, as the ticket's case 4 asks.
- Naming a trail's suspect in chapter 1 counts as being won over, so someone with 0 switches can have "fallen for it". NOTES.md speaks only of switching.
- A block's chapter, suspect and sureness show under a mouse, but not at a tap or a long press.
- A refusal, such as "The authors have taken you off this book", is drawn under two top bars.

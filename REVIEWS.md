# Reviews

## 2027-01-09, of edf03c4
**No bug found.** I ran the built server, and its page in Chromium.

### What I tried
- 40 random books of two drafts each, against a model of my own: the headline and its totals, each reader's row, a trail's score, the bands, Compare and "Your path". Nothing differed.
- 600 random attempts to edit or report, with seven screens open. Every 30 steps, each screen showed the same as a fresh load.
- Both authors editing one trail, ending or chapter at once. Double clicks, Back between drafts, a reload or a closed draft during a report, and an answer from a second device.
- The authors' queries as a reader, a stranger and a visitor. Back after signing out, and a password changed while another device was watching. Nobody saw a solution or another's guess.
- Eight answers at once for one chapter, eight requests at once for the next draft, and a kill while four readers were reporting. No report that had been answered was lost. The server refuses to start on a data file that's cut short.
- 200 chapters, 100 characters, 100 trails and 40 readers with full notes. Findings opened, and followed a new report, within a couple of seconds. Odd names and addresses, and windows 320 and 390 pixels wide.

### For the owner to decide
NOTES.md or README.md allows each of these, but each could hurt someone. I saw them all, and the likeliest come first.
1. **A prologue puts readers a chapter ahead.** List "Prologue", "Arrival" and "The Will". The reader is told "Now read chapter 1", and only sees "Chapter 1: Prologue" after saying that they've finished it. Then comes "Now read chapter 2", which means the paper's chapter 1. Someone who goes by the numbers on paper reports on more than the app thinks, so the leak shows too early and trails get the wrong credit. Nothing warns the authors.
2. **Readers who can never finish are "still reading".** Bo finishes draft 1. Cy and Di report on its first chapter, and then on draft 2, which bars them from draft 1 for good. Even closed, draft 1 says "So far…" and "2 of 3 readers are still reading, so this may change", and Compare says "So far" too. Only removing them ends that, which also takes their reports out of the findings.
3. **Compare grades a trail that readers are partway through.** A trail in chapters 2 to 4 won over 1 of 2 readers in draft 1, at chapter 4. Draft 2's one reader has reached chapter 2. It's marked "Worse", with "Won over 0 of 1 reader". Unlike Findings, the card doesn't say that anyone has more of it to read.
4. **One quick reader can give a final verdict.** Five have joined, and one finishes before the others send anything. It says "The solution leaks in chapter 1" and "Still reading 0", with no "So far".
5. **A second account counts as a fresh reader.** Bo needs the reveal, and then joins as Rob and names the culprit throughout. The solution now "leaks in chapter 1".
6. **Renaming changes what a reader seems to have said.** After two characters' names are swapped, a reader who named Dr Lorne is told "You settled on Mrs Finch at chapter 3."
7. **An unmarked reveal before an epilogue shows as a leak.** The headline does say which chapter it took.
8. **Strangers can crowd out an invitation, or fill the server.** Two accounts with 100 invitations each pushed a real one off a shelf. One account's 10 largest books, of 10 drafts each, took about 140 MB of memory in 11 seconds, and it may have 100.
9. **Two choices can look the same.** "Dr Lorne" with a zero-width space after it, as a paste might bring, is accepted beside "Dr Lorne". A reader's form then offers both.

### Smaller things
- NOTES.md says that a reader settles "at the first chapter from which they named nobody else". Read plainly, Dr Lorne, no one, Dr Lorne would settle at the first of those. The program says the third, as the ticket's case 4 asks.
- Naming a trail's suspect in chapter 1 counts as being won over, so someone with 0 switches can have "fallen for it". NOTES.md speaks only of switching.
- A block's chapter, suspect and sureness show under a mouse, but not at a tap or a long press.
- A refusal, such as "The authors have taken you off this book", is drawn under two top bars.

# Who Readers Suspect

Test readers of a mystery name their suspect after each chapter of their paper copy. Its two authors see suspicion as flowing bands, how many readers each false trail won over, and when the solution leaks. After a rewrite they start the next draft, and Compare shows whether it worked. Each reader sees their own path through the book, which doesn't say whether they were right.

    stet run --watch    # serves it at http://127.0.0.1:8081, and needs Node 22.15 or later
    stet prove && stet test --scripts

Open /example to see the findings for a made-up book. To use it, create an account with the code that `stet run` prints in place of mailing it. Then start a book, and follow its checklist. Readers join by a link, or by the code on a printed slip.

The solution *leaks* at the first chapter by which at least half of the finished readers had solved the book, if that's before the reveal. NOTES.md has the rest of the rules.

## Limits
**Listing the chapters**
- Readers are asked to read, report on and seal their next chapter by its title alone, or by its place in the list if it has none. So every chapter needs a title if the paper's numbers differ from the list's, as they do after a prologue. Readers see a title before they read its chapter.
- Chapters that share a title get the same prompt, so authors should tell them apart, as in "Anna, at dawn" and "Anna, at dusk".
- A chapter that was left off can't be put in once anyone has reported past its place, even if that reader is then removed.

**Inviting people**
- An accepted invitation can't be taken back. The second author sees the solution for good, so check their address.
- One report on a later draft bars a reader from the earlier ones for good, so take care which draft's link you send.
- A *returning* reader is one who has reported on an earlier draft, and is left out of the findings. The app can't tell that someone has read a draft without reporting, read ahead on paper or heard who did it. Nor can it tell that two accounts are one person. Authors see each reader's name, and can remove them.

**Reading the findings**
- The app can't tell where a book reveals its culprit. Until the authors mark that under Solution, it takes the last chapter, so in a book with an epilogue the real reveal can show as a leak. The headline says which chapter it took, and asks them to mark it.
- Choosing "No one" is a switch even after the reveal, so a reader who ends that way "Didn't solve it". If that hides a leak, a note under the headline says where it would be.
- Compare's sentence ignores a hidden leak, so it can say "The solution holds in both" above such a note.
- A reader who "suspected already" doesn't count as partway through a false trail, though it may yet win them over. So they can still change a grade that reads as final.
- Up to 30 innocent suspects each have a color that's unlike the others, counting those whom a reader has named or a false trail points at. The 31st has the first one's. In Compare, that's 30 for both drafts together.
- A reader's own path has the blocks of their row on Findings, but 30 colors of its own. Its line runs from where they settled on their last suspect, even an innocent one. The authors' colors and line would give away the culprit.

## What's proved, and what's only tested
A proof covers the calls that return, and not one that panics. It takes Stet's store and sign-in on trust.

**Proved of every change that the server can save,** and also checked as it's saved (src/rules.stet):
- A report is never changed, though authors can rename the character that it names. It goes only with its draft, and a draft that has readers goes only with its book. A deleted book leaves no drafts, and a draft that has gone leaves no solution, readers or reports.
- A report is only saved for a reader's next chapter, in their own name, while the draft is open, they haven't been removed from it, and they haven't reported on a later draft.
- A reader only switches to a character who has appeared by that chapter, as the draft stands when they report. Authors can correct a first appearance afterwards, so an older report or false trail may come before it.
- A chapter that has a report keeps its place, and a character whom someone has named stays in that draft.
- A character is never added or renamed with another's name, or as "No one". Names that were saved earlier may stay, and be copied to the next draft. Which spellings count as the same name is only tested.
- A later draft begins unopened, with just the chapters, characters and solution of the one before, and keeps its book and its number, which is at most 10. That it has its own code and no readers is only tested.
- Draft 1 is never discarded, and nor is a draft that has a later one or that someone has joined.
- Only its authors change a book, its drafts or their solutions, apart from an invitee's answer. Only the author who started it deletes it.
- A second author only joins by accepting an invitation to their own address, and neither author is ever replaced. Nobody's address changes once they've joined. That it's the one that they confirmed is only tested.
- Nobody becomes an author of more than 100 books at a time. Counting their books, each once whatever its drafts, is only tested.
- Nobody is made a reader by someone else, or joins a closed draft. That joining takes the draft's code is only tested.
- Only a book's authors remove a reader.
- An author can't join any of their book's drafts as a reader, and a reader of any of them can't become its second author. That an invitee can't join is only tested.

**Proved to stay true of the saved rows,** and also checked on every save and when a new release starts (src/invariants.stet):
- Each chapter and character that a solution marks is in its draft, and so is each chapter in which someone first appears.
- A false trail has at least one chapter.
- Each report belongs to someone who has joined its draft.

**Proved of sending a report** (src/reading.stet):
- It's accepted exactly when the draft is open, it's for the reader's next chapter, they haven't been removed or reported on a later draft, and it names no one, their last suspect or someone who has appeared. So the server never makes a reader switch.
- Its suspect, sureness and note are saved as they were sent, under that chapter, and nothing else changes.

Which suspects the form offers is only tested, and so is showing a saved report to its reader or to the authors. So are what a reader's next chapter is called, and that they're sent no later one's title (src/next_chapter.tests).

**Proved of drafts:**
- Short of deleting the book, none of the authors' calls on one draft changes another's chapters, characters, solution or reports (src/independence.stet). That covers the calls that src/outsiders.stet lists.
- Asking for the next draft from one that already has a later one changes nothing (src/drafts.stet).

**Proved of the secrets:**
- The shelf, the notebook, the offer for a code, joining, reporting and answering an invitation each give the same reply or refusal, whatever any draft's solution is, its reveal included, and whatever anyone else has reported. Nor does what they save depend on those (src/secrecy.stet).
- Anyone who isn't one of a book's authors gets the same refusal from each of the authors' calls, the comparison included, whatever the book holds and whether or not it exists (src/outsiders.stet).
- When an author's call succeeds, the books, chapters, characters, readers and people that it saves don't depend on the solution or on other people's reports. Whether it succeeds may: a character whom the solution marks can't be removed, for example (src/secrecy.stet).
- Saving a solution or a report changes no person, draft or reader along with it, apart from starting a draft that's an exact copy (src/rules.stet).

The first three cover only the calls that those files list, so a new one has to be added. They leave out accounts, live updates, starting a book, and what an author's calls on their own book say about another. The secrets are also tested, by playing a few scenes twice and comparing the replies to most calls. Nothing checks how long a reply takes. The headline, the warnings and the comparison are worked out on the page, from what only authors are sent. Solutions and reports are also private rows, which the compiler lets only four functions, the rules and the invariants open.

**Proved of who is in the findings** (src/findings.stet):
- A draft's findings never count a reader who was removed from it, or a returning reader, who has reported on an earlier draft. They count everyone else who has reported on it.
- A comparison has a draft and the one just before it, and neither side counts a removed or a returning reader. That it counts all the others is only tested.

It's only tested that nobody is counted twice, or before their first report, and that the right readers are listed apart or marked "Returning".

**Proved of the functions that work out the findings** (site/src/findings/). "The readers" are those who count, so not someone who has joined and sent nothing.
- A finished reader solved the book at the first chapter from which they named the culprit without switching again. Nobody else is said to have solved it. Someone who is still reading is on track exactly when their latest report names the culprit, and has been since they last began naming them.
- The leak is the first chapter before the reveal by which at least half of the finished readers had solved it. The headline's four totals count each reader exactly once, under their own verdict.
- Take the first chapter from which at least half of the finished readers named only the culprit, apart from any "No one" at or after the reveal. It's a hidden leak exactly when it comes before the headline's leak, or before the reveal if the headline has none. Showing its note is only tested.
- The headline's verdict begins "So far" exactly when fewer than half of the readers have finished. The rest of its wording, even whether it says "leaks" or "holds", is only tested.
- A false trail won a reader over exactly when they switched to its suspect in one of its chapters. Here, naming that suspect in chapter 1 counts too. Anyone else who has reached it is "suspected already", "partway" or "unmoved" just as NOTES.md says.
- A trail's score is how many it won over, out of the readers who have reached it, and its count of those who are partway is exact. How many it drew away from the culprit, and its longest hold, go by the first time that it won each of them over.
- A reader's switches are the reports that name someone other than the report before did, with "no one" as a choice like any other.
- A band's thickness at a chapter is the number of readers who named its suspect, or their total sureness.
- A comparison is "Too early to compare" exactly when either draft has no culprit or no finished reader. Otherwise it begins "So far," exactly when fewer than half of either draft's readers have finished. The rest of its wording is only tested.
- Each draft's leak is measured from its own reveal. Given those two figures, it's rightly found to have closed, opened, moved by so many chapters, stayed put or been in neither draft.
- Two false trails are only paired if they have the same id, as a copy and its original do, and point at the same character. One is only shown alone if it has no such partner. Given their scores, "Better", "Worse" and "Same" go by the exact shares, and it's "Too early" exactly when nobody has reached one of them. Any other grade begins "So far" exactly when a reader of either draft is partway through the trail, and is then neither red nor green.
- No two of the boxes that are set aside for the bands' names overlap. That a name gets a box, stays inside it and fits its band is only tested, in Chromium.

Giving these functions the draft's own solution and each reader's own reports is only tested, and so is putting each figure in its place on the screen. So are the warnings of a reveal or a false trail that comes before its character, who said what after a chapter, and how the bands are stacked, colored and drawn. The tests use figures that were worked out by hand, and 24 made-up books that are compared with a plain model (src/findings_model.tests). So are the headlines of 24 more, whose readers often choose "No one" around the reveal. src/rewrite.tests follows one book through ten drafts.

**Proved of a reader's own path** (site/src/own_path.stet):
- A reader who has a chapter left to report on never counts as settled (with src/reading.stet).
- A reader who has reported on every chapter ended with no suspect if their last report names no one. Otherwise they settled on its suspect, at the first chapter from which every report names that suspect. A report of "no one" breaks the run.
- The path's legend marks nobody as the culprit, and gives nobody the culprit's color.

The path is worked out on the page from the notebook alone, which the proofs of the secrets cover. It shares its blocks and its count of switches with the authors' table. That the two show the same suspects, sureness and switches is only tested, on the model's first 24 books. So are turning those outcomes into the line and the sentence, live updates and fitting a phone (src/own_path.tests).

**Proved of the shelf** (src/authors.stet): it's sent at most 200 invitations. Which ones, and that it still opens when strangers send more, is only tested.

**Checked at run time, and tested:** a false trail never points at the culprit, and isn't added or edited with a chapter that comes before its suspect appears.

**Only tested, in Chromium's light and dark contrast themes:** that the paths, the findings and the forms show what they do in the ordinary theme, and that a line only runs from where a reader settled. test/contrast_themes.py reads one book's pixels, and test/every_screen_in_contrast.py compares each element of the signed-in screens. They emulate forced colors, so Windows itself is untried.

**Only tested:** everything else, including that calls other than a report succeed when they should, the limits on a book's size, the screens, races, lost replies, restarts, and opening data that was saved before there were drafts.

## Where things are
- src/ is the server. Start with state.stet for the data, rules.stet and invariants.stet for its rules, and access.stet for who may see what.
- share/ has the types that both sides use.
- site/ is the page. site/src/findings/ works out and draws the findings, and a reader's own path uses its blocks and legend.
- proofs/ has hints that `stet prove` saved.
- The .tests files are the tests, and test/ has scripts that run the built server. One starts it on a small archive of made-up data from an earlier build. Two drive Chromium themselves, since Stet's test tabs have no contrast theme.

The page uses Stet's look, data table, sortable list, dialogs, menus, toasts and tooltips. It leaves three parts that might have fitted. A draft's sections are links and not `tabs`, so that each has an address. A trail's chapters are a grid of checkboxes and not a `MultiSelect`, since runs of chapters are easier to see than to type. The bands aren't `zoomable`, since they're drawn to fit, and a click there chooses a chapter.

## Putting it online
For a hosting service, run `stet release --verify --target x86_64-linux-gnu` and then `stet deploy docker`, which adds a Dockerfile and out/backup. Ship everything in out/, and give it these settings. `stet doc DEPLOY BACKUPS` has the rest.
- HOST=0.0.0.0 serves other machines, and PORT is 8080 by default. HOSTS lists the names that people call it by, separated by commas, such as notes.example.com or a router's nas.lan or nas.fritz.box. The server refuses any other, apart from an address or a local name such as localhost.
- STET_BEHIND_PROXY=https says that a proxy in front of it handles TLS. With no proxy, as on a local network, set it to `none`. Passwords and cookies then travel unencrypted.
- DATA is the folder that it saves in, which has to be on a disk that lasts. After the first start, set DATA_THERE=1, so that it won't start empty if that disk is missing. Back it up with `out/backup --from FOLDER --to NEW_FOLDER`, and never with cp. Take a backup before the first release that has drafts, since an earlier one can't open the data afterwards.
- SMTP is the mail relay's HOST:PORT, and SMTP_LOGIN is user:password@HOST if it needs a login. MAIL_FROM is the sender's address, and SITE_URL is where a mail's links lead. Nobody can make an account until mail can be sent. To try a built server without a relay, set SMTP=log and MAIL_FROM, and it prints each mail.

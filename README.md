# Who Readers Suspect

This is a web app for crime writers who give a mystery to test readers on paper. After each chapter, a reader reports whom they suspect and how sure they are. The book's one or two authors privately mark the culprit, the chapter that reveals them, and the *false trails*, which are chapters that are meant to cast suspicion on someone innocent.

The authors then see suspicion as flowing bands, how many readers each false trail won over, and whether the solution *leaks*. It leaks at the first chapter by which at least half of the finished readers had settled on the culprit for good, if that's before the reveal. After a rewrite, the authors start the next *draft*, and Compare shows whether it worked. A reader sees only their own path through the book, which doesn't say whether they were right.

## Try it
You need Stet, and Node 22.15 or later. Start the server in this folder, and leave it running:

    stet run --watch

Then open http://127.0.0.1:8081. "Explore this example" shows the findings for a made-up book. To get some of your own, play both an author and a reader:

1. Press **Create an account**, enter `ann@example.com`, `Ann` and `a-long-password`, and press **Join**. The server prints a code in the terminal in place of mailing it. Enter that, and press **Join** again.
2. Enter `Fog` as the title of your mystery, and press **Start a book**.
3. Open **Manuscript**. Under "New chapters", enter `Arrival`, `The Boathouse`, `The Will` and `Unmasked`, one on each line, and press **Add chapters**. Then add `Dr Lorne`, `Mrs Finch` and `Tom Reed`, each with **Add character**.
4. Open **Solution**. Choose Dr Lorne as the culprit and "Chapter 4: Unmasked" as the reveal, and press **Save the solution**. Under "False trails", point at Tom Reed, tick chapter 2, and press **Add false trail**.
5. Press **Start taking reports**. Then open **People**, and press **Copy link**.
6. Open that link in a private window, since an author can't be a reader too. Create an account for `bo@example.com` and `Bo` as in step 1, and press **Join as a test reader**.
7. As Bo, press **I've finished “Arrival”**, choose Mrs Finch and **Fairly sure**, and press **Seal my report** and then **Seal it**. In the same way, name Tom Reed after the second chapter, and Dr Lorne after the third and the fourth.
8. As Ann, open **Findings**.

The headline says:

> The solution leaks in chapter 3
>
> By then, 1 of 1 finished reader had settled on Dr Lorne for good. That's 1 chapter before the reveal.

Under the bands, the trail to Tom Reed has the score "Won over 1 of 1 reader", since Bo switched to him in its chapter.

Real readers join by that link, or by the code on a slip that you print from People. Before you invite them, read the limits below and "Putting it online". NOTES.md has the rest of the rules.

## Limits
**Listing the chapters**
- Readers are asked to read, report on and seal their next chapter by its title alone, or by its place in the list if it has none. So every chapter needs a title if the paper's numbers differ from the list's, as they do after a prologue. Readers see a title before they read its chapter.
- Chapters that share a title get the same prompt, so authors should tell them apart, as in "Anna, at dawn" and "Anna, at dusk".
- A chapter that was left off can't be put in once anyone has reported past its place, even if that reader is then removed.

**Inviting people**
- An accepted invitation can't be taken back. The second author sees the solution for good, so check their address.
- One report on a later draft bars a reader from the earlier ones for good, so take care which draft's link you send.
- A *returning* reader is one who has reported on an earlier draft, and is left out of the findings. The app can't tell that someone has read a draft without reporting, read ahead on paper or heard who did it. Nor can it tell that two accounts are one person. Authors see each reader's name, and can remove them.

**Reading the findings**
- The app can't tell where a book reveals its culprit. Until the authors mark that under Solution, it takes the last chapter, so in a book with an epilogue the real reveal can show as a leak. The headline says which chapter it took, and asks them to mark it.
- Choosing "No one" is a switch even after the reveal, so a reader who ends that way "Didn't solve it". If that hides a leak, a note under the headline says where it would be.
- Compare's sentence ignores a hidden leak, so it can say "The solution holds in both" above such a note.
- A reader who "suspected already" doesn't count as partway through a false trail, though it may yet win them over. So they can still change a grade that reads as final.
- Up to 30 innocent suspects each have a color that's unlike the others, counting those whom a reader has named or a false trail points at. The 31st has the first one's. In Compare, that's 30 for both drafts together.
- A reader's own path has the blocks of their row on Findings, but 30 colors of its own. Its line runs from where they settled on their last suspect, even an innocent one. The authors' colors and line would give away the culprit.

## What's proved, and what's only tested
`stet prove` checks the proofs, and `stet test --scripts` runs the tests. A proof holds for every input, where a test tries only some. The proofs cover the calls that return, and not one that panics, and they take Stet's store and sign-in on trust.

### Secrets
- **A reader's answers hold no secret.** The shelf, the notebook, the offer for a code, joining, reporting and answering an invitation each give the same reply or refusal, and save the same things, whatever any solution is and whatever anyone else has reported.
- **Only authors get an author's answers.** Anyone else gets the same refusal from each of the authors' calls, whether or not the book exists.
- **An author's call copies no secret.** When one succeeds, the drafts, readers and people that it saves don't depend on a solution or on other people's reports. Whether it succeeds may. Nor does any change that saves a solution or a report alter a person, a draft or a reader, apart from starting a draft that's an exact copy.

Those proofs cover only the calls that src/secrecy.stet and src/outsiders.stet list. They leave out accounts, live updates, starting a book, and what an author's calls on their own book say about another. Solutions and reports are also private rows, which the compiler lets only a few functions open, and tests play a few scenes with two different secrets and compare the replies. Nothing checks how long a reply takes.

### Saved data
These are proved of every change that the server can save, and checked again as it's saved. The rules are in src/rules/ and src/invariants.stet.
- **Only its authors change a book,** its drafts or their solutions, or remove a reader, apart from an invitee's answer. Only the author who started a book deletes it, and nothing in it is left behind.
- **People keep their roles.** A second author only joins by accepting an invitation to their own address, which never changes, and neither author is replaced. Nobody becomes an author of more than 100 books at a time. A reader only joins by themselves, and never joins a closed draft. Nobody is both an author of a book and a reader of one of its drafts.
- **Reports are final.** One is only saved for a reader's next chapter, in their own name, while the draft is open and they haven't been removed or reported on a later draft. It only switches to a character who has appeared by then. It's never changed, always belongs to one of its draft's readers, and goes only with its book.
- **A draft keeps what's in use.** A chapter that has a report keeps its place. A character who has been named, a chapter in which someone first appears, and whatever the solution marks all stay. A false trail has at least one chapter. No character is added or renamed with another's name, or as "No one", though an older name may stay and be copied.
- **Drafts come in order.** A later one begins unopened, as a copy of the one before, and keeps its book and its number, which is at most 10. Only the newest is discarded, and never draft 1 or one that someone has joined.

It's also proved that a report is accepted exactly when it meets those conditions, so nobody is made to switch, and that it's saved just as it was sent. Short of deleting the book, none of the authors' listed calls on one draft changes another's chapters, characters, solution or reports. Asking again for a draft's successor starts nothing. A shelf is sent at most 200 invitations.

It's only tested that a person's address is the one that they confirmed, that their books are counted rightly, that joining takes the draft's code, that an invitee can't join, that a new draft has its own code and no readers, and that the right spellings count as one name. That a false trail never points at the culprit, and isn't added or edited to begin before its suspect appears, is checked on every call and tested.

### Findings
These are proved of the functions that work out the figures, most of which are in site/src/findings/. NOTES.md defines the terms.
- **The right readers count.** A draft's findings have everyone who has reported on it, except those who were removed or are returning. Compare has a draft and the one just before it, and leaves out the same people.
- **Each reader's verdict is right,** and so is their number of switches. Only a finished reader is said to have solved the book, at the first chapter from which they named the culprit without switching again.
- **The leak and any hidden leak are at the right chapters.** The headline's totals count each reader once, and its verdict begins "So far" exactly when fewer than half have finished.
- **A trail's score is right,** and so are its effect on each reader, how many are partway, how many it drew from the culprit and its longest hold.
- **A band's thickness** is the number of readers who named its suspect, or their total sureness. The boxes that are set aside for the bands' names never overlap.
- **Compare's sentence** is "Too early to compare", or begins "So far,", exactly when it should. It measures each leak from its own draft's reveal, and the change between those two figures is found rightly.
- **Compare's grades** pair a trail only with its own copy, if both point at one character, and go by the exact shares. While a reader who counts is partway through either, a grade is "So far" or "Too early", and is neither red nor green.
- **A reader's own path** has them settled only once they've finished, and from the right chapter. Its legend marks nobody as the culprit, by word or by color.

It's only tested that those functions get the draft's own solution and each reader's own reports, that nobody is counted twice or before their first report, and that Compare misses nobody. How the figures are placed, drawn and worded is only tested too, even whether the headline says "leaks" or "holds". The tests use figures that were worked out by hand, and made-up books that are compared with a plain model in src/findings_model.tests.

### The rest
Everything else is only tested. That includes the screens and the example above, the warnings, which suspects a form offers, that a reader is sent no later chapter's title, and that their path matches the authors' row. It also includes that calls other than a report succeed when they should, the limits on a draft's size, races, lost replies, restarts, and opening data from before there were drafts. The contrast themes are emulated in Chromium, so Windows itself is untried.

## Where things are
- src/ is the server. Start with state.stet for the data, rules/ and invariants.stet for its rules, access.stet for who may see what, and routes.stet for the calls.
- share/ has the types and the few functions that both sides use.
- site/ is the page. site/src/findings/ works out and draws the findings, starting from draft_findings.stet. A reader's own path uses its blocks and legend.
- proofs/ has hints that `stet prove` saved, and saved/ has the layout of the stored data.
- The .tests files are the tests, and test/ has scripts that run the built server. One starts it on a small archive of made-up data from an earlier build. Two drive Chromium themselves, since Stet's test tabs have no contrast theme.

The page uses Stet's look, data table, sortable list, dialogs, menus, toasts and tooltips. It leaves three parts that might have fitted. A draft's sections are links and not `tabs`, so that each has an address. A trail's chapters are a grid of checkboxes and not a `MultiSelect`, since runs of chapters are easier to see than to type. The bands aren't `zoomable`, since they're drawn to fit, and a click there chooses a chapter.

## Putting it online
For a hosting service, run `stet release --verify --target x86_64-linux-gnu` and then `stet deploy docker`, which adds a Dockerfile and out/backup. Ship everything in out/, and give it these settings. `stet doc DEPLOY BACKUPS` has the rest.
- HOST=0.0.0.0 serves other machines, and PORT is 8080 by default. HOSTS lists the names that people call it by, separated by commas, such as notes.example.com or a router's nas.lan or nas.fritz.box. The server refuses any other, apart from an address or a local name such as localhost.
- STET_BEHIND_PROXY=https says that a proxy in front of it handles TLS. With no proxy, as on a local network, set it to `none`. Passwords and cookies then travel unencrypted.
- DATA is the folder that it saves in, which has to be on a disk that lasts. After the first start, set DATA_THERE=1, so that it won't start empty if that disk is missing. Back it up with `out/backup --from FOLDER --to NEW_FOLDER`, and never with cp. Take a backup before the first release that has drafts, since an earlier one can't open the data afterwards.
- SMTP is the mail relay's HOST:PORT, and SMTP_LOGIN is user:password@HOST if it needs a login. MAIL_FROM is the sender's address, and SITE_URL is where a mail's links lead. Nobody can make an account until mail can be sent. To try a built server without a relay, set SMTP=log and MAIL_FROM, and it prints each mail.

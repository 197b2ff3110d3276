# Who Readers Suspect

Test readers of a mystery name their suspect after each chapter of their paper copy. Its two authors see suspicion as flowing bands, how many readers each false trail won over, and when the solution leaks.

    stet run --watch    # serves it at http://127.0.0.1:8081, and needs Node 22.15 or later
    stet prove && stet test --scripts

Open /example to see the findings for a made-up book. To use it, create an account with the code that `stet run` prints in place of mailing it. Then start a book, and follow its checklist. Readers join by a link, or by the code on a printed slip.

NOTES.md has the rules, and the decisions that the spec left open.

## What's proved, and what's only tested
**Proved of every change that the server can save** (src/rules.stet):
- A report is never changed, and goes only when its book is deleted.
- A report is only saved for a reader's next chapter, in their own name, while the book is open and they haven't been removed.
- A report names only a character who has appeared by its chapter, as the book stands when it's made. Authors can correct a first appearance afterwards, so an older report or false trail may come before it.
- Only its authors change a book or its solution, apart from an invitee's answer. Only the author who started it deletes it.
- A second author only joins by accepting an invitation to their own address, and neither author is ever replaced.
- An author can't join their book as a reader, and one of its readers can't become its second author.

Those proofs say what can't happen. That a fair request succeeds, and saves what was sent, is only tested.

**Proved of the query behind a reader's screen** (src/secrecy.stet): its answer, or its refusal, is the same whatever the solution is and whatever anyone else has reported. That no other call gives these away is tested, by playing scenes twice with different secrets and comparing the replies, or for a few of the authors' calls, by seeing that a reader is refused. Solutions and reports are also private rows, which the compiler lets only three functions and the rules open.

**Proved of the functions that judge the reports** (site/src/findings/solving.stet and trail_effect.stet):
- A finished reader solved the book at the first chapter from which they named the culprit without switching again. Nobody else is said to have solved it.
- The leak is the first chapter before the reveal by which at least half of the finished readers had solved it.
- A false trail won a reader over exactly when they switched to its suspect in one of its chapters.

Giving those functions the right reports, adding up their answers and drawing them is only tested, against figures that were worked out by hand.

**Checked on every save, and tested:** a false trail never points at the culprit, chapters with reports keep their places, named characters stay, and a deleted book leaves no rows.

**Only tested:** everything else, including the bands, the screens, races, lost replies and restarts.

The app can't tell that two accounts are one person, or that someone has read ahead on paper. Authors see each reader's name, and can remove them.

## Where things are
- src/ is the server. Start with state.stet for the data, rules.stet for its rules, and access.stet for who may see what.
- share/ has the types that both sides use.
- site/ is the page. site/src/findings/ works out and draws the findings.
- The .tests files are the tests, and test/ has scripts that run the built server.

The page uses Stet's look, data table, sortable list, dialogs, menus, toasts and tooltips. It leaves three parts that might have fitted. A book's sections are links and not `tabs`, so that each has an address. A trail's chapters are a grid of checkboxes and not a `MultiSelect`, since runs of chapters are easier to see than to type. The bands aren't `zoomable`, since they're drawn to fit, and a click there chooses a chapter.

## Putting it online
For a hosting service, run `stet release --verify --target x86_64-linux-gnu` and then `stet deploy docker`, which adds a Dockerfile and out/backup. Ship everything in out/, and give it these settings. `stet doc DEPLOY BACKUPS` has the rest.
- HOST=0.0.0.0 serves other machines, and PORT is 8080 by default. HOSTS lists the names that people call it by, separated by commas, such as notes.example.com or a router's nas.lan or nas.fritz.box. The server refuses any other, apart from an address or a local name such as localhost.
- STET_BEHIND_PROXY=https says that a proxy in front of it handles TLS. With no proxy, as on a local network, set it to `none`. Passwords and cookies then travel unencrypted.
- DATA is the folder that it saves in, which has to be on a disk that lasts. After the first start, set DATA_THERE=1, so that it won't start empty if that disk is missing. Back it up with `out/backup --from FOLDER --to NEW_FOLDER`, and never with cp.
- SMTP is the mail relay's HOST:PORT, and SMTP_LOGIN is user:password@HOST if it needs a login. MAIL_FROM is the sender's address, and SITE_URL is where a mail's links lead. Nobody can make an account until mail can be sent. To try a built server without a relay, set SMTP=log and MAIL_FROM, and it prints each mail.

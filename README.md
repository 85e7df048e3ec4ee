# The Right Three References

A reference collector for a scholarship office, written in Stet.

- **The office** sets up scholarships, each with a deadline and the kinds of reference that it requires. It follows every file, and reads the complete ones, in which it can also find a phrase. On a file's screen it can strike a wrong tick, set a statement aside or give that applicant more time, and undo each, always with a reason. Nobody in it can apply, and nobody who has applied can join it.
- **Applicants** name their referees by email, and see who counts as what and which kind is still missing, and whom we couldn't email. They can never read a statement.
- **Referees** sign in with the address that was named, write in confidence, and tick every way that they know the applicant. One who fits several kinds is shifted to wherever that helps.

NOTES.md has the rules.

## Starting it

    ADMIN_EMAIL=you@example.com ADMIN_PASSWORD=a-long-password stet run --watch

Open http://127.0.0.1:8081, sign in as that admin and add a scholarship. Applicants and referees create their own accounts. Here their mail, with its codes and links, is printed and not sent. The People screen shows who has applied. There admins give colleagues the staff role, and can demote or disable each other.

To check it, run `stet prove --thorough` and `stet test --thorough --scripts`. The tests and `--watch` need Node 22.15 or later, the tests that type addresses need Chromium, and the scripts in test/ need Python 3.9 or later.

## What's proved
The proofs are about the server, and not the page. They cover calls that return, and take the word of Stet's store for what it holds. They say when the app asks for a mail, but not that it's sent, and little of what it says. Two addresses have the same *mailbox* if they differ only in case, a +tag or the form of their domain, as müller.example and xn--mller-kva.example do. That a +tag is ignored is proved, and the rest of that is only tested.

**The matching** (src/matching.stet and src/coverage.stet), for any requirements and any ticks:
- Each referee fills at most one requirement, and only of a kind that they ticked.
- A file is complete exactly when some matching fills every requirement.
- No matching leaves fewer missing, and a new referee for each missing kind would complete the file.
- A kind is listed, as missing or as one that would help, exactly when one more referee of that kind would leave fewer missing.
- The referees' order makes no difference to which kinds are listed.
- Working out a matching always ends.

**From a saved file to its matching** (src/files.stet):
- A file needs as many references of each kind as its scholarship requires.
- Each statement that has arrived is considered once. All of its ticks count, unless they're struck or it's set aside, and nothing else does.
- The applicant and the office are sent that matching. Whoever fills a requirement in it has sent that file a statement with that tick, which still counts.

**Who can open a statement** (src/access.stet):
- A file's applicant never can, even from another account with their mailbox, whatever its role.
- Anyone else can exactly when they wrote it, or they're in the office and the file is complete.
- The words that its referee and the office read are the saved ones. Sending saves the words and ticks that were sent, and changes no other statement.
- The compiler checks that only two functions can open saved statements and histories, and that the code which words the mail about a file uses neither.

**That no query gives a statement or a reason away** (src/privacy.stet). A query is a call that only reads. Someone who may not read a statement, or an entry in a file's history, gets the same answers whatever it says and whoever ruled. That covers every query but the list of accounts, and a new one has to be added there by hand. It doesn't cover calls that save something, or how long a reply takes.

**Every change that the server can save** (src/rules.stet). The store also checks these on every change. They don't cover rows that another release saved.
- Only the referee who was named writes a statement, ticks or declines, and only the applicant asks or withdraws. Matching an account to the named address, in either form of its domain, is only tested.
- A statement is never removed or moved to another file, and ticks are never saved without one.
- Nobody names their own mailbox as a referee, or one mailbox twice in a file.
- People apply only for themselves, and each account once for each scholarship.
- Once a deadline is over nobody applies. No request or statement changes then either, unless that file was given more time and still has some. The hour at which a date is over is only tested.
- Only the office changes a scholarship. Once someone has applied it can't be deleted, and its requirements are fixed.
- A person's name and address are saved once, from their own account, and are never changed or removed. The compiler checks that nothing calls Stet's functions that rename an account.
- Only the office marks a file as read, each for themselves, and a new or revised statement, or a ruling on one, clears those marks.
- Only the office changes what's struck or set aside, or a file's own date. Nobody does so for a file of their own mailbox, or for a statement from it. So no revision undoes a ruling.
- A file is only given a date that's later than its scholarship's deadline, and not yet over.
- Every change to what's struck or set aside, or to a file's own date, adds to that file's history, and no entry is changed or removed.

**Rulings** (src/rulings.stet, src/access.stet and src/scholarships.stet):
- A ruling adds just one entry, with what was ruled, by whom, when and why. It changes no scholarship, and no other file's date.
- The office can open all of a file's history, and nobody else can open any of it. Nor can an office account with the applicant's mailbox.
- A ruling asks for one mail, and a refused one asks for none. That it goes to the applicant is only tested.
- A file's deadline is the later of the scholarship's and its own. That every screen and mail gives that date is only tested.

**Finding a phrase** (src/finding.stet and src/phrases.stet):
- Every result is a saved statement in that scholarship's files. It has the right file and applicant, the name that was saved with the statement, and a true label of whether it's set aside.
- Its excerpt is the statement's own words: a stretch that matches the phrase, and 60 characters on each side, or all that there are. It says truly whether more was left out. That it's the first such stretch is only tested.
- A statement is counted exactly when it contains the phrase and the person may read it, so a sealed one never is. That many results are sent, up to 50. Their order, that none is counted or listed twice, and the count of files are only tested.
- Case is ignored letter for letter, by Stet's Unicode tables, any run of white space is one space, ‘ and ’ count as ', and “ and ” as ". Anything else has to match exactly.

**Applicants and the office** (src/rules.stet and src/people.stet):
- No application is saved from a mailbox that has a staff or admin account. That disabled and invited accounts count is only tested.
- No promotion or invitation gives either role to a mailbox that has applied, from any of its accounts, unless it's a step down from admin. ADMIN_EMAIL isn't covered, as Limits says.

**The mail to referees** (src/rules.stet, src/referees.stet, src/allowance.stet, src/notices.stet and src/files.stet):
- Whenever a request is made or its address changes, the app asks for a mail to that exact address.
- An applicant's mailbox causes at most 60 such mails and reminders in 24 hours, over all its accounts and files, and that limit refuses none before then. A mail counts from when it's asked for, and withdrawing gives none back. Picking out the mails of the last 24 hours is only tested.
- A request or a reminder is worded the same whatever the applicant's note says, if there is one, and whatever name she gave the referee. That those words are what's sent, and that her own name is on one line, are only tested.
- When a mail is reported as given up, that's saved if it's the request's latest, and otherwise nothing changes. Reporting it again asks for no second mail to the applicant. In an open file, the applicant and the office are sent that failure exactly while the mail is still the latest. That each mail that's given up is reported, and that she is then mailed, are only tested.

## What's only tested
- That allowed calls succeed, that a revision saves what was typed, and that the office gets every statement in a complete file. Tests compare the server with plain models of one file, of who may apply or join the office, and of the mail to referees and its failures.
- That a ruling takes effect on just what it names, that one already in force is refused, and that a file can't be marked as read from before one. The model of a file has rulings too.
- That no mutation gives a statement or a reason away. Tests play a scene with two different statements or revisions, and compare every reply to the applicant and another referee, to an applicant who is in the office, and to the office while the file is incomplete. Another does that with two reasons, for the applicant and a referee.
- That finding changes nothing and sends no mail, though as a query it's given no way to edit the data or queue a mail. Which phrases are refused is only tested too. Tests compare excerpts with a slow, plain search.
- That the right names and addresses are saved: the address that was confirmed, the name that the office typed in an invitation, and a writer's own name with their statement. Also that a file is sent with the right ones.
- That a typed address is saved, mailed and signed in as its own mailbox. Tests type awkward domains into the forms in Chromium, the only real browser tried, and compare signing in, resetting and opening a request with a plain model.
- That the applicant's and the office's lists leave out no file, and that a file's screen has just its own statements, and all of its history.
- The office's totals and its "Counts as" labels, and whom an applicant has yet to ask.
- Who may see a file or a request, that a request shows nothing of a ruling but the date, signing in, and who may give a role.
- The limits on one request's reminders and corrections. That each mail is sent, to whom, what it says, and the order of an applicant's mails.
- All that the page shows, including who has applied, and races, lost replies and crashes.

## Limits
- Addresses with different mailboxes count as different people, even Gmail addresses that differ only in dots. So an applicant could pose as a referee, or read their file if such an account of theirs is let into the office.
- Data that already has an applicant in the office still starts, and they keep their role until an admin demotes or disables them. Their own statements and history stay sealed from their mailbox. But until then they can read and rule on their rivals' files and move a scholarship's deadline, and as an admin they could let in an unrelated address of their own. So after upgrading, look on the People screen for staff and admins marked "Has applied".
- ADMIN_EMAIL adds an admin without asking whether their mailbox has applied, so it too can put an applicant in the office, under a +tag.
- Finding has no index, so it reads all of a scholarship's statements, and does so again after each save while results are on someone's screen. For 150 files that takes about 30 ms with 3 statements of 4,000 characters each, and 1.5 s with 30 of the largest each. The server stops any request after 10 s of CPU time.
- A mail is given up if the relay says that its address is bad, or hasn't taken it after three days. For a referee's mail, the applicant is told. For any other, only the server's log says so. A bounce after the relay has taken a mail isn't seen, so that request still says "Waiting".
- Bringing a scholarship's deadline forward tells nobody, so a referee who goes by the date in their mail may be too late.
- An earlier release's page saved straße.example as strasse.example, and changed ς and joiners in a domain too. The app can't tell which addresses those were, so after upgrading, look for any on the People screen and among the referees.
- An applicant's name isn't refused for looking like a link. It's in the subject and the first sentence of her referees' mail, so she can put up to 100 characters of her choosing there, on one line.
- Statements and reasons aren't encrypted on the server's disk.

## Reading the code
Start with src/matching.stet. Then src/state.stet has the data, src/rules.stet says how it may change, and src/access.stet says who may see it. The calls for applicants are in applications.stet and referees.stet, those for referees in statements.stet, and the office's in scholarships.stet, office.stet, rulings.stet and finding.stet. The page starts in site/src/app.stet. The longer proofs are in src/proofs/.

The page uses Stet's look, data table, dialogs, menus, toasts, avatars and icons. The matching diagram and the progress meter are drawn by hand, since Stet has no part for those. A file's history and the results of finding are plain lists and not data tables, since each has one order and each entry is a paragraph. Finding doesn't use Stet's text_search, which ignores accents.

## Putting it online
Stet's pages are experimental, and `stet doc KNOWN.pages` lists their known bugs.

For a hosting service, run `stet release --verify --target x86_64-linux-gnu` and then `stet deploy docker`, which adds a Dockerfile and out/backup. Ship everything in out/, and give it these settings. `stet doc DEPLOY BACKUPS` has the rest.
- HOST=0.0.0.0 serves other machines, and PORT is 8080 by default. HOSTS lists the names that people call it by, separated by commas, such as notes.example.com or a router's nas.lan or nas.fritz.box. The server refuses any other, apart from an address or a local name such as localhost.
- STET_BEHIND_PROXY=https says that a proxy in front of it handles TLS. With no proxy, as on a local network, set it to `none`. Passwords and cookies then travel unencrypted.
- DATA is the folder that it saves in, which has to be on a disk that lasts. After the first start, set DATA_THERE=1, so that it won't start empty if that disk is missing. Back it up with `out/backup --from FOLDER --to NEW_FOLDER`, and never with cp.
- ADMIN_EMAIL and ADMIN_PASSWORD add an admin. Use an address that's yours, since its mail can reset the password. If no admin can sign in, a new address adds another.
- SMTP is the mail relay's HOST:PORT, and SMTP_LOGIN is user:password@HOST if it needs a login. MAIL_FROM is the sender's address, and SITE_URL is where a mail's links lead.

# The Right Three References

This web app collects references for a scholarship office that requires several kinds, such as one from a teacher, one from an employer and one from a community member. It fits each applicant's referees to those kinds, shifts one who fits two to wherever that helps, and names the kind that's still missing. It's written in Stet.

- **Applicants** apply for a scholarship and name their referees by email. An application and its requests are a *file*, which shows who counts as what and which kind is missing. An applicant can see that a statement has arrived, but can never read it.
- **Referees** sign in with the address that was named, write a statement in confidence, and tick every way that they know the applicant.
- **The office** is the staff and the admins. It sets up scholarships, follows every file, and reads the complete ones, in which it can also find a phrase. It can make a *ruling*, always with a reason, to strike a wrong tick, set a statement aside, give one file more time, or undo one of those.

NOTES.md has the rules in full.

## Trying it
Start the server from this folder, and open http://127.0.0.1:8080.

    ADMIN_EMAIL=you@example.com ADMIN_PASSWORD=a-long-password stet run

It saves in data/, and prints its mail in the terminal instead of sending it. You'll play five people, and can give them all the password `a-long-password`. After each step, choose **Sign out** from the menu at the top right.

1. **The office offers a scholarship.** Sign in as you@example.com, and press **New scholarship**. Give it the title Harbor and a deadline in the future, and press **Publish**. It requires a Teacher, an Employer and a Community member, unless you change those.
2. **Ann applies.** Press **Create an account**, enter ann@example.com, the name Ann and a password, and press **Join**. The terminal prints "Your code to join", with a code on the next line. Enter that, and press **Join** again. Press **Apply**, and use **Ask a referee** three times: for Eve at eve@example.com, Cal at cal@example.com and Tom at tom@example.com.
3. **Eve writes.** Create her account in the same way, and press **Write** beside Ann's request. Tick both Teacher and Employer, type a statement, and press **Send statement**.
4. **Cal writes.** Do the same for him, but tick only Community member.
5. **Ann looks.** Sign in as her, and press **Open your file**. Eve counts as the Teacher for now, and since she could move, the file says "Still missing: Employer or Teacher".
6. **Tom writes.** He ticks only Teacher. That shifts Eve to Employer, and completes the file.
7. **The office reads it.** Sign in as you@example.com, press **See the files**, and choose Ann. The screen says "This file is complete", and has the three statements. Tom's counts as Teacher, Eve's as Employer, and Cal's as Community member.

To let colleagues into the office, an admin invites them or gives them the staff role on the People screen.

## What's proved
The proofs are about the server, and not the page. They cover calls that return, and take the word of Stet's store for what it holds. Those about saving cover every change that this release makes, but not the rows that another release saved. They say when the app asks for a mail, but not that it's sent.

Many of them treat two addresses as one person's if they have the same *mailbox*. That means that they differ only in case, a +tag or the form of their domain, and of those three, only the +tag is proved.

### The brief's promises
- **An applicant can never read a statement in their file,** even from another account with their mailbox, whatever its role. Anyone else can open one exactly when they wrote it, or they're in the office and the file is complete.
- **No query gives a statement away.** A query is a call that only reads, and someone who may not read a statement gets the same answers whatever it says. That covers every query but the list of accounts, and doesn't cover how long a reply takes. The code that words the mail can't open a statement at all.
- **One referee fills at most one requirement,** and only with a tick of that kind which they sent to that file, and which isn't struck or set aside.
- **A file is complete exactly when some matching fills every requirement.** The matching has a place for each reference that the scholarship requires, and considers each statement that has arrived once, with every tick that counts. Working it out always ends, and it's the one that the applicant and the office are sent.
- **The order of the referees makes no difference** to whether a file is complete, or to which kinds are named.
- **What's named as missing is right.** No matching leaves fewer missing, and a new referee for each missing kind would complete the file. A kind is named, as missing or as one that would help, exactly when one more referee of that kind would leave fewer missing.

### Who can change what
- Only the referee who was named writes a statement, ticks or declines, and only the applicant asks or withdraws. Nobody names their own mailbox as a referee, or one mailbox twice in a file.
- Sending a statement saves the words and ticks that were sent, and changes no other statement. Its referee and the office read the saved words. A statement is never removed or moved to another file, and ticks are never saved without one.
- People apply only for themselves, each account once for each scholarship, and not after its deadline. No request or statement changes after a file's deadline, which is the later of the scholarship's and its own.
- Only the office changes a scholarship. Once someone has applied it can't be deleted, and its requirements are fixed.
- A person's name and address are saved once, from their own account, and are never changed or removed.
- No application is saved from a mailbox that has a staff or admin account. No promotion or invitation gives either role to a mailbox that has applied, unless it's a step down from admin. ADMIN_EMAIL isn't covered, as Limits says.
- Only the office marks a file as read, each for themselves. A new or revised statement, or a ruling on one, clears those marks.

### Rulings
- Only the office changes what's struck or set aside, or a file's own date, and nobody does so for a file or a statement of their own mailbox. A file is only given a date that's later than its scholarship's deadline, and not yet over.
- Every such change adds to the file's history, and no entry is changed or removed. A ruling adds just one entry, with what was ruled, by whom, when and why. It changes no scholarship and no other file's date, and asks for one mail, or none if it's refused.
- The office can open all of a file's history, unless their account has the applicant's mailbox. Nobody else can open any of it, and the same queries give them the same answers whatever an entry says and whoever ruled.

### Finding a phrase
- A statement in the chosen scholarship is counted exactly when it contains the phrase and the person may read it, and that many results are sent, up to 50. Case, runs of white space and curly quotes are treated as NOTES.md says, and anything else has to match exactly.
- Every result has the right file, applicant and writer's name, and says truly whether it's set aside. Its excerpt is the statement's own words around a match, and says truly whether more was left out.

### Mail to referees
- Whenever a request is made or its address changes, the app asks for a mail to that exact address. It's worded the same whatever the applicant's note says, if there is one, and whatever name she gave the referee.
- An applicant's mailbox causes at most 60 such mails and reminders in 24 hours, over all its accounts and files, and that limit refuses none before then. Withdrawing gives none back.
- When a mail is reported as given up, that's saved if it's the request's latest, and otherwise nothing changes. Reporting it again asks for no second mail to the applicant. In an open file, the applicant and the office are sent that failure exactly while the mail is still the latest.

## What's only tested
- **That allowed calls succeed** is only tested, and so is that the office gets every statement in a complete file, and that a revision saves what was typed. Tests compare the server with plain models of one file, of who may apply or join the office, of signing in, and of the mail to referees.
- **That calls which save something give away no statement or reason** is only tested. A scene is played with two different statements or reasons, and every reply to those who may not read them is compared.
- **What an address means** is only tested. That includes that case and the form of a domain make no difference to a mailbox, which account an address signs in to, which one opens its requests, and that the right names and addresses are saved and shown. Awkward domains are typed into Chromium, which is the only real browser tried.
- **Other questions of access** are only tested: who may see a file or a request, who may give a role, that disabled and invited accounts count as in the office, and that a request shows nothing of a ruling but the date.
- **Times** are only tested: the hour at which a date is over, which mails fall in the last 24 hours, the limits on one request's reminders and corrections, and that every screen and mail gives a file's later date.
- **A ruling's effect** is only tested: that it acts on just what it names, that one already in force is refused, and that a file can't be marked as read from before one.
- **The rest of finding** is only tested: that an excerpt is of the first match, the order of the results, that none is counted or listed twice, the count of files, which phrases are refused, and that it changes nothing and sends no mail.
- **Sending mail** is only tested: that each mail goes, to whom, what it says and in what order, and that one which is given up is reported and its applicant told.
- **Lists and totals** are only tested: that no file is left out, that a file's screen has just its own statements and all of its history, the office's totals and "Counts as" labels, and whom an applicant has yet to ask.
- **All that the page shows** is only tested, and so are races, lost replies, crashes, and starting on an earlier release's data.

To run the proofs and the tests, use `stet prove --thorough` and then `stet test --thorough --scripts`. The tests need Node 22.15 or later and Chromium, and the scripts in test/ need Python 3.9 or later.

## Limits
- Addresses with different mailboxes count as different people, even Gmail addresses that differ only in dots. So an applicant could pose as a referee, or read their file if such an account of theirs is let into the office.
- Data that already has an applicant in the office still starts, and they keep their role until an admin demotes or disables them. Their own statements and history stay sealed from their mailbox. But until then they can read and rule on their rivals' files and move a scholarship's deadline, and as an admin they could let in an unrelated address of their own. So after upgrading, look on the People screen for staff and admins marked "Has applied".
- ADMIN_EMAIL adds an admin without asking whether their mailbox has applied, so it too can put an applicant in the office, under a +tag.
- Finding has no index, so it reads all of a scholarship's statements, and does so again after each save while results are on someone's screen. For 150 files that takes about 30 ms with 3 statements of 4,000 characters each, and 1.5 s with 30 of the largest each. The server stops any request after 10 s of CPU time.
- A mail is given up if the relay says that its address is bad, or hasn't taken it after three days. For a referee's mail, the applicant is told. For any other, only the server's log says so. A bounce after the relay has taken a mail isn't seen, so that request still says "Waiting".
- Bringing a scholarship's deadline forward tells nobody, so a referee who goes by the date in their mail may be too late.
- An earlier release's page saved straße.example as strasse.example, and changed ς and joiners in a domain too. The app can't tell which addresses those were, so after upgrading, look for any on the People screen and among the referees.
- An applicant's name isn't refused for looking like a link. It's in the subject and the first sentence of her referees' mail, so she can put up to 100 characters of her choosing there, on one line.
- Statements and reasons aren't encrypted on the server's disk.

## Reading the code
The server is in src/, the page is in site/, and share/ has what both use. `stet run --watch` rebuilds them as you edit, and serves the app at http://127.0.0.1:8081.

- Start with src/matching.stet, and then coverage.stet and files.stet, which turn a saved file into what people are told of it.
- state.stet has the data, rules.stet says how it may change, and access.stet says who may see it. privacy.stet proves that the queries keep secrets, and a new query has to be added there by hand. The longer proofs are in src/proofs/.
- The calls for applicants are in applications.stet and referees.stet, and those for referees are in statements.stet. The office's are in scholarships.stet, office.stet, rulings.stet, finding.stet and people.stet, and those for signing in are in account.stet and reset.stet.
- addresses.stet says what an address means, mailbox.stet says when two are one person's, and domains.stet writes a domain in ASCII.
- notices.stet queues the mail about files. Its parts in src/notices/ word it, send it, save its failures, and read what earlier releases queued.
- The page starts in site/src/app.stet.
- A module's tests are beside it, and the helpers that scenes share are in src/scenes.tests. The scripts in test/ run the built server on the largest file, and on data from earlier releases.

The page uses Stet's look, data table, dialogs, menus, toasts, avatars and icons. The matching diagram and the progress meter are drawn by hand, since Stet has no part for those. A file's history and the results of finding are plain lists and not data tables, since each has one order and each entry is a paragraph. Finding doesn't use Stet's text_search, which ignores accents.

## Putting it online
Stet's pages are experimental, and `stet doc KNOWN.pages` lists their known bugs.

For a hosting service, run `stet release --verify --target x86_64-linux-gnu` and then `stet deploy docker`, which adds a Dockerfile and out/backup. Ship everything in out/, and give it these settings. `stet doc DEPLOY BACKUPS` has the rest.
- HOST=0.0.0.0 serves other machines, and PORT is 8080 by default. HOSTS lists the names that people call it by, separated by commas, such as notes.example.com or a router's nas.lan or nas.fritz.box. The server refuses any other, apart from an address or a local name such as localhost.
- STET_BEHIND_PROXY=https says that a proxy in front of it handles TLS. With no proxy, as on a local network, set it to `none`. Passwords and cookies then travel unencrypted.
- DATA is the folder that it saves in, which has to be on a disk that lasts. After the first start, set DATA_THERE=1, so that it won't start empty if that disk is missing. Back it up with `out/backup --from FOLDER --to NEW_FOLDER`, and never with cp.
- ADMIN_EMAIL and ADMIN_PASSWORD add an admin. Use an address that's yours, since its mail can reset the password. If no admin can sign in, a new address adds another.
- SMTP is the mail relay's HOST:PORT, and SMTP_LOGIN is user:password@HOST if it needs a login. MAIL_FROM is the sender's address, and SITE_URL is where a mail's links lead. If one that's needed is missing, the server still starts, but mail about files stays queued, and nobody can join, be invited or ask for a reset link.

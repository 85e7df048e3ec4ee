# The Right Three References

A reference collector for a scholarship office, written in Stet.

- **The office** sets up scholarships, each with a deadline and the kinds of reference that it requires. It follows every file, and reads the complete ones.
- **Applicants** name their referees by email, and see who counts as what and which kind is still missing. They can never read a statement.
- **Referees** sign in with the address that was named, write in confidence, and tick every way that they know the applicant. One who fits several kinds is shifted to wherever that helps.

NOTES.md has the rules, and the questions that the brief left open.

## Starting it

    ADMIN_EMAIL=you@example.com ADMIN_PASSWORD=a-long-password stet run --watch

Open http://127.0.0.1:8081, sign in as that admin and add a scholarship. Applicants and referees create their own accounts. Here their mail, with its codes and links, is printed and not sent. On the People screen, admins give colleagues the staff role, and can demote or disable each other.

To check it, run `stet prove --thorough` and `stet test --thorough --scripts`. The tests and `--watch` need Node 22.15 or later, and test/largest_file.py needs Python 3.9 or later.

## What's proved
The proofs cover calls that return, and take the word of Stet's store for what it holds. Two addresses have the same *mailbox* if they differ only in case, a +tag or the form of their domain, as müller.example and xn--mller-kva.example do. That a +tag is ignored is proved, and the rest of that is only tested.

**The matching** (src/matching.stet and src/coverage.stet), for any requirements and any ticks:
- Each referee fills at most one requirement, and only of a kind that they ticked.
- A file is complete exactly when some matching fills every requirement.
- No matching leaves fewer missing, and a new referee for each missing kind would complete the file.
- A kind is named, as missing or as helpful, exactly when one more referee of that kind would leave fewer missing.
- The referees' order makes no difference to which kinds are named.
- The search always ends.

**From a saved file to its matching** (src/files.stet):
- The matching is given as many places of each kind as the scholarship requires, and each of the file's requests once, unless it was withdrawn. It's given just the ticks of the statements that have arrived.
- The server sends that matching to the applicant and the office. Whoever it names for a place has sent that file a statement with that tick.

**Who can open a statement** (src/access.stet):
- The compiler checks that only one function looks inside one, and that the code which words the mail about a file never does.
- That function never gives it to the file's applicant, or to another account with their mailbox, whatever its role. It gives it to anyone else exactly when they wrote it, or they're in the office and the file is complete.
- What it gives is the statement that's saved for that request, and so are the words that its referee and the office are sent. Sending saves the words and ticks that were sent, and changes no other statement.

**That no query gives a statement away** (src/privacy.stet). Whatever a statement says, someone who may not read it gets the same reply or refusal from every query, apart from the list of accounts, which is only tested. A new query has to be added there by hand. This says nothing of mutations, or of how long a reply takes.

**Every change that the server can save** (src/rules.stet). The store also checks these on every change. They don't cover rows that another release saved.
- Only the referee who was named writes a statement, ticks or declines, and only the applicant asks or withdraws.
- A statement is never removed or moved to another file, and ticks are never saved without one.
- Nobody names their own mailbox as a referee, or one mailbox twice in a file.
- People apply only for themselves, and each account once for each scholarship. Once it has closed nobody applies, and no request or statement changes. The moment that it closes is only tested.
- Only the office changes a scholarship, and once someone has applied, it and its requirements stay.
- A person's name and address are saved once, from their own account, and are never changed or removed. An invited person's name is the one that the office typed. That joining saves them, with the address that was confirmed, is only tested. The compiler checks that nothing calls Stet's functions that rename an account.
- Only the office marks a file as read, each for themselves, and a new or revised statement clears those marks.

## What's only tested
- That allowed calls succeed, that a revision saves what was typed, and that the office gets every statement in a complete file. One test compares the server with a plain model, on generated moves.
- That no mutation gives a statement away. Tests play a scene with two different statements or revisions, and compare every reply to the applicant and another referee, to an applicant who is in the office, and to the office while the file is incomplete.
- The office's totals and its "Counts as" labels, and whom an applicant has yet to ask.
- Who may see a file or a request, signing in and roles.
- All that the page shows, the mail and its limits, races, lost replies and crashes.

Addresses with different mailboxes count as different people, even Gmail addresses that differ only in dots, or the two forms of a domain that has symbols, such as ☃.net. So an applicant could pose as a referee, or read their file from such an account in the office, which they can arrange themselves if they're made an admin. Statements aren't encrypted on the server's disk.

## Reading the code
Start with src/matching.stet. Then src/state.stet has the data, src/rules.stet says how it may change, and src/access.stet says who may see it. The calls for applicants are in applications.stet and referees.stet, those for referees in statements.stet, and the office's in scholarships.stet and office.stet. The page starts in site/src/app.stet. The matching's longer proofs are in src/proofs/.

The page uses Stet's look, data table, dialogs, menus, toasts, avatars and icons. The matching diagram and the progress meter are drawn by hand, since Stet has no part for those.

## Putting it online
Stet's pages are experimental, and `stet doc KNOWN.pages` lists their known bugs.

For a hosting service, run `stet release --verify --target x86_64-linux-gnu` and then `stet deploy docker`, which adds a Dockerfile and out/backup. Ship everything in out/, and give it these settings. `stet doc DEPLOY BACKUPS` has the rest.
- HOST=0.0.0.0 serves other machines, and PORT is 8080 by default. HOSTS lists the names that people call it by, separated by commas, such as notes.example.com or a router's nas.lan or nas.fritz.box. The server refuses any other, apart from an address or a local name such as localhost.
- STET_BEHIND_PROXY=https says that a proxy in front of it handles TLS. With no proxy, as on a local network, set it to `none`. Passwords and cookies then travel unencrypted.
- DATA is the folder that it saves in, which has to be on a disk that lasts. After the first start, set DATA_THERE=1, so that it won't start empty if that disk is missing. Back it up with `out/backup --from FOLDER --to NEW_FOLDER`, and never with cp.
- ADMIN_EMAIL and ADMIN_PASSWORD add an admin. Use an address that's yours, since its mail can reset the password. If no admin can sign in, a new address adds another.
- SMTP is the mail relay's HOST:PORT, and SMTP_LOGIN is user:password@HOST if it needs a login. MAIL_FROM is the sender's address, and SITE_URL is where a mail's links lead.

# The Right Three References

A reference collector for a scholarship office, written in Stet.

- **The office** sets up scholarships, each with a deadline and the kinds of reference that it requires. It follows every file, and reads the complete ones.
- **Applicants** name their referees by email, and see who counts as what and which kind is still missing. They can never read a statement.
- **Referees** sign in with the address that was named, write in confidence, and tick every way that they know the applicant. One who fits several kinds is shifted to wherever that helps.

NOTES.md has the rules, and the questions that the brief left open.

## Starting it

    ADMIN_EMAIL=you@example.com ADMIN_PASSWORD=a-long-password stet run --watch

Open http://127.0.0.1:8081, sign in as that admin and add a scholarship. Applicants and referees create their own accounts. Here their mail, with its codes and links, is printed and not sent. On the People screen, admins give colleagues the staff role, and can demote or disable each other.

To check it, run `stet prove --thorough` and `stet test --thorough --scripts`. The tests and `--watch` need Node 22.15 or later, and test/largest_file.py needs Python 3.9 or later.

## What's proved
**The matching** (src/matching.stet and src/coverage.stet), for any requirements and any ticks, in any order:
- Each referee fills at most one requirement, and only of a kind that they ticked.
- A file is complete exactly when some matching fills every requirement. Otherwise a kind is named as missing.
- The search always ends.

**Who can open a statement** (src/access.stet). The compiler checks that only one function looks inside one. That function never gives it to the file's applicant, whatever their role. It gives it to anyone else exactly when they wrote it, or they're in the office and the file is complete.

**Every change that the server can save** (src/rules.stet):
- Only the referee who was named writes a statement, ticks or declines, and only the applicant asks or withdraws.
- A statement is never removed or moved to another file, and ticks are never saved without one.
- Nobody names themselves as a referee. Telling that two addresses are the same is only tested.
- People apply only for themselves. Once a scholarship has closed nobody applies, and no request or statement changes. The moment that it closes is only tested.
- Only the office changes a scholarship, and once someone has applied, it and its requirements stay.

## What's only tested
- Gathering a file's ticks and requirements to give to the matching.
- Which kinds are named as missing or helpful, and that as few as possible are missing. Tests compare those with trying every matching, and check that the referees' order makes no difference.
- That nothing else gives a statement away. One test plays a scene with two different statements and compares the applicant's replies, and another reads their mail.
- That allowed calls succeed, all that the page shows, the mail and its limits, races, lost replies and crashes.
- That nobody is named twice in a file, nobody applies twice, no account's address changes, and only the office marks files as read. The store also checks these on every change.

Nothing can tell that two unrelated addresses belong to one person. So an applicant could pose as a referee, or read their file if an admin put their second account in the office. Statements aren't encrypted on the server's disk.

## Reading the code
Start with src/matching.stet. Then src/state.stet has the data, src/rules.stet says how it may change, and src/access.stet says who may see it. The calls for applicants are in applications.stet and referees.stet, those for referees in statements.stet, and the office's in scholarships.stet and office.stet. The page starts in site/src/app.stet.

The page uses Stet's look, data table, dialogs, menus, toasts, avatars and icons. The matching diagram and the progress meter are drawn by hand, since Stet has no part for those.

## Putting it online
Stet's pages are experimental, and `stet doc KNOWN.pages` lists their known bugs.

For a hosting service, run `stet release --verify --target x86_64-linux-gnu` and then `stet deploy docker`, which adds a Dockerfile and out/backup. Ship everything in out/, and give it these settings. `stet doc DEPLOY BACKUPS` has the rest.
- HOST=0.0.0.0 serves other machines, and PORT is 8080 by default. HOSTS lists the names that people call it by, separated by commas, such as notes.example.com or a router's nas.lan or nas.fritz.box. The server refuses any other, apart from an address or a local name such as localhost.
- STET_BEHIND_PROXY=https says that a proxy in front of it handles TLS. With no proxy, as on a local network, set it to `none`. Passwords and cookies then travel unencrypted.
- DATA is the folder that it saves in, which has to be on a disk that lasts. After the first start, set DATA_THERE=1, so that it won't start empty if that disk is missing. Back it up with `out/backup --from FOLDER --to NEW_FOLDER`, and never with cp.
- ADMIN_EMAIL and ADMIN_PASSWORD add an admin. Use an address that's yours, since its mail can reset the password. If no admin can sign in, a new address adds another.
- SMTP is the mail relay's HOST:PORT, and SMTP_LOGIN is user:password@HOST if it needs a login. MAIL_FROM is the sender's address, and SITE_URL is where a mail's links lead.

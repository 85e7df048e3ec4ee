# Reviews

## 2027-01-08, at 00d736c

This looked where the review below didn't. **It found two bugs,** both with addresses that aren't ASCII, typed into the page. I saw them on the built server in Chromium 156, the only browser that I had.

### Bugs
1. **An address with ß in its domain is changed to another domain's, which gets the request or the invitation.** straße.example (xn--strae-oqa.example) and strasse.example can have different owners.
   - **Input:** Ann types `max@straße.example` in "Ask a referee". On the People screen, the admin invites `gil@straße.example` as staff. Sam types `sam@straße.example` in "Create an account".
   - **Right answer:** each mail goes to the domain that was typed, or the address is refused. Rule 14 says that the exact address is mailed, and rule 6 that only the referee who was named can write. The server itself treats the two domains as different, and when it's called directly, it refuses Max's address and mails Sam at xn--strae-oqa.example.
   - **What it did:** it accepted all three, and mailed max@, gil@ and sam@**strasse**.example. The field still showed ß, and only the lists of referees and people showed the change, after the mail had gone. The real Max had no request, and the other Max wrote a statement that completed Ann's file. The other Gil used the invitation, became staff and read that statement. Sam was told "We've emailed you a code", but it went to the other domain.
2. **An account whose address isn't ASCII can't sign in, even the only admin.**
   - **Input:** start with `ADMIN_EMAIL=admin@müller.example`, and sign in on the page with that address and the right password. Do the same with `åsa@example.com`.
   - **Right answer:** they're signed in. NOTES.md says that an account's address needn't be ASCII, and the server accepts both sign-ins when it's called directly.
   - **What it did:** the first got "Those details don't match an account", as did its xn-- form. "Forgot your password?" sent no mail, and "Create an account" made a second, empty account with no role. The second got "A part followed by '@' should not contain the symbol 'å'", which also stops åsa@ from joining.

### For the owner to decide
I saw each of these too. The seven in the review below are still open.

1. **An applicant's note can pass for the office's own instructions.** Ann's note was "Thank you so much!", then a copy of the mail's "To write or to decline, open this link and sign in…" with a link to her own site, then 200 line breaks. Tom's mail, from the office's address, had all that, with nothing to show where her words ended, and the real link 200 lines further down. A referee who followed it could give her their password or their statement. Should the note be marked off, or be shown only in the app?
2. **A deadline can be brought forward, and nobody is told.** Referees had been mailed "due by 2027-03-31". The office changed the scholarship's deadline to today, 8 January, with one Save. There was no warning, no mail and no entry in any history, though shortening one file's own date takes a reason and sends a mail. A referee who goes by their mail will be too late. Should that be refused once someone has applied, or be mailed?
3. **The name in an invitation from the first release can't be corrected.** After upgrading, inviting "Wrong" again as "Wes Right" succeeded, but he joined as "Wrong", for good. NOTES.md says that inviting again corrects a name, though a test shows that this exception is deliberate. It only matters if such an invitation is still pending.

### What I tried
- **Upgrading:** data saved by the first release (b1a9cb4), with mail still queued and invitations pending. The statements, sessions and mail all came through, and an old invitation's link worked. That release then refused to start on the newer data.
- **The disk:** writes failing partway through 25 statements, each of the store's files cut short, emptied, removed or changed by a bit, a second server on the same folder, and a folder reached through a link. A statement was saved exactly when its reply said so. Damage lost nothing, stopped the start, or, for a cut in the last record, was logged.
- **A shared computer:** drafts for two applicants at once, changing a password mid-statement, signing out offline or in another tab, Back afterwards, and a session ending with a ruling half typed. No statement or reason showed to the next person.
- **The office's forms:** adding and removing kinds, a reload partway, two people editing one scholarship, years 27, 9999 and 20271, the tables' Search boxes, and marking a file as read just after a revision.
- **Odd text, through the page:** kinds such as `__proto__`, "A, or B", Arabic, markup and stray spaces. A statement, a note and a reason at their exact limits and full of line breaks, and a statement with a NUL and half an emoji. The applicant's and the office's file screens fit a phone.
- **Joining and mail:** joining while invited, a wrong code, 19 unusual addresses for a referee, a note that imitates SMTP commands, ADMIN_EMAIL naming a member, another user repeating an admin's call, and calls from another site.

I couldn't try a backup, since this copy of Stet can't run `stet deploy docker`. `stet release --verify` passed, but lacked the tool that verifies.

## 2027-01-08, at 5e31fbc

**No bug found.**

### For the owner to decide
I saw each of these. NOTES.md or README.md already allows all but the first.

1. **A request's mail can be dropped, and only the server's log says so.** With the relay down for 73 hours, Ann's request to Tom was never mailed, even once the relay was back. One to a mistyped address ("550 5.1.1 no such user") was given up at once. The applicant just sees "Waiting", and could wait until the deadline. Rule 14 says that the address is mailed. Should the app keep trying, and show a mail that failed?
2. **One Gmail inbox can fill a whole file.** annlee@gmail.com named ann.lee@, a.nnlee@ and an.nlee@, wrote all three statements, and had a complete file with no warning. You decided that dots make different people. Should the office's screen at least point such addresses out?
3. **Finding misses words that look the same, and says that no readable statement has them.** This matters most when looking for a copied paragraph.
   - "Ann's" misses "Ann’s", with the curly apostrophe that word processors type.
   - "CAFÉ" misses "Café" if its accent is a separate character, though "cafe" then finds it. "office" misses "oﬃce", with a ligature. Text pasted from a PDF can have both.
   - "izmir" misses "İzmir", "IŞIK" misses "Işık", and "STRASSE" misses "Straße", though the ticket says that case is ignored.
4. **Finding skips incomplete files,** which is the open question in NOTES.md. Setting one statement aside can hide all of a file's matches, so a paragraph that has just been ruled on can't be found there again.
5. **An applicant's last mail can call an incomplete file complete.** Eve changed her ticks 11 times. Ann's last mail, for the tenth, said "complete" and warned that no more would come, but the eleventh left Employer missing.
6. **ADMIN_EMAIL can lead to an applicant's own statements.** With Bo an applicant, ADMIN_EMAIL=bo+x@example.com started with no warning. That admin couldn't open Bo's file, but read a rival's, and made an unrelated address staff, which read Bo's. Should the server refuse such an address?
7. **Statements are plain text in the data folder,** so whoever can read it can read sealed ones.

### What I tried
On the built server, with a stand-in mail relay and Chromium, and in scenes where days had to pass:
- **Finding:** 3,000 random phrases against a separate search, with mixed case, white space and emoji. The phrase's limits, ties and odd names in the order, and a restart. On the page: typing during a revision, Clear, Back, a reload, an outage, a ruling, and being demoted with results showing. The phrase stayed out of the address, the browser's storage and the log.
- **Matching:** 240 states of random files, with strikes, against trying every matching. What's missing, what would help and what's found all agreed.
- **Who may do what:** a visitor, an applicant and a referee at the office's queries, about 30 unusual spellings of an address, inviting over a higher role, and four of the same ruling at once.
- **Drafts:** a reload, two tabs, a revision from another device, the deadline passing mid-statement, and the applicant signing in on the referee's computer. None was shown to the wrong person, and only the end of a sign-in erased one, as you decided.
- **Mail:** control characters and emoji in names, and addresses that the relay defers or refuses, which held up no other mail.
- **Size:** with 4,001 complete files, of three ordinary statements each, finding took 0.55 s and the office's list 0.09 s.

I didn't try data from an earlier release, or a failing disk.

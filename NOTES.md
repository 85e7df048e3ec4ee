# Notes
README.md says what applicants, referees, the office, files and rulings are, and lists the limits. The rules also use these words:
- Two addresses are one person's, or one *mailbox*, if they differ only in case, a +tag or the form of their domain, as müller.example and xn--mller-kva.example do.
- A file is *open* until the later of its scholarship's deadline and any date of its own, and *closed* from then on. A date is over once it has ended everywhere on Earth, which is noon UTC on the next day.

## Rules that always hold
### Who sees what
1. An applicant can see that a statement arrived, but can never read it, even from an account in the office that has their mailbox.
2. Otherwise a statement is read only by its writer, and by the office while its file is complete, whether that's open or closed. One that someone may not read makes no difference to what they find, or to the counts.
3. No ruling's reason reaches anyone outside the office, or any account with that applicant's mailbox. Nor does who ruled.
4. A visitor can only sign in, join or reset a password. An applicant sees only their own files. A referee sees the requests made to them and their own statements, and nothing of the other referees.

### The matching
5. One referee fills at most one requirement, and only of a kind that they ticked. A struck tick or a statement that's set aside never fills one, whatever its referee does.
6. A file is complete whenever some matching of the remaining ticks fills every requirement. The order in which statements came makes no difference to that, or to what's missing.

### People and addresses
7. Nobody's name or address changes once they've joined, since referees go by those.
8. An address typed on any screen is never saved, mailed or signed in as another mailbox. So straße.example is xn--strae-oqa.example, and never strasse.example.
9. No role change, invitation or application leaves one mailbox newly both an applicant and in the office. A closed scholarship counts, and so do a disabled account and a pending invitation. Being a referee bars nobody.

### Scholarships and files
10. Only the office changes a scholarship. Once someone has applied it can't be deleted, and its requirements are fixed.
11. People apply only for themselves, each account once for each scholarship, and never after its deadline.
12. While a file is closed, no request or statement in it changes. More time for one file opens no other.

### Requests and statements
13. Only a file's applicant names, reminds and withdraws its referees. Nobody is their own referee, and no mailbox is named twice in one file.
14. Only the referee who was named can write or change their statement and their ticks, or decline. That's whoever signs in with the named address, in either form of its domain.
15. A statement that has arrived is never removed, and is never moved to another file.

### Rulings
16. Only the office rules. Nobody rules on a statement from their own mailbox, or on a file of their own mailbox.
17. Every ruling adds an entry to its file's history, with what, who, when and why. No entry is ever changed or removed.

### Finding a phrase
18. Every result is a statement that contains the phrase as it now stands, under its own applicant and referee, and its excerpt is its own words.
19. Finding changes nothing, marks nothing as read, and sends no mail.

### Mail to referees
20. Whenever a request is made, or its address changes, that exact address is mailed.
21. No applicant's mailbox causes more than 60 mails to referees in any 24 hours, over all its accounts and files.
22. A referee's mail is the same whatever the applicant's note says, if there is one, and whatever name she gave them.
23. In an open file, no request says "Waiting" to the applicant or the office once its latest mail has been given up.

## Other rules
### People and addresses
- An address that's typed is saved and shown with its domain in ASCII, and without the white space at its ends. What isn't an address is refused beside its field.
- Either form of a domain signs in, resets a password and opens a request, whichever the account was saved with. If each form has an account, the one that was typed wins, and requests are the ASCII one's. Joining and inviting never give an address an account in its other form, though ADMIN_EMAIL can.
- A referee's address has to be ASCII before the @, though an account's needn't be. So åsa@ can't be named, but someone at müller.example can.
- The office is shown each applicant's and referee's address, since the app can't link unrelated ones.
- Whoever invites a person chooses their name, and it heads their statements. Until they accept, the office can withdraw the invitation, or correct the name by inviting them again. The first admin is always "Admin".
- A mailbox can apply once its accounts in the office are made members, and its invitations to the office are withdrawn. An invitation whose link has expired counts until then.
- The People screen marks every account whose mailbox has applied, whichever of them did.
- An applicant who is already in the office can be demoted, even from admin to staff, and disabled or enabled. They can't be promoted or invited to it again, though an invitation that they already hold still works.

### Scholarships and files
- A scholarship requires 1 to 6 kinds of reference, with different names, and 1 to 3 of each. Its deadline can be moved, but not set to a day that's over.
- One mailbox may apply twice, from a second account under a +tag, since siblings may share a parent's mailbox.
- An applicant can't take back an application.
- In an incomplete file, the office sees who was asked and what's missing. If it's closed, it's headed "Closed, and missing", whenever it became incomplete, and the office is told that the applicant needs more time.
- Each person in the office marks files as read for themselves. A new or revised statement, or a ruling on one, clears everyone's marks on that file, and marking it from an earlier view is refused. A ruling on time does neither.

### Requests and statements
- A file can name up to 30 addresses, counting those that were withdrawn.
- An applicant can only withdraw a request that's waiting, and can then ask that person again.
- The kind that an applicant asks for is only a suggestion. The referee's ticks decide.
- A referee's ticks aren't confidential. The applicant sees them, and the referee is told so before sending.
- A note to a referee has up to 1,000 characters, and a statement up to 10,000.
- Until the file closes, a referee can revise their statement and ticks, or write after declining. Taking a tick away can make a complete file incomplete. Declining again, or saving a revision that's the same, succeeds and changes nothing.
- A half-written statement stays on the referee's device until they send it or their sign-in ends. If the session ends by itself, the next reload erases it, in case the applicant uses that computer too.

### Rulings
- The office can rule on any file, open or closed, complete or not. Someone who is a referee in a file may rule on the rest of it.
- A reason isn't blank, and has up to 500 characters. The office sees the history, newest first, even while the file is incomplete, and so sees whatever a reason quotes.
- A ruling that's in force is refused, as is undoing one that isn't. A refusal saves and sends nothing.
- Only a kind that's ticked now can be struck. It stays struck for that referee in that file, and the strike can be undone even while it's unticked.
- Only a statement that has arrived can be set aside. In a complete file it's still readable, last and labelled. Striking and setting aside are independent, so undoing one leaves the other.
- A file's own date has to be later than the scholarship's deadline, and not yet over. It can be changed to any other such date, even an earlier one. It can be taken away even once it's over, but not from a screen that shows another date.
- A file keeps its own date if the scholarship's deadline moves, and every screen and new mail gives the later of the two. The office's table marks the file while its own date is the later one, even once that's over.
- An applicant's file shows what doesn't count. Referees get no mail about a ruling, and their requests show nothing of it but the date. One who is in the office sees the history there, even about their own statement.

### Finding a phrase
- The office finds a phrase in one scholarship at a time, open or closed. It looks in every statement that rules 1 and 2 let that person read, including spares and what's set aside.
- A phrase has 2 to 100 characters, once the white space at its ends is dropped. Any other is refused.
- Case is ignored letter for letter, so É finds é, but SS doesn't find ß, nor i İ. Any run of white space counts as one space, including tabs and no-break spaces. ‘ and ’ count as ', and “ and ” as ", in both the phrase and the statement. Everything else must match as typed, even whether an accent is a character of its own, and may be part of a word.
- Each statement is listed once, with its applicant, its writer's own name, a link to the file, and a label if it's set aside. Its excerpt is the first match, with up to 60 of the statement's characters on each side, and "…" where more was left out.
- Results go by the applicant's name and then the referee's, ignoring case, and a tie in either goes by that person's address. Names are in a reader's order, with Émile among the E's and 2 before 10.
- The counts of statements and files cover every match, and the first 50 are shown.
- The results follow later changes, and are still there after opening a file and coming back. A reload clears them, since a phrase may quote a statement, and so is kept out of the address and off the device.

### Mail to referees
- A request or a reminder begins "Hello,", even one that an earlier release queued. If there's a note, it says that that's on the request's screen. The applicant's own name has a space for each run of white space or control characters, which include marks that turn text around, and none at its ends.
- Within 24 hours of a request's last mail, a reminder is refused, and asking the same address again is accepted without a mail.
- Asking again at another address of the same mailbox is a correction, even if it goes back to an earlier one. A request allows one in any 24 hours. Another is refused, saying how long to wait.
- Requests, corrections and reminders count toward the 60 mails, and withdrawing gives none back. A move that would send the 61st is refused, saying how long to wait. One that sends no mail is neither counted nor refused. A mail counts from the move that causes it, so after a long outage of the relay, more than a day's mail can go out together.
- Once a waiting request's latest mail is given up, the applicant and the office see "Couldn't be emailed", and she gets one mail with the address. It's otherwise a waiting request, for its referee too. A newer mail clears the label as soon as it's queued, and an older mail's failure changes nothing.
- If that mail is given up while the request is withdrawn or the file is closed, the applicant gets no mail. The label shows once she asks again without a new mail, or the file opens again. One that showed before the file closed stays.
- A mail that an earlier release gave up is treated as given up when this one starts, if that's within 30 days. There's no record of older ones.

### Mail to applicants
- An applicant is emailed when a statement arrives, its ticks change or a referee declines, but not when only its text changes. They hear of each referee's first 10 changes of ticks, and the last of those mails says that no more will come.
- They get one mail for each ruling, with no cap, which says what changed.
- Every mail to an applicant about a file says how it stands, and one about a ruling also says when it closes or closed. Both are as of when it's sent, even if it was held up.

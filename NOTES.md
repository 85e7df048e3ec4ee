# Notes

## Open questions
- An applicant's own name is still in a referee's mail, so it can hold up to 100 characters of her choosing, such as a link. It's on one line, at the start of the subject and of our sentence. Should a name that looks like a link be refused?

## Rules that always hold
Who may see and do what:
- **A visitor** can only sign in, join or reset a password.
- **An applicant** is any member who applies. They see their own files, and name, remind and withdraw their own referees.
- **A referee** is whoever signs in with an address that an applicant named, in either form of its domain. They see the requests made to them and their own statements, and nothing of the other referees.
- **The office** is the staff and admins. It sets up scholarships, follows every file, and reads the complete ones. It can't write or change anyone else's statement. It makes *rulings* on any file, open or closed, complete or not: it strikes a tick, sets a statement aside, gives more time, or undoes one of those.

From the brief:
1. An applicant can see that a statement arrived, but can never read it, even from an account in the office that has their mailbox.
2. One referee fills at most one requirement, and only of a kind that they ticked. A struck tick or a statement that's set aside never fills one, whatever its referee does.
3. A file is complete whenever some matching of the remaining ticks fills every requirement.
4. The order in which statements came makes no difference to whether a file is complete, or to what's missing.

So that those mean something:

5. Nobody is their own referee, and nobody is named twice in one file.
6. Only the referee who was named can write or change their statement and their ticks, or decline.
7. A statement that has arrived is never removed, and is never moved to another file.
8. Nobody but its writer reads a statement until the file is complete.
9. People apply only for themselves, and each account once for each scholarship.
10. After a scholarship's deadline nobody applies. A file closes on the later of that date and its own, and while it's closed no request or statement in it changes. More time for one file opens no other.
11. Only the office changes a scholarship. Once someone has applied it can't be deleted, and its requirements are fixed.
12. Nobody's name or address changes once they've joined, since referees go by those.
13. No role change, invitation or application leaves one mailbox newly both an applicant and in the office. A closed scholarship counts, and so do a disabled account and a pending invitation. Being a referee bars nobody.
14. Whenever a request is made, or its address changes, that exact address is mailed.
15. No applicant's mailbox causes more than 60 mails to referees in any 24 hours, over all its accounts and files.

About rulings, which include undoings:

16. Only the office rules. Nobody rules on a statement from their own mailbox, or on a file of their own mailbox.
17. Every ruling adds an entry to its file's history, with what, who, when and why. No entry is ever changed or removed.
18. No reason reaches anyone outside the office, or any account with that applicant's mailbox. Nor does who ruled.

About finding a phrase:

19. Every result is a statement that contains the phrase as it now stands, under its own applicant and referee, and its excerpt is its own words.
20. Finding changes nothing, marks nothing as read, and sends no mail.
21. A statement that someone may not read makes no difference to what they find, or to the counts.

About mail and addresses:

22. A referee's mail is the same whatever the applicant's note says, if there is one, and whatever name she gave them.
23. An address typed on any screen is never saved, mailed or signed in as another mailbox. So straße.example is xn--strae-oqa.example, and never strasse.example.
24. In an open file, no request says "Waiting" once its latest mail has been given up.

## Other rules
- A scholarship requires 1 to 6 kinds of reference, with different names, and 1 to 3 of each. Its deadline can't be set to a day that's over.
- A mailbox can apply once its accounts in the office are made members, and its invitations to the office are withdrawn. An invitation whose link has expired counts until then.
- The People screen marks every account whose mailbox has applied, whichever of them did.
- An applicant who is already in the office can be demoted, even from admin to staff, and disabled or enabled. They can't be promoted or invited to it again, though an invitation that they already hold still works.
- An address that's typed is saved and shown with its domain in ASCII, and without the white space at its ends. What isn't an address is refused beside its field.
- Either form of a domain signs in, resets a password and opens a request, whichever the account was saved with. If each form has an account, the one that was typed wins, and requests are the ASCII one's. Joining and inviting never give an address an account in its other form, though ADMIN_EMAIL can.
- A file can name up to 30 addresses, counting those that were withdrawn.
- Within 24 hours of a request's last mail, a reminder is refused, and asking the same address again is accepted without a mail.
- Asking again at another address of the same mailbox is a correction, even if it goes back to an earlier one. A request allows one in any 24 hours. Another is refused, saying how long to wait.
- Requests, corrections and reminders count toward the 60 mails, and withdrawing gives none back. A move that would send the 61st is refused, saying how long to wait. One that sends no mail is neither counted nor refused. There's no limit across mailboxes.
- A mail counts from the move that causes it. So after a long outage of the relay, more than a day's mail can go out together.
- A request or a reminder begins "Hello,", even one that an earlier release queued. If there's a note, it says that that's on the request's screen. The applicant's own name has a space for each run of white space or control characters, which include marks that turn text around, and none at its ends.
- Once a waiting request's latest mail is given up, the applicant and the office see "Couldn't be emailed", and she gets one mail with the address. It's otherwise a waiting request, with the same limits, and its referee still sees "Waiting for you". A newer mail clears the label as soon as it's queued, and an older mail's failure changes nothing.
- If that mail is given up while the request is withdrawn or the file is closed, the applicant gets no mail. The label shows once she asks again without a new mail, or the file opens again. One that showed before the file closed stays.
- A mail that an earlier release gave up is treated as given up when this one starts, if that's within 30 days. There's no record of older ones.
- The kind that an applicant asks for is only a suggestion. The referee's ticks decide.
- Until the file closes, a referee can revise their statement and ticks, or write after declining. Taking a tick away can make a complete file incomplete.
- A statement has up to 10,000 characters.
- Each person in the office marks files as read for themselves. A new or revised statement, or a ruling on one, clears everyone's marks on that file, and marking it from an earlier view is refused. A ruling on time does neither.
- An applicant is emailed when a statement arrives, its ticks change or a referee declines, but not when only its text changes. They hear of each referee's first 10 changes of ticks, and the last of those mails says that no more will come.
- A mail to an applicant says how their file stands when it's sent, even if it was held up.
- Until someone accepts an invitation, the office can withdraw it, or correct their name by inviting them again.
- A closed, incomplete file is headed "Closed, and missing", whenever it became incomplete.

Rulings:
- A reason isn't blank, and has up to 500 characters. The office sees the history, newest first, even while the file is sealed, and so sees whatever a reason quotes.
- A ruling that's in force is refused, as is undoing one that isn't. A refusal saves and sends nothing.
- Only a kind that's ticked now can be struck. It stays struck for that referee in that file, and the strike can be undone even while it's unticked.
- Only a statement that has arrived can be set aside. Striking and setting aside are independent, so undoing one leaves the other.
- In a complete file, a statement that's set aside is still readable, last and labelled.
- A file's own date has to be later than the scholarship's deadline, and not yet over. It can be changed to any other such date, even an earlier one. It can be taken away even once it's over, but not from a screen that shows another date.
- A file keeps its own date if the scholarship's deadline moves. The office's table marks the file while its own date is the later one, even once that's over.
- Every screen and new mail that gives a file's deadline gives the later date. On a closed, incomplete file, the office is told that the applicant needs more time.
- The applicant gets one mail for each ruling, with no cap. It says what changed, and then how the file stands and when it closes or closed, as of when it's sent. Their file shows what doesn't count.
- Referees get no mail about a ruling, and their requests show nothing of it but the date. One who is in the office sees the history there, even about their own statement.

Finding a phrase:
- The office finds a phrase in one scholarship at a time, open or closed. It looks in every complete file but the person's own, including spares and what's set aside. In an incomplete file it looks only in a statement that they wrote themselves.
- A phrase has 2 to 100 characters, once the white space at its ends is dropped. Any other is refused.
- Case is ignored letter for letter, so É finds é, but SS doesn't find ß, nor i İ. Any run of white space counts as one space, including tabs and no-break spaces. ‘ and ’ count as ', and “ and ” as ", in both the phrase and the statement, though an excerpt keeps the statement's own. Everything else must match as typed, even whether an accent is a character of its own, and may be part of a word.
- Each statement is listed once, with its applicant, its writer's own name, a link to the file, and a label if it's set aside. Its excerpt is the first match, with up to 60 of the statement's characters on each side, and "…" where more was left out.
- Results go by the applicant's name and then the referee's, ignoring case, and a tie in either goes by that person's address. Names are in a reader's order, with Émile among the E's and 2 before 10.
- The counts of statements and files cover every match, and the first 50 are shown.
- The results follow later changes, and are still there after opening a file and coming back. A reload clears them, since a phrase may quote a statement, and so is kept out of the address and off the device.

The owner has decided these:
- Someone in the office who is a referee in a file may rule on the rest of it. The history shows who did.
- Two addresses are one person's, or one *mailbox*, if they differ only in case, a +tag or the form of their domain, as in müller.example and xn--mller-kva.example. The app can't link unrelated addresses, so the office is shown each address.
- Dots in a Gmail address make different people, though Gmail delivers ann.lee@ and annlee@ to one.
- One person may apply twice, from a second account under a +tag, since siblings may share a parent's mailbox.
- A referee's address has to be ASCII before the @, though an account's needn't be. So åsa@ can't be named, but someone at müller.example can, and can join by typing that.
- A referee's ticks aren't confidential. The applicant sees them, and the referee is told so before sending.
- Finding doesn't look in incomplete files, since an excerpt or a count would break rule 8.
- Bringing a scholarship's deadline forward tells nobody.
- The office can't read an incomplete file, even after the deadline. It sees who was asked and what's missing, and can extend the deadline or give that file more time.
- Whoever invites a person chooses their name, for good, and it heads their statements. The first admin is always "Admin".
- A half-written statement stays on the referee's device until they send it or their sign-in ends. If the session ends by itself, the next reload erases it, in case the applicant uses that computer too.
- A scholarship closes once its deadline's date has ended everywhere on Earth, which is noon UTC on the next day.
- An applicant can't take back an application. They can only withdraw the requests that haven't been answered.

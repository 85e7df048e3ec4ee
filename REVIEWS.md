# Reviews

## 2027-01-08, at 5e31fbc

**No bug found.**

### For the owner to decide
I saw each of these. NOTES.md or README.md already allows all but the first.

1. **A request's mail can be dropped, and only the server's log says so.** With the relay down for 73 hours, Ann's request to Tom was never mailed, even once the relay was back. One to a mistyped address ("550 5.1.1 no such user") was given up at once. The applicant just sees "Waiting", and could wait until the deadline. Rule 14 says that the address is mailed. Should the app keep trying, and show a mail that failed?
2. **One Gmail inbox can fill a whole file.** annlee@gmail.com named ann.lee@, a.nnlee@ and an.nlee@, wrote all three statements, and had a complete file with no warning. You decided that dots make different people. Should the office's screen at least point such addresses out?
3. **Finding misses words that look the same, and says that no readable statement has them.** This matters most when looking for a copied paragraph.
   - "Ann's" misses "Ann’s", with the curly apostrophe that word processors type.
   - "CAFÉ" misses "Café" if its accent is a separate character, though "cafe" then finds it. "office" misses "oﬃce", with a ligature. Text pasted from a PDF can have both.
   - "izmir" misses "İzmir", "IŞIK" misses "Işık", and "STRASSE" misses "Straße", though the ticket says that case is ignored.
4. **Finding skips incomplete files,** which is the open question in NOTES.md. Setting one statement aside can hide all of a file's matches, so a paragraph that has just been ruled on can't be found there again.
5. **An applicant's last mail can call an incomplete file complete.** Eve changed her ticks 11 times. Ann's last mail, for the tenth, said "complete" and warned that no more would come, but the eleventh left Employer missing.
6. **ADMIN_EMAIL can lead to an applicant's own statements.** With Bo an applicant, ADMIN_EMAIL=bo+x@example.com started with no warning. That admin couldn't open Bo's file, but read a rival's, and made an unrelated address staff, which read Bo's. Should the server refuse such an address?
7. **Statements are plain text in the data folder,** so whoever can read it can read sealed ones.

### What I tried
On the built server, with a stand-in mail relay and Chromium, and in scenes where days had to pass:
- **Finding:** 3,000 random phrases against a separate search, with mixed case, white space and emoji. The phrase's limits, ties and odd names in the order, and a restart. On the page: typing during a revision, Clear, Back, a reload, an outage, a ruling, and being demoted with results showing. The phrase stayed out of the address, the browser's storage and the log.
- **Matching:** 240 states of random files, with strikes, against trying every matching. What's missing, what would help and what's found all agreed.
- **Who may do what:** a visitor, an applicant and a referee at the office's queries, about 30 unusual spellings of an address, inviting over a higher role, and four of the same ruling at once.
- **Drafts:** a reload, two tabs, a revision from another device, the deadline passing mid-statement, and the applicant signing in on the referee's computer. None was shown to the wrong person, and only the end of a sign-in erased one, as you decided.
- **Mail:** control characters and emoji in names, and addresses that the relay defers or refuses, which held up no other mail.
- **Size:** with 4,001 complete files, of three ordinary statements each, finding took 0.55 s and the office's list 0.09 s.

I didn't try data from an earlier release, or a failing disk.

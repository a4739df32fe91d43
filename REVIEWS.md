# Reviews

## 2027-01-09, of commit 1fb6f60

I found two bugs. Neither gives a wrong stretch, a wrong charge or a leak.

### What I tried

I ran the built server with a mail relay of my own, and its page in Chromium.

- 25 random roads with ties, extreme frontages and shares, against a model of my own: the stretch, the certificate's total, its CSV and "Draft the rest". I also took 300 lots to a certificate, and 300 with the longest texts to their notices.
- Opening, signing, correcting, closing and certifying while someone else changed the petition under the dialog. Twenty races each of a withdrawal with a certification, and of two claims with one code.
- A relay that's down or refuses some addresses, a kill with mail waiting, and a server with no mail settings.
- Odd pastes, typed numbers, email addresses, road names and codes. Calls by a visitor, a stranger, an owner and a clerk that aren't theirs to make.

### Bugs

**1. With no mail settings, posted notices send owners to 127.0.0.1, and count as printed.**

- Input: start the built server with HOSTS=paving.example.gov, STET_BEHIND_PROXY=none and the admin's settings, and none of SMTP, SMTP_LOGIN, MAIL_FROM or SITE_URL. Open a petition with `1 Elm,Ann,ann@example.com,100` and `2 Elm,Bo,,50,PO Box 7`, at $40 and 60%. Press "Print needed notices". Later, restart with mail and SITE_URL set, have Ann sign, and certify.
- Right answer: the printing is refused, as it's meant to be when the site's address "hasn't been set yet". README.md lets a server run before it has mail, and says that SITE_URL is the address that's printed on notices. The notice is Bo's only way to answer.
- What it did: it printed "Go to http://127.0.0.1:23615", which was the server's port, with no warning. After the restart, 2 Elm still counted as having its notice, and was certified and charged $2,000.

**2. A paste is refused for quotation marks that are used rightly.** Nothing is added, so nothing is lost.

- Input: paste `12 Quarry Rd, Ann Lee, ann@example.com, 120, "PO Box 7, Ash"`. That's the form's own example, with its space after each comma, and a postal address. `12 Quarry Rd, "Lee, Ann", ann@example.com, 120` and `12 Quarry Rd, Ann Lee, ann@example.com, "1,200"` go the same way.
- Right answer: the lot is added. NOTES.md says that a value with a comma needs quotation marks, and without them the app says "Put quotation marks around any that has a comma."
- What it did: "Line 1 can't be read. Check its quotation marks." It only works with no space before the opening mark, which nothing tells the clerk.
- A line with tabs between `1 Ash`, `Robert "Bud" Smith`, an empty cell and `100` gets the same refusal. The form that adds one lot accepts that name.

### For the owner to decide

I saw each of these. They may be deliberate, but each could hurt an owner.

1. **A lot with an email address can be charged without its owner ever being told.** The relay refused 2 Ash's address as "no such user", and the lot was certified at $2,000. The clerk was shown nothing, and got no result letter for it, though it had a postal address. With the relay down, another owner's first mail was "Certified". Should undelivered mail be shown to the clerk, or call for a notice?
2. **Owners are given no time to answer.** I added two lots to an open petition, printed the notice that one needed, and certified within a second. Both were charged. Should a certificate wait some days after the last mail or notice?
3. **A lot can be charged twice by a small change of spelling.** README.md gives "Elm Rd" and "Elm Road". A single space does it too: "12A Elm" and "12 A Elm" were both charged, and so was one lot on "Oakwood Road" and "Oak Wood Road". NOTES.md says that spacing doesn't matter, which is only true of how many spaces there are between words. Should the clerk be warned of a near match?
4. **A stretch can skip a lot that's left off the list.** Close a petition for 1, 2 and 3 Oak, draft the rest, and certify 2 Oak alone. Draft the rest of the first again. Opening that is refused until 2 Oak is removed. Then 1 Oak's signature got 3 Oak charged $2,000, and "Changes since opening" was empty. Removing a 900 ft holdout from an open petition also joins its neighbors, though that's listed.
5. **A clerk can sign for someone else's lot.** It worked with their own address put on the lot in a draft. It also worked with a code that they'd printed, once an admin had made them an owner. Neither is in "Changes since opening", and the real owner gets no mail and no result letter.
6. **`3 Oak,Gus,,1,200 ft.`, with a period, adds a lot of 1 ft,** as README.md says. Its charge is then $40 in place of $48,000.

## 2027-01-09, of commit 9ba6afa

I found one bug, which needs a slow or dropped connection. The code hasn't changed since the review above, so I looked elsewhere, and didn't retry its findings.

### What I tried

I ran the built server with a mail relay of my own, and its page in Chromium. To see what would be printed, I replaced `window.print` with a function that records the page and then blocks it, as the print dialog does.

- Notices and certificates as PDFs, with a dark theme, on A4, and with 300 long names. CSVs of parcel numbers. A phone's width, a German locale and two time zones.
- A slow, stalled or dropped connection while printing notices or typing lots. Double clicks, the browser's Back under a dialog, a drag while another clerk moves a lot, and a restart or a lost session with codes on the screen.
- Joining from a petition's link, look-alike addresses, invitations, a password reset, two admins disabling each other, and an ADMIN_EMAIL that's an owner's.
- Control characters in mail, and good addresses queued among refused or hanging ones. A journal that's cut short, which the server refuses to start on.
- One owner of 300 lots, and 600 petitions of 40 lots. With those, a clerk's home page took 9 s to draw, and with 200 it took 2 s.

### Bug

**1. A second "Print" throws away the notices from the first, which still count as printed.**

- Input: open a petition at $40 and 60% with `1 Elm,Ann,ann@example.com,100`, `2 Elm,Bo,,20,PO Box 7` and `3 Elm,Cy,,20,PO Box 8`, and have Ann sign. Under Edit lots, stall the server with SIGSTOP, or take the browser offline. Press "Print" for 2 Elm, and a second later for 3 Elm. A second after that, let the server or the connection go on.
- Right answer: both notices stay on the screen until the clerk leaves it, or the second press isn't taken. That screen says "Check that they're all on paper before you leave this screen", and a code can't be shown again. README.md's limit is that the app can't tell what reaches paper, but here the page itself drops the notice.
- What it did: the screen ended with "1 notice to post", Cy's, in all 12 tries, and the print dialog opened once. In 4 of them that dialog had only Cy's notice, so Bo's could never be printed. In the other 8 it had only Bo's, which was gone when the dialog closed. Edit lots then said "Every lot with no email address has a notice", and all 140 ft were certified, with $800 charged to Bo.
- "Print needed notices" and then "Print" for 2 Elm goes the same way: only Bo's is left on the screen, and sometimes Cy's never reaches the dialog. When the first batch does reach it, Bo's code there is already cancelled, and the clerk wasn't asked, as they usually are before a reprint.

### For the owner to decide

I saw each of these. They may be deliberate, but each could hurt someone.

1. **A clerk who leaves the page while notices are on their way never gets them.** With the server stalled, I pressed "Print needed notices" and then "Account". No notice was left to print and no warning was shown, but all counted as printed, and the lots were certified. NOTES.md allows that. Should a notice count only once the clerk confirms that it's on paper?
2. **A notice that can't be posted still counts as printed.** The form takes an "Address or parcel number". With `0012-0034,Bo,,20` and no postal address, the notice was addressed to "Bo, 0012-0034, Oak Road". A street address gets no town or postal code either. Should a notice need a postal address?
3. **A clerk can put a colleague's name on an edit or a certificate.** Kim changed her name to Lee, another clerk's, removed a lot, certified, and changed it back. Owners are shown "by Lee" and "Certified by Lee" for good. Only the clerks' history says Kim. Should clerks be able to rename themselves?
4. **The CSV changes parcel numbers.** `0012-0034`, `45-123-004` and `123456789012` each get a ' before them. That keeps a spreadsheet from altering them, but they won't match the county's roll if the file goes straight into billing. NOTES.md says this only of what would run as a formula.
5. **A disabled admin's invitations still work.** Ed invited a second address as an admin, and was then disabled. Its link still set a password, and that account became an admin. It's listed under People, but disabling Ed doesn't point it out.
6. **A certificate's date depends on who opens it.** The same one said January 8 in Chicago and January 9 in London. Should it go by the county's time zone?

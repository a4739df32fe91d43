# Reviews

## 2027-01-09, of commit 1fb6f60

I found two bugs. Neither gives a wrong stretch, a wrong charge or a leak.

### What I tried

I ran the built server with a mail relay of my own, and its page in Chromium.

- 25 random roads with ties, extreme frontages and shares, against a model of my own: the stretch, the certificate's total, its CSV and "Draft the rest". I also took 300 lots to a certificate, and 300 with the longest texts to their notices.
- Opening, signing, correcting, closing and certifying while someone else changed the petition under the dialog. Twenty races each of a withdrawal with a certification, and of two claims with one code.
- A relay that's down or refuses some addresses, a kill with mail waiting, and a server with no mail settings.
- Odd pastes, typed numbers, email addresses, road names and codes. Calls by a visitor, a stranger, an owner and a clerk that aren't theirs to make.

### Bugs

**1. With no mail settings, posted notices send owners to 127.0.0.1, and count as printed.**

- Input: start the built server with HOSTS=paving.example.gov, STET_BEHIND_PROXY=none and the admin's settings, and none of SMTP, SMTP_LOGIN, MAIL_FROM or SITE_URL. Open a petition with `1 Elm,Ann,ann@example.com,100` and `2 Elm,Bo,,50,PO Box 7`, at $40 and 60%. Press "Print needed notices". Later, restart with mail and SITE_URL set, have Ann sign, and certify.
- Right answer: the printing is refused, as it's meant to be when the site's address "hasn't been set yet". README.md lets a server run before it has mail, and says that SITE_URL is the address that's printed on notices. The notice is Bo's only way to answer.
- What it did: it printed "Go to http://127.0.0.1:23615", which was the server's port, with no warning. After the restart, 2 Elm still counted as having its notice, and was certified and charged $2,000.

**2. A paste is refused for quotation marks that are used rightly.** Nothing is added, so nothing is lost.

- Input: paste `12 Quarry Rd, Ann Lee, ann@example.com, 120, "PO Box 7, Ash"`. That's the form's own example, with its space after each comma, and a postal address. `12 Quarry Rd, "Lee, Ann", ann@example.com, 120` and `12 Quarry Rd, Ann Lee, ann@example.com, "1,200"` go the same way.
- Right answer: the lot is added. NOTES.md says that a value with a comma needs quotation marks, and without them the app says "Put quotation marks around any that has a comma."
- What it did: "Line 1 can't be read. Check its quotation marks." It only works with no space before the opening mark, which nothing tells the clerk.
- A line with tabs between `1 Ash`, `Robert "Bud" Smith`, an empty cell and `100` gets the same refusal. The form that adds one lot accepts that name.

### For the owner to decide

I saw each of these. They may be deliberate, but each could hurt an owner.

1. **A lot with an email address can be charged without its owner ever being told.** The relay refused 2 Ash's address as "no such user", and the lot was certified at $2,000. The clerk was shown nothing, and got no result letter for it, though it had a postal address. With the relay down, another owner's first mail was "Certified". Should undelivered mail be shown to the clerk, or call for a notice?
2. **Owners are given no time to answer.** I added two lots to an open petition, printed the notice that one needed, and certified within a second. Both were charged. Should a certificate wait some days after the last mail or notice?
3. **A lot can be charged twice by a small change of spelling.** README.md gives "Elm Rd" and "Elm Road". A single space does it too: "12A Elm" and "12 A Elm" were both charged, and so was one lot on "Oakwood Road" and "Oak Wood Road". NOTES.md says that spacing doesn't matter, which is only true of how many spaces there are between words. Should the clerk be warned of a near match?
4. **A stretch can skip a lot that's left off the list.** Close a petition for 1, 2 and 3 Oak, draft the rest, and certify 2 Oak alone. Draft the rest of the first again. Opening that is refused until 2 Oak is removed. Then 1 Oak's signature got 3 Oak charged $2,000, and "Changes since opening" was empty. Removing a 900 ft holdout from an open petition also joins its neighbors, though that's listed.
5. **A clerk can sign for someone else's lot.** It worked with their own address put on the lot in a draft. It also worked with a code that they'd printed, once an admin had made them an owner. Neither is in "Changes since opening", and the real owner gets no mail and no result letter.
6. **`3 Oak,Gus,,1,200 ft.`, with a period, adds a lot of 1 ft,** as README.md says. Its charge is then $40 in place of $48,000.

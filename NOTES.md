# Notes

## Open questions about the spec

None.

## Rules that must always hold

Who may see and do what:

- A visitor sees only the sign-in form. Anyone can join, with a code that's mailed to them.
- A lot belongs to whoever signs in with the email address that the clerk listed for it, or that it was claimed with. An owner sees a petition only if it has been opened and lists a lot of theirs.
- Neighbors see each lot's address, owner, frontage and charge, and whether it's signed. They can't tell a decline from silence. No owner is shown a neighbor's email address, any postal address or notice's code, whose mail was sent, or which lots have notices or were claimed.
- Only a clerk can start, change, open, certify or close a petition, draft the rest of it, or print its letters. The one change that an owner can make is to claim a lot. Clerks see every petition, answer, email address and postal address. An admin is a clerk who can also give roles.
- Once a petition is open, it takes another clerk to put a clerk's email address on a lot, or to give a lot of theirs a different street address.

Answers:

- Owners sign, decline and withdraw only for their own lots, and only while the petition is open.
- Their answer is then accepted, unless their lot, its charge or its answer has changed since their screen was drawn. But after 50 answers for a lot they can only withdraw, until the lot is corrected or the cost changes.
- An answer counts only for the lot and the charge that its owner saw. If the lot is corrected or the cost changes, it lapses, even if the charge goes down, and changing them back doesn't revive it.
- Correcting only a postal address doesn't count in those two rules. It lapses nothing and sends no mail.
- A disabled account's signature never counts toward a new certificate. Disabling lapses its signatures on open petitions for good, records that in the history, and mails the owner once for each petition.
- Silence, a decline, a withdrawal and a lapsed signature all count as no.

Telling owners, by mail (email) or by a notice (paper):

- No new certificate charges a lot that's marked "Mail not sent" or needs a notice. The refusal names the lots.
- A lot with an email address is marked "Mail not sent", for clerks, from when its petition is opened or an edit calls for its answer, until the relay takes a mail that asks for one and gives the lot as it stands. The mark also goes once its owner has answered for it as it stands, even if disabling has since lapsed that answer.
- When an open petition's lot is removed, or its email address is changed or cleared, the old address is mailed. That names the road, the lot and the clerk, and never the new address.
- Notices are printed and confirmed only while a petition is open, and only for lots with no email address.
- Such a lot needs a notice until a clerk confirms, on the screen that shows it, that its latest one is on paper. A reprint, any correction or a new cost outdates a notice, even if that's undone, and confirming then names its lot instead of counting it. Notices from before clerks had to confirm count as confirmed.
- Until SITE_URL is set, printing notices is refused, names that setting and saves nothing. The exception is a trial that no other machine can reach, and that prints its mail, under `stet run` or with SMTP=log.

Claiming a lot:

- A notice's code gives one lot to one account, once, and never takes a lot that has an email address. It works only while its petition is open, and needn't have been confirmed.
- Printing a lot's notice again cancels its code for good, and so does correcting or removing the lot. A new cost doesn't.
- A wrong, used or cancelled code gets one and the same refusal, which names no lot or road.
- Clerks and admins can't claim a lot, and trying doesn't use a code up.
- A claim gives the lot the account's email address, and doesn't sign. It sends no mail, and stays out of "Changes since opening".

The stretch and its charges:

- A stretch skips no lots, and qualifies when its signed frontage is at least the required share of its whole frontage. Nothing is rounded in that test.
- The stretch that's drawn is the longest that qualifies, in feet. A clerk certifies only the stretch that they saw, and only if it's the longest at that moment.
- A lot is charged its frontage times the cost per foot, to the nearest cent, and only if it's in the certified stretch.
- No lot is listed twice in a petition. No certification charges a lot twice for the same road, even if older data lists it twice, and the refusal names the lot.
- No new certificate has lots that an earlier certified petition for the road listed on opposite sides of its stretch. The refusal names one lot from each side.
- A petition isn't opened, and an open one's lot isn't added, pasted or corrected, if that would bring such lots together, or list a lot that's in another open petition or a certified stretch. The refusal names the lots. Drafts and closed petitions block nothing, and a lot outside a certified stretch can be listed again.

Changing a petition:

- After any change to the lots or the terms, including a claim, a clerk looks again before they open, delete, certify or close the petition. They also look again before closing it if an answer has changed the stretch.
- After opening, the share and the road's name never change. An edit that would change either is refused whole, and the clerk is warned of that before opening.
- Every edit that a clerk makes to an open petition's lots or terms is listed under "Changes since opening", with its date and clerk, for all who can see the petition and on the printed certificate. The list never shows an email address, a postal address or anyone's answer.
- Everything that's done to a petition once it's open is recorded in a history that only clerks see and nobody can change. That includes each printing or confirming of notices, without their codes, and each claim, with the account's name and email address.
- Once a petition is certified or closed, nothing about it changes.
- "Draft the rest" copies each lot that the petition didn't charge exactly once, and none that it charged. Lots on opposite sides of the certified stretch never go into the same draft, and no answer, notice or code carries over.

## Other rules

The stretch:

- It runs on past its last supporter if there's frontage to spare. One signed lot qualifies by itself.
- Of two equally long stretches, the one with more signed frontage wins, and then the one nearer the start of the list.
- Frontage, cost and share have two decimals, so two thirds is entered as 66.66 or 66.67. Half a cent is rounded up, and a share that's shown is rounded down.

Lots:

- A petition lists up to 300 lots, in one row. A clerk with lots on both sides of the road lists them in the order that they're passed.
- Two lots are the same if their road's names and their addresses differ only in case, invisible characters, spaces at either end, or the number or kind of spaces in a gap. Whether there's a gap does matter, so `12  a  OAK` is `12 A Oak`, but `12A Oak` is another lot.
- A lot with no email address can't be signed for until it's claimed. A lot with several owners is answered for by whoever has its one email address. If that only changes in case, it's still the same owner's, and they're just asked to answer again. An owner with several lots answers for each separately, and a clerk who owns one answers as anyone does.
- A postal address is one line of up to 200 characters, with a letter of any alphabet. A letter goes to that address, or else to the lot on its road.
- Pasted lots are added together or not at all, one to a line. A line above them is taken for a heading if its third column has "mail", its fourth begins with "frontage", and it has no digit or @. If the first line that isn't blank can't be read, the refusal adds that it should be left out if it's a heading.
- A pasted value with a comma needs quotation marks, unless tabs separate the columns. Spaces around a quoted value are ignored, and so are empty cells after the fifth. A quotation mark is an ordinary character in a value that doesn't begin with one, and any kind of space beside one is read as a plain space.

Petitions:

- A draft can be deleted, and can't be opened until it has a lot. An open petition ends when a clerk certifies it, or closes it with a reason.
- While it's open, a clerk can add, correct, move and remove lots, and change the cost or the note. A move or a new note lapses nothing. A decline or a withdrawal that lapses goes back to "no answer".
- "Changes since opening" is oldest first, and gives each clerk's name as it was then. It has the address, owner and frontage of a lot that's added or removed, the old and new places of one that has really moved, and the old and new values of an address, owner, frontage or cost. Of an email address, a postal address or the note, it only says that it changed.
- The certificate never shows who declined, even to a clerk. Its CSV is meant for a spreadsheet, and begins with a byte-order mark. A name or an address gets a ' before it if a spreadsheet would run it as a formula, or would change it, as it would `0012-0034` or `123456789012`. `12` and `12A Oak` get none.
- "Draft the rest" is offered on a certified or closed petition that has a lot it didn't charge. Any other request is refused with the reason. Each press makes one draft, or two, with the old terms and the lots' details and order, even for lots that another petition has opened or charged since. The clerk is taken to the draft, or shown a link to each.

Mail and letters:

- Owners are mailed when a petition is opened, certified or closed, when one of their lots is added or needs a new answer, and when the note changes. Each gets one mail for all of their lots, even if the cost and the note change together. A move sends none.
- A mail that fails or is refused is tried again every hour for about a month. After that, "Mail not sent" stays until the lot is mailed about again or its owner answers.
- A clerk prints the notices that are needed, all of them, or one lot's, and each starts a page. A page takes no other "Print" while notices are on their way to it.
- A clerk confirms all the notices on a screen at once, and is told which of the outdated ones need another. One whose lot has been claimed or removed is outdated, and needs none. A confirming that counts nothing new isn't recorded.
- A code has 16 letters and digits, with no look-alikes, and can't be shown again. Case, spaces and hyphens don't matter.
- Once a petition is certified or closed, a clerk can print the result for each lot with no email address. Those letters have no code, and printing them changes nothing.

Accounts:

- Only an admin invites, and only clerks and admins, so someone who hasn't accepted can't be made an owner either.
- Only an admin can disable an account, which may be any but their own. Once it's enabled, its owner can sign again, within the same 50 answers.
- An account can't claim a lot if a clerk couldn't list its email address, as when that has letters beyond ASCII. It's told so, and the code isn't used up.

Data from earlier releases:

- A lot that's in two petitions can be corrected, since that lists nothing new. The first certified stretch that has it charges it.
- If a petition lists a lot twice, "Draft the rest" copies only its first listing, and neither if one was charged. If that leaves nothing, the button is offered, and is refused with the reason.
- A petition that's open with lots on both sides of a certified stretch takes no more lots from either side. It can otherwise be edited, and can certify a stretch that's all on one side. A lot that was listed on both sides is on both, so it can only be petitioned for with lots of no known side.
- A petition that was opened before "Changes since opening" was kept says that it may have had changes that aren't shown.
- Mail from before "Mail not sent" was kept counts as sent, unless it was still in the queue at the upgrade. An open petition's queued mail then gets a fresh month of tries, even if it had been given up, and any that asks for an answer marks all of its owner's lots there.
- When the server starts, it lapses any signature on an open petition whose account is already disabled. That entry in the history has nobody's name.
- An invitation to an owner holds their address until a clerk deletes it.

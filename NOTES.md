# Notes

## Open questions about the spec

None.

## Rules that must always hold

Who may see and do what:

- A visitor sees only the sign-in form. Anyone can join, with a code that's mailed to them.
- A lot belongs to whoever signs in with the email address that the clerk listed for it, or that it was claimed with.
- An owner sees a petition only if it has been opened and they own a lot on that road.
- Neighbors see each lot's address, owner, frontage and charge, and whether it's signed. They never see an owner's email address, and can't tell a decline from silence. They aren't shown whose mail was sent, or which lots have notices or were claimed.
- The app never shows an owner a postal address or a notice's code.
- Only a clerk can start, change, open, certify or close a petition, draft the rest of it, or print its letters. The one change that an owner can make is to claim a lot. Clerks see every petition, answer, email address and postal address. An admin is a clerk who can also give roles.

Signing:

- Owners sign, decline and withdraw only for their own lots.
- Once a petition is open, a clerk can't put their own email address on a lot, by adding, pasting or correcting. Another clerk may do it for them.
- When an open petition's lot is removed, or its email address is changed or cleared, the old address is mailed. That names the road, the lot and the clerk, and never the new address.
- Owners answer only while the petition is open.
- While it's open, an owner's answer or withdrawal is accepted, unless their lot, its charge or its answer has changed since their screen was drawn, or the next rule stops it.
- After 50 answers for a lot, its owner can only withdraw, until the clerk corrects more than the lot's postal address, or changes the cost.
- A signature counts only for the lot and the charge that its owner saw. If the lot is corrected or the cost per foot changes, it lapses, even if the charge goes down, and changing them back doesn't revive it. A correction of the postal address alone lapses nothing and sends no mail.
- A disabled account's signature never counts toward a new certificate. Disabling lapses its signatures on open petitions for good, records that in the history, and mails the owner.
- Silence, a decline, a withdrawal and a lapsed signature all count as no.

Mail:

- A lot is marked "Mail not sent", for clerks, while the latest mail that asks for its answer is refused or waiting, and its owner hasn't answered for it as it stands.
- No new certificate charges a lot with that mark. The refusal names the lots.

Notices by post:

- Notices are printed only while a petition is open, and only for lots with no email address. Such a lot needs one until it's printed and confirmed, and another after each correction to it or change of cost, even one that's undone.
- A notice counts only once a clerk confirms, on the screen that shows it, that it's on paper. Until then its code works, but its lot needs a notice, even if an earlier one counted. Notices that were printed before clerks had to confirm still count.
- Confirming doesn't count a notice that a reprint, a correction or a new cost has outdated, and names its lot.
- No new certificate charges a lot with no email address, unless its latest notice counts, and is for that lot as it stands, at that charge. The refusal names the lots.
- Until SITE_URL is set, printing notices is refused, names that setting and saves nothing. The exception is a trial that no other machine can reach, and that prints its mail, under `stet run` or with SMTP=log.
- A code gives one lot to one account, once, and never takes a lot that has an email address. It works only while its petition is open.
- Printing a lot's notice again cancels its code for good, and so does correcting or removing the lot. A new cost doesn't.
- A wrong, used or cancelled code gets one and the same refusal, which names no lot or road.
- Clerks and admins can't claim a lot, and trying doesn't use a code up.
- A claim gives the lot the account's email address, and doesn't sign. It sends no mail, and stays out of "Changes since opening".

The stretch:

- A stretch skips no lots, and qualifies when its signed frontage is at least the required share of its whole frontage. Nothing is rounded in that test.
- The stretch that's drawn is the longest that qualifies, in feet, even when the whole road doesn't.
- A clerk certifies only the stretch that they saw, and only if it's the longest that qualifies at that moment. So certification fails if a withdrawal has left it short.
- Any change to the lots or the terms puts a clerk's screen out of date, so they look again before they open, delete, certify or close the petition. They also look again before closing it if an answer has changed the stretch.
- After opening, the share and the road's name never change. An edit that would change either is refused whole, and the clerk is warned of that before opening.
- Once a petition is certified or closed, nothing about it changes.
- A lot is charged its frontage times the cost per foot, to the nearest cent, and only if it's in the certified stretch.
- No lot is listed twice in a petition.
- No certification charges a lot twice for the same road, even if older data lists it twice. The refusal names the lot.
- A petition isn't opened, and an open one's lot isn't added, pasted or corrected, if that would list a lot that's in another open petition or a certified stretch. The refusal names the lot. Drafts and closed petitions block nothing, and a lot outside a certified stretch can be listed again.
- No new certificate has lots that an earlier certified petition for the road listed on opposite sides of its stretch. A petition isn't opened, and an open one's lot isn't added, pasted or corrected, if that would bring such lots together. Each refusal names one lot from each side.
- Every edit that a clerk makes to an open petition's lots or terms is listed under "Changes since opening", with its date and clerk, for all who can see the petition and on the printed certificate. The list never shows an email address, a postal address or anyone's answer.
- Everything that's done to a petition once it's open is recorded in a history that only clerks see and nobody can change. That includes each printing or confirming of notices, without their codes, and each claim, with the account's name and email address.

Drafting the rest:

- Each lot that the old petition didn't charge is copied exactly once, and none that it charged.
- Lots on opposite sides of the certified stretch never go into the same draft.
- No answer, notice or code carries over, so every owner is asked afresh.

## Other rules

- The stretch runs on past its last supporter if there's frontage to spare, so the lots beside them are charged although they didn't sign. One signed lot qualifies by itself.
- Of two equally long stretches, the one with more signed frontage wins, and then the one nearer the start of the list.
- A road has one row of lots. A clerk with lots on both sides lists them in the order that they're passed.
- A lot with several owners is answered for by whoever has the one email address that's listed for it.
- Frontage, cost and share have two decimals, so two thirds is entered as 66.66 or 66.67. Half a cent is rounded up, and a share that's shown is rounded down.
- A petition lists up to 300 lots. Two lots are the same if their road's names and their addresses differ only in case, spacing or invisible characters.
- A lot that older data has in two petitions can still be corrected, since that lists nothing new. The first certified stretch that has it charges it.
- An older petition that's open with lots on both sides of a certified stretch takes no more lots from either side. It can otherwise be edited, and can certify a stretch that's all on one side. A lot that older data lists on both sides is on both, so it can only be petitioned for with lots of no known side.
- A petition can't be opened until it has a lot. A lot with no email address can't be signed for until it's claimed, and is still charged if it's in the stretch.
- A postal address is one line of up to 200 characters, with a letter of any alphabet. Changing it alone cancels the lot's code and calls for a new notice. It leaves the owner's answer as it was, even a decline or a withdrawal, and their count of 50 too.
- A clerk prints the notices that are needed, all of them, or one lot's. Each starts a page, and goes to the postal address, or else to the lot on its road. Its code can't be shown again. A page takes no other "Print" while notices are on their way to it.
- A clerk confirms all the notices on a screen at once, while the petition is open. One whose lot has been claimed or removed is outdated too, and the clerk is told which lots need another. A confirming that counts nothing new isn't recorded.
- A code has 16 letters and digits, with no look-alikes. Case, spaces and hyphens don't matter.
- A claim changes a lot, so a clerk who was about to certify or close looks again. Printing and confirming don't have that effect. A clerk undoes a claim by clearing the lot's email address, and the lot then needs a notice.
- An account can't claim if a clerk couldn't list its email address, as when that has letters beyond ASCII. It's told so, and the code isn't used up.
- Once a petition is certified or closed, a clerk can print the result for each lot with no email address. Those letters have no code, and printing them changes nothing.
- "Draft the rest" is offered on a certified or closed petition that has a lot it didn't charge. Any other request is refused with the reason, and makes nothing. Each press makes an ordinary draft, or two, with the old road's name, note, cost and share. The lots keep their order, address, owner, frontage, email address and postal address. Nothing is added to the old petition's history.
- The clerk is then taken to the draft, or shown a link to each if there are two. A lot that another petition has opened or charged since is copied too, and opening the draft is then refused as usual.
- If older data lists a lot twice, only its first listing is copied, and neither is if one was charged. If that leaves nothing, the button is still offered, and is refused with the reason.
- A draft can be deleted. An open petition has no deadline, and ends when a clerk certifies it or closes it with a reason.
- A clerk can still add, correct, move and remove lots, and change the cost or the note, while a petition is open. Moving a lot lapses no signature and sends no mail.
- A new note lapses nothing, and each owner is mailed once to say so. If the cost changes with it, one mail says both.
- An email address that only changes in case is still the same owner's, so they're just asked to answer again.
- A decline or a withdrawal also goes back to "no answer" when its lot or the cost changes.
- An owner with several lots answers for each separately. A clerk who owns a lot answers for it as anyone does. They can correct it too, but once the petition is open it takes another clerk to give it a different street address, since that makes it another lot.
- Owners are mailed when a petition is opened, certified or closed, and when one of their lots is added or needs a new answer. A mail that fails or is refused is tried again every hour for about a month.
- "Mail not sent" goes once the relay takes any mail that asks for an answer and gives the lot as it stands. Mail about another of the owner's lots, or only about a new note, doesn't mark it. A signature that lapsed by disabling still counts as having answered. Once the tries have run out, the mark stays until the clerk corrects the lot or the owner answers.
- Mail from before that mark was kept counts as sent, unless it was still in the queue at the upgrade. An open petition's queued mail then gets a fresh month of tries, even if it had been given up, and any that asks for an answer marks all of its owner's lots there.
- Pasted lots are added together or not at all. Each has to be on one line, with the postal address as an optional fifth column. A frontage or a postal address that has a comma needs quotation marks, unless tabs separate the columns. A line is refused if its fifth column is only a number and "ft" or "feet", in any case, with or without a space. A line above them is taken for a heading if its third column has "mail", its fourth begins with "frontage", and it has no digit or @.
- In a paste, spaces around a quoted value are ignored, and so are empty cells after the fifth. A quotation mark is an ordinary character in a value that doesn't begin with one. Any kind of space beside one is read as a plain space. If the first line that isn't blank can't be read, the refusal adds that it should be left out if it's a heading.
- "Changes since opening" is oldest first, and gives each clerk's name as it was then. It has the address, owner and frontage of a lot that's added or removed, the old and new places of one that's moved, and the old and new values of an address, owner, frontage or cost. Of an email address, a postal address or the note, it only says that it changed. A move to the same place isn't listed, and the CSV doesn't have the list.
- A petition that was opened before that list was kept says that it may have had changes that aren't shown.
- The certificate never shows who declined, even to a clerk.
- Its CSV is meant for a spreadsheet. It begins with a byte-order mark, and a name or an address that would run as a formula gets a ' before it.
- Owners aren't invited, and join by a mailed code. Only an admin invites, and only clerks and admins, so someone who hasn't accepted can't be made an owner either. An owner's old invitation still holds their address until a clerk deletes it.
- Only an admin can disable an account. Its owner gets one mail for each open petition that they'd signed. Once it's enabled they can sign again, within the same 50 answers.
- When the server starts, it lapses any signature on an open petition whose account an earlier release disabled. That entry in the history has nobody's name.

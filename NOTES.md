# Notes

## Open questions about the spec

There are none.

## Rules that must always hold

Who may see and do what:

- A visitor sees only the sign-in form. Anyone can join, with a code that's mailed to them.
- A lot belongs to whoever signs in with the email address that the clerk listed for it.
- An owner sees a petition only if it has been opened and they own a lot on that road.
- Neighbors see each lot's address, owner, frontage and charge, and whether it's signed. They never see an owner's email address, and can't tell a decline from silence.
- Only a clerk can start, change, open, certify or close a petition. Clerks see every petition, answer and email address. An admin is a clerk who can also give roles.

Signing:

- Owners sign, decline and withdraw only for their own lots.
- Once a petition is open, a clerk can't put their own email address on a lot, by adding, pasting or correcting. Another clerk may do it for them.
- When an open petition's lot is removed, or its email address is changed or cleared, the old address is mailed. That names the road, the lot and the clerk, and never the new address.
- Owners answer only while the petition is open.
- While it's open, an owner's answer or withdrawal is accepted, unless their lot, its charge or its answer has changed since their screen was drawn, or the next rule stops it.
- After 50 answers for a lot, its owner can only withdraw, until the clerk corrects the lot or changes the cost.
- A signature counts only for the lot and the charge that its owner saw. If the lot is corrected or the cost per foot changes, it lapses, even if the charge goes down, and changing them back doesn't revive it.
- A disabled account's signature never counts toward a new certificate. Disabling lapses its signatures on open petitions for good, records that in the history, and mails the owner.
- Silence, a decline, a withdrawal and a lapsed signature all count as no.

The stretch:

- A stretch skips no lots, and qualifies when its signed frontage is at least the required share of its whole frontage. Nothing is rounded in that test.
- The stretch that's drawn is the longest that qualifies, in feet, even when the whole road doesn't.
- A clerk certifies only the stretch that they saw, and only if it's the longest that qualifies at that moment. So certification fails if a withdrawal has left it short.
- Any change to the lots or the terms puts a clerk's screen out of date, so they look again before they open, delete, certify or close the petition. They also look again before closing it if an answer has changed the stretch.
- After opening, the share and the road's name never change. An edit that would change either is refused whole, and the clerk is warned of that before opening.
- Once a petition is certified or closed, nothing about it changes.
- A lot is charged its frontage times the cost per foot, to the nearest cent, and only if it's in the certified stretch.
- No lot is listed twice in a petition.
- No certification charges a lot twice for the same road, even if older data lists it twice. The refusal names the lot.
- A petition isn't opened, and an open one's lot isn't added, pasted or corrected, if that would list a lot that's in another open petition or a certified stretch. The refusal names the lot. Drafts, closed petitions and lots outside a certified stretch block nothing.
- Every edit of an open petition's lots or terms is listed under "Changes since opening", with its date and clerk, for all who can see the petition and on the printed certificate. The list never shows an email address or anyone's answer.
- Everything that's done to a petition once it's open is recorded in a history that only clerks see and nobody can change.

## Other rules

- The stretch runs on past its last supporter if there's frontage to spare, so the lots beside them are charged although they didn't sign. One signed lot qualifies by itself.
- Of two equally long stretches, the one with more signed frontage wins, and then the one nearer the start of the list.
- A road has one row of lots. A clerk with lots on both sides lists them in the order that they're passed.
- A lot with several owners is answered for by whoever has the one email address that's listed for it.
- Frontage, cost and share have two decimals, so two thirds is entered as 66.66 or 66.67. Half a cent is rounded up, and a share that's shown is rounded down.
- A petition lists up to 300 lots. Two lots are the same if their road's names and their addresses differ only in case, spacing or invisible characters.
- A lot that older data has in two petitions can still be corrected, since that lists nothing new. The first certified stretch that has it charges it.
- A petition can't be opened until one of its lots has an email address. A lot without one can't be signed for, and is still charged if it's in the stretch.
- A draft can be deleted. An open petition has no deadline, and ends when a clerk certifies it or closes it with a reason.
- A clerk can still add, correct, move and remove lots, and change the cost or the note, while a petition is open. Moving a lot lapses no signature and sends no mail.
- A new note lapses nothing, and each owner is mailed once to say so. If the cost changes with it, one mail says both.
- An email address that only changes in case is still the same owner's, so they're just asked to answer again.
- A decline or a withdrawal also goes back to "no answer" when its lot or the cost changes.
- An owner with several lots answers for each separately. A clerk who owns a lot answers for it as anyone does. They can correct it too, but once the petition is open it takes another clerk to give it a different street address, since that makes it another lot.
- Owners are mailed when a petition is opened, certified or closed, and when one of their lots is added or needs a new answer. A notice that fails or is refused is tried again every hour for about a month.
- Pasted lots are added together or not at all. Each has to be on one line. A line above them is taken for a heading if its third column has "mail", its fourth begins with "frontage", and it has no digit or @.
- "Changes since opening" is oldest first, and gives each clerk's name as it was then. It has the address, owner and frontage of a lot that's added or removed, the old and new places of one that's moved, and the old and new values of an address, owner, frontage or cost. Of an email address or the note, it only says that it changed. A move to the same place isn't listed, and the CSV doesn't have the list.
- A petition that was opened before that list was kept says that it may have had changes that aren't shown.
- The certificate never shows who declined, even to a clerk.
- Its CSV is meant for a spreadsheet. It begins with a byte-order mark, and a name or an address that would run as a formula gets a ' before it.
- Owners aren't invited, and join by a mailed code. Only an admin invites, and only clerks and admins, so someone who hasn't accepted can't be made an owner either. An owner's old invitation still holds their address until a clerk deletes it.
- Only an admin can disable an account. Its owner gets one mail for each open petition that they'd signed. Once it's enabled they can sign again, within the same 50 answers.
- When the server starts, it lapses any signature on an open petition whose account an earlier release disabled. That entry in the history has nobody's name.

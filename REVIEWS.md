# Reviews

## 2027-01-08, at fba3894
There are two small bugs. No sum was wrong, nothing saved was lost, and nobody saw or changed what wasn't theirs.

### What I tried
All of it was on the built server, by its calls and in Chromium.
- **Money.** 200 settlements under random terms, with corrections, declines and receipts. Each total, item's worth and sum still to claim matched a separate model to the cent. Also the largest figures, the last day to buy, and prices typed in English and German ways.
- **The warning.** 16 window sizes, 14 claims and the longest address on a phone, a double click, and a reload.
- **Several people.** A stranger and a visitor on another's claim and photos, eight signatures at once, two managers editing the terms, and a change behind an open correction, "Accept all" or signature. Also a demotion with a claim open, and inviting an address twice or one that's in use.
- **Restarts.** After a kill, with photos, and with ADMIN_EMAIL set to a demoted manager, a policyholder, an invitee and a new address.
- **Size.** 1,000 items accepted, signed and printed in the browser, 10,000 claims on the desk, and photos at and over each item's limits. With 256 MB, one account's 50 claims of 1,000 items, and 60,000 saves that changed nothing.

### Bugs
1. **Two claims can have the same reference.**
   - Input: 200 accounts report 50 losses each.
   - Right answer: each claim has its own reference. It's all that names the claim in mail, and in the refusal that tells an adjuster which near claim has paid.
   - What happened: by the 7,950th claim, two policyholders' claims, at 150 and 158 Elm St, were both MG-FEEC21. The desk's search for it listed both. It's a matter of chance, with about even odds by 5,000 claims.
2. **A claim's search misses an item by the name that it's shown under.**
   - Input: on a claim with 12 items, an adjuster corrects "Sofa" to "Loveseat". Search that claim's belongings for "Loveseat".
   - Right answer: that row, since the table calls it "Loveseat", and so does its line in the settlement.
   - What happened: no rows. A search for "Sofa", which the table no longer shows, finds it.

### For the owner to decide
These follow NOTES.md, but could hurt someone. I saw each, under the starting terms.
1. **One loss can bear two deductibles, with no manager asked.** A $450 rug on one claim pays $0. A $1,000 chair on a second claim, two days later, then pays $500 with no mark, since the first hasn't paid. The policyholder bears $950, and one claim would have borne $500. The warning is all that prevents it.
2. **An adjuster can refuse far more than their limit.** One with a $1,000 limit declined a ten-year-old $7,500 sofa, and signed. That settlement would have paid $1,000, but a receipt would have brought $6,000 more. They also declined three $1,500 beds on one claim, in three settlements. Anything that's declined can be listed again.
3. **A slip in the year is accepted, and can become final.** A loss on 0024-04-03 was saved with no warning, though the same person had a paid claim for 2024-04-01. It paid with no mark. Its receipt was then refused with "The last day to buy is 0025-04-03", and a signed claim's day can't be corrected.
4. **A blank claim can hold old terms for a later loss.** Report any loss and list nothing. After the deductible goes from $500 to $2,000, correct it to a fire on a day after it was reported. A $3,000 sofa paid $2,500, where a new claim would pay $1,000. The history says only "corrected the details of the loss", though the signer is told that the terms differ.
5. **The rule about near claims is easy to miss.** After a payment at "1 Elm St", other accounts were paid with no mark for that day at "1 Elm Street", at "１ Elm St" and at "1 Еlm St" with a Cyrillic Е, which looks the same to staff. So was a report eight days later, and one that was warned of and then moved out of range.
6. **Two people in one home aren't warned.** The second one's report is saved in one step. Their payment then waits for a mark, and their claim only says that it's ready to sign. This is the open question in NOTES.md.
7. **Only staff can notice a repeat.** One belonging listed twice, with the same purchase entered for each, was paid twice once it was accepted.
8. **A reload at the warning empties the form.** The day, address and story are quoted in a notice, to be typed again. A phone may reload that tab while the other claim is open in a new one.

## 2027-01-08, at dc82503
A second look at the same code, where the review above didn't go. There are two more small bugs, and its two still stand. No sum broke a rule, nothing saved was lost, and nobody saw or changed what wasn't theirs.

### What I tried
All of it was on the built server, by its calls and in Chromium.
- **Mail,** through a relay of my own that put off one address, refused another, and was down during a kill. Other people's mail wasn't held up, and what was put off arrived later. Also addresses with capitals, an accent, `'` and `+`, and no relay at all.
- **Accounts.** Joining with an invited address, disabling an invitee, a new password with two sessions, and a sign-out or a disabling behind an open item. Also calls from a page on another port.
- **A bad network.** A lost reply to a message, a photo, a receipt, "Accept all" and a signature, each of which was saved once. Also typing during a slow save, and an upload that's interrupted, left behind or overtaken by a signature.
- **The data folder.** Each file cut short, changed by a bit and removed. The server either refused to start or had every settlement, and it refused to send a damaged photo. Also a linked folder, an empty one with DATA_THERE, and two servers on one.
- **Size.** 401 settlements on one claim, and every page of its 1,205 lines of history. Twelve photos at once, 1 GB of them before and after a discard, and the desk with 50,000 sent items, which took 0.02 s.
- **Screens.** Odd figures in the terms and a signing limit, the largest receipt, odd page addresses, two far time zones, a phone, and Back with a half-written message or an open question.
- **Not tried:** a backup and its restore, since `stet deploy` needs a tool that wasn't installed.

### Bugs
1. **A description can reverse the figures that the app writes after it.**
   - Input: list 19 lamps at $100, described as "Lamp" followed by U+202E, an invisible character that turns text right to left. Send them, and have them signed. On another claim, change their price after sending.
   - Right answer: "Lamp × 19", and a line of history that staff can read. The quantity and the earlier worth are the app's own words, which a policyholder shouldn't be able to alter.
   - What happened: the adjuster's table and the signed statement both read "Lamp91 ×". The history read `changed “Lamp.raew retfa 00.009,1$ htrow saw hcihw ,”`. The sums were right.
2. **A receipt's correction can't be saved once the policyholder has changed its day.**
   - Input: an adjuster opens Correct on a $2,000 receipt for 2026-12-20, and types 1900 and a reason. The policyholder changes the day to 2026-12-21. The adjuster presses "Accept as corrected", is asked to check it and try again, and does.
   - Right answer: the second press saves it. They've corrected only the sum, which NOTES.md allows.
   - What happened: that press and each later one got "Only a receipt's number and sum can be corrected." The form has no field for the day. It only worked after closing the item, and typing the sum and the reason again.

### For the owner to decide
These follow README.md and NOTES.md, but could hurt someone. I saw each, beginning from the starting terms.
1. **One manager can pay themselves any sum.** A manager raised the furniture limit, reported a $900,000 sofa, and put the limit back. They invited a second address of their own as an adjuster, gave it a limit, and signed for $899,500. The record has the steps, but nobody else has to agree.
2. **A disabled manager's invitations still work.** Mo invited Pat as a manager, and was then disabled. Pat accepted afterward, and disabled the first manager. So someone who is leaving can keep a way in, unless their invitations are withdrawn by hand.
3. **A manager can cut a claim that's ready to sign, with little trace.** Moving one to terms with a $2,000 deductible took its payment from $2,500 to $1,000. Its rulings stood, no mail said so, and the signer had no warning. The history says only "moved the claim to the current terms", with no figures.
4. **A receipt for a down payment forfeits the wear.** A ten-year-old $3,000 sofa had $2,400 taken off. A receipt for $300 was accepted and paid $0. One for the other $2,700 was then refused with "That item has been replaced in full."
5. **The same purchases pay more as two receipts than as one.** Two ten-year-old $1,000 chairs were replaced for $1,000 and $50. One receipt paid $650, and two paid $800 and $0. With the $400 paid after wear, that's $1,200 for $1,050 spent. README.md says that paying wear back "never brings what's replaced to more than was spent on it". That holds for each receipt, and not for an item's receipts together.
6. **Two losses on one day can't both be reported.** After a burst pipe at "1 Elm St", a storm that day at "9 Lake Rd" was refused, with advice to add it to the first claim. There it would share that claim's limits, under the wrong address.
7. **A policyholder's messages can pass for a manager's.** Someone joined as "Claims manager", and wrote "Jo, I have checked the policy. Please sign." It looked just like the real manager's message below it, since no line shows a role. The claim's heading does give the policyholder's name.
8. **An invitee counts as someone who can sign.** Once an adjuster who hadn't accepted was given a limit, staff were told that they could sign, and the manager's desk stopped saying "Nobody can sign".
9. **A statement that staff print has the signer's limit on it.** Handing that to the policyholder shows them what rule 15 hides.

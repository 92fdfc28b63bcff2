# Reviews

## 2027-01-08, at fba3894
There are two small bugs. No sum was wrong, nothing saved was lost, and nobody saw or changed what wasn't theirs.

### What I tried
All of it was on the built server, by its calls and in Chromium.
- **Money.** 200 settlements under random terms, with corrections, declines and receipts. Each total, item's worth and sum still to claim matched a separate model to the cent. Also the largest figures, the last day to buy, and prices typed in English and German ways.
- **The warning.** 16 window sizes, 14 claims and the longest address on a phone, a double click, and a reload.
- **Several people.** A stranger and a visitor on another's claim and photos, eight signatures at once, two managers editing the terms, and a change behind an open correction, "Accept all" or signature. Also a demotion with a claim open, and inviting an address twice or one that's in use.
- **Restarts.** After a kill, with photos, and with ADMIN_EMAIL set to a demoted manager, a policyholder, an invitee and a new address.
- **Size.** 1,000 items accepted, signed and printed in the browser, 10,000 claims on the desk, and photos at and over each item's limits. With 256 MB, one account's 50 claims of 1,000 items, and 60,000 saves that changed nothing.

### Bugs
1. **Two claims can have the same reference.**
   - Input: 200 accounts report 50 losses each.
   - Right answer: each claim has its own reference. It's all that names the claim in mail, and in the refusal that tells an adjuster which near claim has paid.
   - What happened: by the 7,950th claim, two policyholders' claims, at 150 and 158 Elm St, were both MG-FEEC21. The desk's search for it listed both. It's a matter of chance, with about even odds by 5,000 claims.
2. **A claim's search misses an item by the name that it's shown under.**
   - Input: on a claim with 12 items, an adjuster corrects "Sofa" to "Loveseat". Search that claim's belongings for "Loveseat".
   - Right answer: that row, since the table calls it "Loveseat", and so does its line in the settlement.
   - What happened: no rows. A search for "Sofa", which the table no longer shows, finds it.

### For the owner to decide
These follow NOTES.md, but could hurt someone. I saw each, under the starting terms.
1. **One loss can bear two deductibles, with no manager asked.** A $450 rug on one claim pays $0. A $1,000 chair on a second claim, two days later, then pays $500 with no mark, since the first hasn't paid. The policyholder bears $950, and one claim would have borne $500. The warning is all that prevents it.
2. **An adjuster can refuse far more than their limit.** One with a $1,000 limit declined a ten-year-old $7,500 sofa, and signed. That settlement would have paid $1,000, but a receipt would have brought $6,000 more. They also declined three $1,500 beds on one claim, in three settlements. Anything that's declined can be listed again.
3. **A slip in the year is accepted, and can become final.** A loss on 0024-04-03 was saved with no warning, though the same person had a paid claim for 2024-04-01. It paid with no mark. Its receipt was then refused with "The last day to buy is 0025-04-03", and a signed claim's day can't be corrected.
4. **A blank claim can hold old terms for a later loss.** Report any loss and list nothing. After the deductible goes from $500 to $2,000, correct it to a fire on a day after it was reported. A $3,000 sofa paid $2,500, where a new claim would pay $1,000. The history says only "corrected the details of the loss", though the signer is told that the terms differ.
5. **The rule about near claims is easy to miss.** After a payment at "1 Elm St", other accounts were paid with no mark for that day at "1 Elm Street", at "１ Elm St" and at "1 Еlm St" with a Cyrillic Е, which looks the same to staff. So was a report eight days later, and one that was warned of and then moved out of range.
6. **Two people in one home aren't warned.** The second one's report is saved in one step. Their payment then waits for a mark, and their claim only says that it's ready to sign. This is the open question in NOTES.md.
7. **Only staff can notice a repeat.** One belonging listed twice, with the same purchase entered for each, was paid twice once it was accepted.
8. **A reload at the warning empties the form.** The day, address and story are quoted in a notice, to be typed again. A phone may reload that tab while the other claim is open in a new one.

# Notes

## Rules that must always hold
Money
1. The deductible is taken once for each loss, and nothing is paid until all of it has been taken.
2. No category is paid beyond its limit, however many settlements follow.
3. However a claim is split into settlements, its total is what its items and receipts are worth, within the limits, less one deductible.
4. A settlement pays only for what an adjuster accepted, and no item or receipt is settled twice.
5. A signed settlement is never changed or removed, and nor are the terms that it was signed under.
6. Once a claim has paid anything, no payment is signed on a claim near it unless that pair is marked as separate losses. Two claims are near if their days of loss are at most seven days apart, and they have the same policyholder or the same address, going by its letters and digits alone and ignoring case.

Authority

7. Only an adjuster signs, and only if their limit covers both the claim's running total and what that would be if every item and receipt in this settlement were accepted as listed. Earlier settlements count as they were signed.
8. Only an adjuster rules on an item. Nobody rules on or signs their own claim.
9. Only a manager sets the wear rates and ceilings, the replacement period, the category limits, the deductible and the signing limits, or gives out a role.
10. Only a manager who holds neither claim marks a pair, with a reason. The mark lapses if either claim's day, cause or address changes.
11. Only the policyholder describes their loss and lists their belongings, with photos. They can't change an item that has a ruling, or remove its photos. While any item has a ruling, the loss's day, cause and address can't change.
12. A policyholder has one claim for each day of loss.
13. A claim's history is never rewritten, and each line has its real author and time. It goes only with a discarded claim, and a claim can't be discarded once any item on it has been sent, or anyone but its policyholder has written a message on it. It records each change to a sent item or its photos, and from then on, what the details of the loss were before each correction.
14. Every change to the terms, a signing limit or a role is recorded, invitations included: who, when, whose, and the values before and after. Nobody edits that record.

Who sees what

15. A policyholder sees only their own claims, with their photos and messages, and never sees a signing limit, a mark, or that another account's claim exists.
16. Adjusters and managers see every claim. Only managers see and manage accounts, or read the record.
17. Everyone who is signed in can read the current terms. A visitor sees nothing.

Receipts

18. No more wear is paid back on an item than was taken off it, and its receipts never replace more than its settled quantity.
19. A receipt is for a settled item that wasn't declined, and an item has one unsettled receipt at a time. Its purchase is from the day of loss to that day plus the replacement period, and isn't in the future. With a period of 0, no receipt is taken.
20. Whatever these notes say of an item's drafts, photos, sending, rulings, history and privacy holds for a receipt too.

Reporting

21. A report within seven days of one of the reporter's own claims brings a warning, and saves nothing until they've been shown each such claim and have chosen to go on. No warning depends on another account's claim, even for a reporter who is on the staff.
22. Going on frees no payment. It isn't a mark, and changes no other claim or its history.

Invitations

23. Disabling or demoting a manager leaves no invitation of theirs that can be accepted. An invitation belongs to whoever sent it last, and enabling or promoting them again brings none back.

Days and references

24. No report or correction gives a claim a day of loss outside its range. That's from 1,825 days before the day that the claim was reported up to that day, both included, going by the time zone that's furthest ahead.
25. A claim's reference never changes, and no new claim shares one. It doesn't show how many claims there are.

Text

26. Invisible characters that change the direction of text have no effect on the app's own words and figures, whoever typed them and whenever they were saved.

## Other rules that a user would notice
- The running total is after the deductible: all that has been paid on the claim, plus the settlement that's being signed. A limit that equals it covers it.
- A claim keeps the terms that were in force when it was reported. Until its first settlement, a manager may move someone else's to the current ones.
- Managers don't sign, and may have claims of their own.
- A signed settlement is final. Something that was declined can be listed again, but there's no way to take money back.
- Wear is the yearly rate times the age, counted by the month, up to the category's ceiling, which is from 0 to 100% of the price. It's rounded down to the cent, in the policyholder's favor. A statement names the ceiling only where an item would have lost more without it.
- The replacement period is from 0 to 730 days. It limits the day of purchase, and the receipt may come later.
- A receipt gives how many were replaced, the sum spent on them (over $0), and the day of purchase. An adjuster can correct the number or the sum, but not the day.
- A receipt goes by its item's figures and category as they were settled. It's worth the wear on all that have been replaced, these included, less the wear on those replaced before, less anything by which the sum spent falls short of the settled price of that many. That's never below $0, and spending more adds nothing.
- An accepted receipt uses up its number even if it's worth $0, and a shortfall isn't made up later. A declined one replaces none. A draft, or a declined receipt that isn't signed yet, still counts as the item's one unsettled receipt.
- Each settled item that wasn't declined shows how many have been replaced in signed settlements, and the wear on the rest.
- A claim shows its last day to buy, and what's still to claim: the payment, after the limits and the deductible, if all that was accepted and isn't yet replaced had receipts at full price. Only signed settlements count, and it's still shown after the last day. It names each limit that would cut that payment. With a period of 0, the claim says instead that wear isn't paid back.
- A limit is used up by what an item is worth after wear, and by what a receipt is worth, including any part that went toward the deductible.
- If a settlement is smaller than the deductible, it pays nothing, and the rest of the deductible comes off the next.
- Belongings are drafts until the policyholder sends them. Staff can see a draft, but can't rule on it.
- An adjuster accepts an item, accepts it with corrected figures, or declines it. The last two need a reason, which the policyholder sees. A ruling can be changed or taken back until it's signed.
- A claim's table shows an item under its corrected name, if it has one, and sorts it and names its buttons by that. A search finds it by that name or by the one that was listed.
- A settlement covers everything that has been sent, so each of those items and receipts needs a ruling first. It may hold receipts alone. Drafts stay behind, and don't count toward the running total.
- Staff are shown the total as listed when it's the greater, on the desk and above the signature. The named signers and the desk's warnings go by the greater total. Ruling needs no limit.
- A settlement that pays nothing needs no mark. An adjuster who is held up is told which near claim has paid.
- A pair can be marked before either has paid, and a mark can't be edited or taken back. One that has lapsed stays lapsed, even if the loss is changed back. Any change to how the address is spelled ends it.
- On someone else's claim, staff see those near it, and the author, time and reason of each mark that stands. On their own claim they see neither, though they can open the other claim of the pair, as they can any.
- A manager's desk flags each ready claim whose payment waits for a mark, even one that they can't make, and has a tray for those.
- A new adjuster can't sign until a manager gives them a limit, and they lose it if their role changes or their account is disabled. They can't be given another until it's enabled.
- When a manager is disabled or given another role, each of their invitations that hasn't been accepted is withdrawn, whatever its role. It's recorded as if the manager who made that change had withdrawn it by hand. Its sender is found in the record, so one that's older than the record has to be withdrawn by hand. So do those of managers who left before rule 23, unless one who is still a disabled manager is given another role.
- The record has the newest first, with each name and email address as it was then. It includes a withdrawn invitation, a manager whom ADMIN_EMAIL added, and a limit that went with a role or a disabled account. It leaves out joining, disabling and enabling, and a save that changed nothing.
- Above the signature, and again when they confirm it, staff are told if the claim's terms differ from the current ones. That doesn't stop them.
- A loss or a purchase can't be dated in the future, going by the time zone that's furthest ahead. A loss's story can be corrected until the first settlement, and so can its day, cause and address, if no item has a ruling. Any change to how the address is spelled counts.
- A day of loss that's too early is refused at its field, with the earliest one allowed. A correction to a day that has come, but is after the report, is told to report a new loss. A claim that was saved with a day outside its range works like any other, and only a changed day has to be in range.
- A new claim's reference is "MG-" and 12 random hex digits. If they match another claim's, which is about 1 chance in 280 million when there are a million claims, the report isn't saved and its sender is asked to try again.
- The warning gives each claim's reference, cause, day and address, in the order that they were reported, with a link that opens in a new tab. It says to add belongings from the same loss to that claim, and that a separate claim has its own deductible and may have to wait for a manager. Going back keeps what was typed.
- If another of their claims has become near since the warning appeared, going on shows the warning afresh. Otherwise it saves the report, whose history says that it was reported as a separate loss, with the references that were shown. That leaves out a claim that has been discarded since, and if all have, it says only that the loss was reported.
- A report that's refused for its day, or because the account is full, gets that refusal and no warning. Correcting a loss brings no warning.
- A policyholder's message stays on the desk until staff reply, or say that no reply is needed.
- Only a message from staff stops an unsent claim from being discarded. A manager's moving it to the current terms doesn't.
- A claim holds up to 1,000 unsettled items and receipts at a time.
- An account holds up to 50 claims. Its own messages and changes can add up to 20 MB or 20,000 lines to their history, and what staff add doesn't count.
- The policyholder can add up to eight photos of 10 MB each to an unsettled item, and 1 GB in all.
- If the policyholder removes a photo, or changes the loss's day, cause or address, while an adjuster has the item on their screen, the adjuster is asked to look again before their ruling is saved.
- The policyholder is mailed a link when staff write to them or sign a settlement.
- A new server has a $500 deductible, a replacement period of 365 days, and a starting rate, a limit and a ceiling of 80% for each of ten fixed categories. Terms that were saved before there were ceilings, a claim's included, have ceilings of 100% and a period of 0.
- Text is saved as it was typed, and shown without any invisible characters that change its direction. They stay in a field that edits it, and in a notice that quotes unsaved typing. Hebrew and Arabic read right to left.
- Amounts are in US dollars. The app records what's owed, and moves no money.

# Notes

## Rules that must always hold
Money
1. The deductible is taken once for each loss, and nothing is paid until all of it has been taken. What one settlement is too small to cover comes off the next.
2. No category is paid beyond its limit, however many settlements follow. A limit is used up by what items are worth after wear, and by what receipts are worth, including any part that went toward the deductible.
3. However a claim is split into settlements, its total is what its items and receipts are worth, within the limits, less one deductible.
4. A settlement covers everything that has been sent, even if that's receipts alone, and each needs a ruling first. It pays only for what an adjuster accepted, and nothing is settled twice.
5. A signed settlement is never changed or removed, and nor are the terms that it was signed under. There's no way to take money back.

Authority

6. Only an adjuster signs, and only if their limit is at least the claim's running total, and at least what that would be if everything in this settlement were accepted as listed. The running total is all that earlier settlements paid, plus this one's payment.
7. Only an adjuster rules on an item, which takes no limit. Nobody rules on or signs their own claim.
8. Only a manager sets the wear rates and ceilings, the replacement period, the category limits, the deductible and the signing limits, or gives out a role.
9. Every change to the terms, a signing limit or a role is recorded: who, when, whose, and the values before and after. That includes an invitation and its withdrawal, a manager whom ADMIN_EMAIL added, and a limit that ends with a role or an account. Nobody edits that record.
10. Disabling or demoting a manager withdraws each of their open invitations, whatever its role, in the name of the manager who did it. An invitation belongs to whoever sent it last, and enabling or promoting them again brings none back.

Reports and near claims

11. A policyholder has one claim for each day of loss.
12. No report or correction gives a claim a day of loss outside its range. That's from 1,825 days before the day that the claim was reported up to that day, both included. Here and in rule 20, days go by the time zone that's furthest ahead.
13. A claim's reference never changes, and no new claim shares one. It's "MG-" and 12 random hex digits, so it doesn't show how many claims there are. A report that draws one that's in use isn't saved, and its sender is asked to try again.
14. A report within seven days of one of the reporter's own claims brings a warning, and saves nothing until they've been shown each such claim, including any that has become near since, and have chosen to go on. No warning depends on another account's claim, even for staff. Going on isn't a mark, and changes no other claim or its history.
15. Once a claim has paid anything, no payment is signed on a claim near it unless that pair is marked as separate losses. A settlement that pays nothing needs no mark. Two claims are near if their days of loss are at most seven days apart, and they have the same policyholder or the same address, going by its letters and digits alone and ignoring case.
16. Only a manager who holds neither claim marks a pair, with a reason, before or after either has paid. A mark can't be edited or taken back. It lapses for good if either claim's day or cause changes, or how its address is spelled.

Evidence

17. Only the policyholder describes their loss and lists their belongings, with photos. They can't change an item that has a ruling, or remove its photos. They can correct the loss until its first settlement, but while any item has a ruling, its day, its cause and the spelling of its address can't change.
18. A claim's history is never rewritten, and each line has its real author and time. It records each change to a sent item or its photos, and from then on, what the details of the loss were before each correction. It goes only with a discarded claim. Only two things stop a policyholder from discarding one: that an item on it has ever been sent, or that someone else has written a message on it.

Receipts

19. No more wear is paid back on an item than was taken off it, and its receipts never replace more than its settled quantity.
20. A receipt is for a settled item that wasn't declined. An item has one unsettled receipt at a time, counting a draft or a declined one that isn't signed yet. Its purchase is from the day of loss to that day plus the replacement period, and isn't in the future, though the receipt may come later. With a period of 0, no receipt is taken.
21. Whatever these notes say of an item's drafts, photos, sending, rulings, history and privacy holds for a receipt too.

Who sees what

22. A policyholder sees only their own claims, with their photos and messages, and never sees a signing limit, a mark, or that another account's claim exists.
23. Adjusters and managers see every claim, and may have their own. Only managers see and manage accounts, or read the record.
24. Everyone who is signed in can read the current terms. A visitor sees nothing.
25. Invisible characters that change the direction of text have no effect on the app's own words and figures, whoever typed them and whenever they were saved. Text is saved as it was typed, and shown without them, except in a field that edits it or a notice that quotes unsaved typing. Hebrew and Arabic read right to left.

## Other rules that a user would notice
Terms
- Amounts are in US dollars. The app records what's owed, and moves no money.
- A new server has a $500 deductible, a replacement period of 365 days, and a starting rate, a limit and a ceiling of 80% for each of ten fixed categories. A period can be from 0 to 730 days.
- A claim keeps the terms that were in force when it was reported. Until its first settlement, a manager may move someone else's to the current ones.
- Wear is the yearly rate times the age, counted by the month, up to the category's ceiling, which is from 0 to 100% of the price. It's rounded down to the cent. A statement names the ceiling only where an item would have lost more without it.

Reporting
- A day of loss that's too early is refused at its field, with the earliest one allowed. A correction to a day that has come, but is after the report, is told to report a new loss.
- A report that's refused for its day, or else because the account is full, gets that refusal and no warning.
- The warning gives each claim's reference, cause, day and address, in the order that they were reported, with a link that opens in a new tab. It says to add belongings from the same loss to that claim, and that a separate claim has its own deductible and may have to wait for a manager. Going back keeps what was typed.
- After a warning, the new claim's history says that it was reported as a separate loss, with the references that were shown. That leaves out a claim that has been discarded since, and if all have, it says only that the loss was reported.

Rulings and signatures
- Belongings are drafts until the policyholder sends them. Staff can see a draft, but can't rule on it, and it doesn't count toward the running total.
- An adjuster accepts an item, accepts it with corrected figures, or declines it. The last two need a reason, which the policyholder sees. A ruling can be changed or taken back until it's signed, and what was declined can be listed again.
- If the policyholder removes a photo, or changes the loss's day, cause or address, while an adjuster has the item on their screen, the adjuster is asked to look again before their ruling is saved.
- A claim's table shows an item under its corrected name, if it has one, and sorts it and names its buttons by that. A search finds it by that name or by the one that was listed.
- Staff are shown the total as listed when it's the greater, on the desk and above the signature. The named signers and the desk's warnings go by the greater total.
- Above the signature, and again when they confirm it, staff are told if the claim's terms differ from the current ones. That doesn't stop them.
- On someone else's claim, staff see those near it, and the author, time and reason of each mark that stands. An adjuster who is held up is told which near claim has paid.
- A manager's desk flags each ready claim whose payment waits for a mark, even one that they can't make, and has a tray for those.

Receipts
- A receipt gives how many were replaced, the sum spent on them (over $0), and the day of purchase. An adjuster can correct the number or the sum, but not the day.
- A receipt goes by its item's figures and category as they were settled. It's worth the wear on all that have been replaced, these included, less the wear on those replaced before, less anything by which the sum spent falls short of the settled price of that many. That's never below $0, and spending more adds nothing.
- An accepted receipt uses up its number even if it's worth $0. A declined one replaces none.
- Each settled item that wasn't declined shows how many have been replaced in signed settlements, and the wear on the rest.
- A claim shows its last day to buy, and what's still to claim: the payment, after the limits and the deductible, if all that was accepted and isn't yet replaced had receipts at full price. Only signed settlements count, and it's still shown after the last day. It names each limit that would cut that payment. With a period of 0, the claim says instead that wear isn't paid back.

People and messages
- Policyholders join by themselves, with a mailed code. Any manager can demote or disable another.
- A new adjuster can't sign until a manager gives them a limit, and they lose it if their role changes or their account is disabled. They can't be given another until it's enabled.
- Giving another role to a disabled manager also withdraws any invitations that they still have open.
- The record has the newest first, with each name and email address as it was then. It leaves out joining, disabling and enabling, and a save that changed nothing.
- A policyholder's message stays on the desk until staff reply, or say that no reply is needed.
- The policyholder is mailed a link when staff write to them or sign a settlement.

Limits
- A claim holds up to 1,000 unsettled items and receipts at a time.
- An account holds up to 50 claims. Its own messages and changes can add up to 20 MB or 20,000 lines to their history, and what staff add doesn't count.
- The policyholder can add up to eight photos of 10 MB each to an unsettled item, and 1 GB in all.

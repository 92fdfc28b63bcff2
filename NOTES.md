# Notes

## Open questions for the owner
Please answer these before a release. Each is a harm that today's rules permit.
- **What makes two reports the same loss?** Here, the same account and the same day, which may be any day in the past. So one loss under two dates or two accounts gets two sets of limits, and an adjuster with a $2,500 limit can sign $5,000 for it. Staff are shown that account's other claims, but not another account's at the same address. A manager could have to clear any claim that's near another in date or address.
- **Who counts as a policyholder?** Anyone who joins, under any name. The app has no list of policies, so staff have to check that the home is insured. Each account has quotas, but many accounts could still fill the server, and staff can't remove their claims. Joining could be by invitation alone.

The brief leaves these open too.
- **Is the running total before or after the deductible?** Here it's after: all that has been paid on the claim, plus the settlement that's being signed. A limit that equals it covers it.
- **Which terms apply when the manager changes them?** A claim keeps those in force when it was reported. Until its first settlement, a manager may move it to the current ones.
- **May a manager sign?** Not here. Whoever gives out authority doesn't use it.
- **Can wear take an item's whole price?** Yes. The brief names no floor, so an old enough item is worth nothing.
- **How is a wrong settlement put right?** A signed one is final. Something that was declined can be listed again, but there's no way to take money back.

## Rules that must always hold
Money
1. The deductible is taken once for each loss, and nothing is paid until all of it has been taken.
2. No category is paid beyond its limit, however many settlements follow.
3. A claim is paid the same in several settlements as it would have been in one.
4. A settlement pays only for what an adjuster accepted, and no item is settled twice.
5. A signed settlement is never changed or removed, and nor are the terms that it was signed under.

Authority

6. Only an adjuster signs, and only if their limit covers both the claim's running total and what that would be if every item in this settlement were accepted as listed. Earlier settlements count as they were signed.
7. Only an adjuster rules on an item. Nobody rules on or signs their own claim.
8. Only a manager sets the wear rates, the category limits, the deductible and the signing limits, or gives out a role.
9. Only the policyholder describes their loss and lists their belongings, with photos. They can't change an item that has a ruling, or remove its photos. While any item has a ruling, the loss's day, cause and address can't change.
10. A policyholder has one claim for each day of loss.
11. A claim's history is never rewritten, and each line has its real author and time. It goes only with a discarded claim, and a claim can't be discarded once any item on it has been sent, or anyone but its policyholder has written a message on it. It records each change to a sent item or its photos, and from then on, what the details of the loss were before each correction.
12. Every change to the terms, a signing limit or a role is recorded, invitations included: who, when, whose, and the values before and after. Nobody edits that record.

Who sees what

13. A policyholder sees only their own claims, with their photos and messages, and never sees a signing limit.
14. Adjusters and managers see every claim. Only managers see and manage accounts, or read the record.
15. Everyone who is signed in can read the current terms. A visitor sees nothing.

## Other rules that a user would notice
- Wear is the yearly rate times the age, counted by the month, and at most the whole price. It's rounded down to the cent, in the policyholder's favor.
- A limit is used up by what an item is worth after wear, including any part that went toward the deductible.
- If a settlement is smaller than the deductible, it pays nothing, and the rest of the deductible comes off the next.
- Belongings are drafts until the policyholder sends them. Staff can see a draft, but can't rule on it.
- An adjuster accepts an item, accepts it with corrected figures, or declines it. The last two need a reason, which the policyholder sees. A ruling can be changed or taken back until it's signed.
- A settlement covers everything that has been sent, so each of those items needs a ruling first. Drafts stay behind, and don't count toward the running total.
- Staff are shown the total as listed when it's the greater, on the desk and above the signature. The named signers and the desk's warnings go by the greater total. Ruling needs no limit.
- A new adjuster can't sign until a manager gives them a limit, and they lose it if their role changes or their account is disabled. They can't be given another until it's enabled.
- The record has the newest first, with each name and email address as it was then. It includes a withdrawn invitation, a manager whom ADMIN_EMAIL added, and a limit that went with a role or a disabled account. It leaves out joining, disabling and enabling, and a save that changed nothing.
- Above the signature, and again when they confirm it, staff are told if the claim's terms differ from the current ones. That doesn't stop them.
- A loss can't be dated in the future. Its story can be corrected until the first settlement, and so can its day, cause and address, if no item has a ruling. Any change to how the address is spelled counts.
- A policyholder's message stays on the desk until staff reply, or say that no reply is needed.
- Only a message from staff stops an unsent claim from being discarded. A manager's moving it to the current terms doesn't.
- A claim holds up to 1,000 unsettled items at a time.
- An account holds up to 50 claims. Its own messages and changes can add up to 20 MB or 20,000 lines to their history, and what staff add doesn't count.
- The policyholder can add up to eight photos of 10 MB each to an unsettled item, and 1 GB in all.
- If the policyholder removes a photo, or changes the loss's day, cause or address, while an adjuster has the item on their screen, the adjuster is asked to look again before their ruling is saved.
- The policyholder is mailed a link when staff write to them or sign a settlement.
- A new server has a $500 deductible and a starting rate and limit for each of ten fixed categories.
- Amounts are in US dollars. The app records what's owed, and moves no money.

# Makegood

A home insurance claim file, written in Stet. A policyholder reports a loss, and lists what was ruined, with photos. If they already have a claim within a week of that day, they're warned before the report is saved. Adjusters accept, correct or decline each item, and sign settlements within their authority. Each settlement takes off wear, applies the category limits and then subtracts the deductible, on a statement that explains every step. Wear stops at a ceiling, and is paid back in a later settlement once the policyholder sends a receipt for a replacement. A claims manager sets the terms and the signing limits, and other managers can read each such change under Record. SPEC.md is the brief, and NOTES.md has the rules.

## Starting it
    ADMIN_EMAIL=you@example.com ADMIN_PASSWORD=… stet run --watch    # then open http://127.0.0.1:8081

That account is the first claims manager. Check the starting figures under Terms, and then invite adjusters under People and give each a signing limit. Policyholders join by themselves, with a code that's mailed to them, and `stet run` prints the mail. Any manager can demote or disable another, which withdraws that one's open invitations. `stet run --watch` and the tests need Node 22.15 or later, and the scripts need Python 3.9.

    stet prove --thorough && stet test --thorough --scripts    # a change has to pass both

slow/most_receipts.py takes two minutes, so that command leaves it out. Run it after a change to how receipts are saved or settled.

## What staff have to check
Anyone may join, under any name, and the app has no list of policies. So **staff must check that the home is insured, and two accounts may be one person,** even if one of them is an adjuster's or a manager's.

A receipt is only what the policyholder typed, and needs no photo. So **staff must check that the purchase is real,** and that one purchase isn't entered for two items.

Each new claim has its own reference, with 12 letters and digits after "MG-". Claims that were saved with six keep theirs, **even if two match,** so go by the policyholder as well if a search finds both.

The app can't know what one loss is. It calls two claims *near* if their days of loss are at most seven days apart, and they have the same policyholder or the same address, going by its letters and digits alone and ignoring case. Once one has paid anything, the other can't until a manager who holds neither marks them as separate losses. That rule has limits:
- It goes by what the policyholder typed. Reports that are eight days apart aren't near, and nor are two accounts' reports for "1 Elm St" and "1 Elm Street". A policyholder can also move a claim away from another while it has no ruling or settlement.
- Losses that really are separate can be near, such as those of neighbors who leave out their apartment numbers. "1-23 Elm St" and "12-3 Elm St" count as one address too. Each pair needs its own mark.
- A report is only warned of the reporter's own claims, since they mustn't learn of anyone else's, and a correction brings no warning. So a near claim's history may not mention the other. If it says that it was reported as a separate loss, that's the policyholder's word, and the pair still needs a mark.
- A mark is only a manager's word. If the only manager holds one of the claims, they have to invite another.
- It takes no money back. Near claims that were both paid before the rule stay paid, and a further payment on either needs a mark.

## What's proved
A receipt is saved as a kind of item, so what's said here of items holds for receipts too.

For every change that the server can make, including any that's added later:
- The deductible is taken once on a claim, and nothing is paid before it has all been taken.
- No category is paid beyond its limit.
- However a claim is split into settlements, its total is what its accepted items and receipts are worth, within the limits, less one deductible.
- No more wear is paid back on an item than was taken off it, and its receipts never replace more than its settled quantity.
- A receipt is only for a settled item that wasn't declined, and goes by the figures that were settled. An item has one unsettled receipt at a time. The purchase is within the claim's replacement period, and a period of 0 allows no receipt.
- Only an adjuster signs, and never on their own claim. Their limit has to cover the running total, and also what that would be with this settlement's items accepted as listed.
- So corrections and declines never cut one settlement's payment by more than its signer's limit. That doesn't count cuts in earlier settlements, or wear that a receipt would have won back later.
- No payment is signed beside a near claim that has paid, unless that pair has a mark. Only a manager who holds neither claim adds one, in their own name, and it lapses for good when either's day, cause or address changes. Boiling an address down to its letters and digits is only tested.
- A new or changed day of loss is from 1,825 days before its claim was reported up to that day. The time of a report is the real one, and never changes.
- While an item has a ruling, the loss's day, cause and address don't change.
- Each change to the terms or to a signing limit adds an entry to the record, with the real values before and after, whose limit it is, and the real author's account and time. No entry is edited or removed. The names and email addresses in an entry are only tested.
- A settlement covers just the items that were sent, and each needs a ruling first. It counts an accepted item as listed, a corrected one as corrected, and a declined one not at all. No item is settled twice, though only staff can notice a belonging that's listed twice.
- A signed settlement never changes, and nor do its terms.
- A claim can't be discarded once any item on it has been sent, or anyone but its policyholder has written a message on it. Its history is never edited, and is only removed if the claim is discarded. Each line has its real author and time.
- The history gets a line whenever the policyholder changes or removes a sent item or its photos, or corrects the loss after sending. What that line says is only tested.
- Only the policyholder lists belongings, only an adjuster rules, and only a manager sets terms and signing limits. No policyholder changes another's claim.
- Only the policyholder adds or removes a photo, and none is removed from an item that has a ruling. A claim's photos and history always belong to its policyholder.

For the requests that the server takes today:
- **Privacy.** Nothing that the server tells a policyholder about claims, photos, messages or terms depends on anyone else's claims, the current signing limits, the marks or the record. That includes refusals. Nor can their own changes copy any of that to where they could read it. A history shows no line from another claim, but how it's split into pages is only tested.
- **Staff with claims of their own.** Their own statements leave out the signer's limit and who may sign, and their own claims don't list the near claims and marks that other staff see. They can still open any claim.
- **The warning.** It lists exactly the reporter's own claims within seven days, oldest report first, each with its cause, day and address. Going on adds the same blank claim as any report, and changes no mark, no other claim and no other claim's history.
- **Fair requests are saved.** Each of these is saved if it meets its conditions, and otherwise it's refused. A full account can still be refused, and so can a report that draws a reference that's in use, since those are checked afterward.
  - A report: its day has come and is at most 1,825 days ago, the reporter has no claim for that day, and the page says that they were shown each claim in the warning.
  - A ruling: an adjuster gives it on someone else's sent item, which is still as they saw it. A correction has to change something. For a receipt, it has to keep the day and stay within the number that's left to replace.
  - A new receipt: it's the policyholder's, it keeps the rules for receipts above, its day has come, and the claim has fewer than 1,000 unsettled items.
  - A signature: each sent item has a ruling, the adjuster signs what's now proposed, and the rules above about signers and near claims allow it.
  - A mark: a manager who holds neither claim gives it for a near pair that has none, and neither's day, cause or address has changed since they looked.
- **What's saved is what was given.** That holds for a ruling, a new receipt, a mark's reason, the terms and a signing limit. A signature pays the sum that was proposed, and setting one adjuster's limit changes nobody else's. A receipt can't be changed to a future day.
- **Statements.** Wear is the rate times the age, rounded down and at most the ceiling. A receipt's wear, shortfall and worth follow the rule in NOTES.md, and paying wear back never brings what's replaced to more than was spent on it. Each category's worth, what's left of its limit, what's left of the deductible and what was paid before are right, and no payment is negative. A signed statement has the figures that were signed, and a ready claim's has those that will be.

### Where the proofs stop
- They can't tell that two claims are for one loss, beyond the rule about near claims. The deductible, the category limits and a signer's limit each apply to one claim. So a loss that's reported twice can bear two deductibles, and needs no mark if the first claim paid nothing.
- They trust Stet's store and sign-in, and say nothing of timing, a panic or a full disk.
- They end at the value that the server returns, and don't cover how the page draws it.
- They cover this code's changes, and not rows that other code has saved.
- The proofs of privacy and of fair requests end when a mutation returns, so they don't cover a refusal by one of the checks below.
- A new query or mutation has no privacy proof until it's added to src/privacy.stet or src/privacy_of_changes.stet.

## What's checked at run time
- A unique index refuses a policyholder's second claim for one day.
- A correction to a receipt changes only its number and its sum.
- Each change is checked against the rules in src/state.stet. Those are proved too, apart from the quotas on an account's claims and history, that a new claim has its own reference, that only a manager gives out a role, and that the record gets an entry for each role that's given.
- A new release won't start on saved photos or history that don't belong to their claim's policyholder.

## What's only tested
- Privacy where its proof stops: the routes for accounts, people and the record, a history's paging, sending a photo's bytes, mail, what staff's changes copy, and that no other reply shows the limit that's saved with a signature. The tests in src/access.tests find each route by themselves.
- That a proposal changes whenever the loss or a ruling does, so that a signature from an old screen is refused even if the sum is the same.
- That an item is no longer as an adjuster saw it once one of its photos is removed, or the loss's day, cause or address changes.
- That a manager's open invitations, and no others, are withdrawn when they're disabled or demoted.
- That only an enabled adjuster has a signing limit, and whom staff are told can sign.
- The role that the record says someone had before, and its entries for a withdrawn invitation and for a manager whom ADMIN_EMAIL added.
- What staff are shown of near claims and marks, which claims the desk says are waiting for one, and the warning that a claim's terms aren't the current ones.
- That fair requests other than reports, rulings, new receipts, signatures and marks are saved.
- What a refusal of a day of loss says, and that a claim which was saved with a day outside its range can still be corrected.
- That the page shows the warning, and says that a claim was shown only when they choose to go on.
- That a claim's reference is the same everywhere, and after a restart or an upgrade.
- The references in a warning and in the new claim's history, and that a full account is refused before any warning.
- What's still to claim, the last day to buy as it's shown, each item's count of those replaced and the wear on the rest, and when a statement names the ceiling.
- That data from before there were receipts opens and pays as it did. test/data_before_receipts.py starts the built server on some.
- That no screen draws an invisible character that changes the direction of text, whichever field it was typed in.
- That a claim's items are found and sorted by the names that are shown.
- What the screens show, the figures on an overview and the desk, an estimate for items that have no ruling, what the history records, the limits on photos, and accounts.
- Races, lost replies and crashes, and on the built server, a claim of 1,000 items and 2,000 receipts, 10,000 claims' references, withdrawing 20,000 invitations at once, 240 claims at one address, a warning of 14 claims, and one account's flood of claims or messages.

## Finding your way
- share/ has the types and the sums for wear and for a receipt, which both sides use.
- src/ledger.stet works out a settlement, and src/balance.stet proves that they add up.
- src/replacing.stet takes receipts, and src/payback.stet proves that they never pay back too much.
- src/near.stet finds near claims, src/claims.stet warns of them, src/marks.stet has their marks, and src/record.stet has the record of managers' changes.
- src/state.stet and src/rules.stet have what's saved and how it may change, and src/access.stet says who may see and do what. src/privacy.stet has the proof of privacy. src/routes.stet lists the files of queries and mutations.
- site/ is the page, which starts in site/src/app.stet. site/src/typed.stet draws what people typed.

The page uses Stet's look, data tables, dialogs, tabs, menus, toasts, tooltips, uploads and zoomable pictures. It leaves out the combobox, since a plain select suits ten categories; panes, since a claim scrolls as one page; and shortcuts, since no command is used often enough to need a key.

## Putting it online
Stet's pages are experimental, and `stet doc KNOWN.pages` lists their known bugs.

For a hosting service, run `stet release --verify --target x86_64-linux-gnu` and then `stet deploy docker`, which adds a Dockerfile and out/backup. Ship everything in out/, and give it these settings. `stet doc DEPLOY BACKUPS` has the rest.
- HOST=0.0.0.0 serves other machines, and PORT is 8080 by default. HOSTS lists the names that people call it by, separated by commas, such as notes.example.com or a router's nas.lan or nas.fritz.box. The server refuses any other, apart from an address or a local name such as localhost.
- STET_BEHIND_PROXY=https says that a proxy in front of it handles TLS. With no proxy, as on a local network, set it to `none`. Passwords and cookies then travel unencrypted.
- DATA is the folder that it saves in, which has to be on a disk that lasts. After the first start, set DATA_THERE=1, so that it won't start empty if that disk is missing. Back it up with `out/backup --from FOLDER --to NEW_FOLDER`, and never with cp.
- ADMIN_EMAIL and ADMIN_PASSWORD add a claims manager. Use an address that's yours, since its mail can reset the password. If no manager can sign in, a new address adds another.
- SMTP is the mail relay's HOST:PORT, and SMTP_LOGIN is user:password@HOST if it needs a login. MAIL_FROM is the sender's address, and SITE_URL is where a mail's links lead. Without them the server starts, but nobody can join or be invited.

If you go back to a release that had six-digit references, it shows only the last six of a longer one.

Back up before you deploy this release over one that had no receipts, since that one can't start on the data afterward. Its terms get ceilings of 100% and a period of 0, until a manager changes them.

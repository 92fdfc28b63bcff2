# Makegood

Makegood is a web app for settling home insurance claims, written in Stet. A policyholder reports a loss and lists what was ruined. An adjuster rules on each item, and signs a settlement if their signing limit allows it. The settlement takes off wear, applies the category limits and subtracts the deductible, on a statement that explains each step. The wear is paid back later, if the policyholder sends a receipt for a replacement. A claims manager sets the terms and the signing limits, and each such change goes in a record that all managers can read.

SPEC.md is the owner's brief, and NOTES.md has the rules.

## Settle a first claim
You need Stet, and Node 22.15 or later. Start the server in this folder:

    ADMIN_EMAIL=mo@example.com ADMIN_PASSWORD=a-password stet run

When it says that it's listening, open http://127.0.0.1:8080. The server saves its data in data/, and prints its mail in the terminal, on lines that begin with `mail:`.

1. Sign in as `mo@example.com`, with `a-password`. That's the first claims manager.
2. Under **People**, press **Invite someone**, and invite Jo, at `jo@example.com`, as an adjuster. Press **Can't sign** in her row, and save a limit of 5000. Sign out, from the menu at the top.
3. Press **Create an account**, and join as Ann, at `ann@example.com`, with `a-password`. Her code is in the terminal.
4. Press **Report a loss**. Give yesterday's date, any address and any story, and press **Open the claim**.
5. Press **Add belongings**. Add a sofa under Furniture, at 2000 and 3 years old, and a television under Electronics, at 4000 and 1 year old. Close the form, and press **Send 2 items to an adjuster**.
6. Open the link in Jo's invitation, which is in the terminal. Set her password, and sign in with it.
7. Open Ann's claim, press **Accept all that are waiting**, and confirm. Press **Review for signing** and then **Sign this settlement**, and confirm.

The signed statement shows these figures:

| Line | Amount | Why |
|-|-:|-|
| To replace | $6,000.00 | The sofa costs $2,000 new, and the television $4,000. |
| Wear | −$1,080.00 | The sofa loses 8% a year, or $480. The television loses 15%, or $600. |
| Over the limits | −$400.00 | The television is worth $3,400, and electronics are covered up to $3,000. |
| Deductible | −$500.00 | Ann bears this once on the claim. |
| Payment | $4,020.00 | Jo's limit of $5,000 covers it. |

## The main guarantees
Stet proves these for every input, and the details are further down.
- The deductible is taken once on a claim, and no category is paid beyond its limit, however many settlements follow.
- Only an adjuster signs, never on their own claim, and only if their limit covers the running total, which is all that the claim will then have paid.
- A signed settlement never changes, and no item is settled twice.
- What the server tells a policyholder about their claims doesn't depend on anyone else's.

## What staff need to know
**People**
- Anyone may join under any name, and the app has no list of policies. Check that the home is insured. Two accounts may be one person, even if one is on the staff.
- One manager can pay themselves through a second account. The record shows it, and nobody else has to agree.
- A message shows its author's name and no role, so a policyholder could call themselves "Claims manager".
- Someone who hasn't accepted their invitation is named as a signer once they have a limit.

**Items and receipts**
- Only you can notice a belonging that's listed twice, or one purchase that's entered for two items. A receipt needs no photo, so check that the purchase is real.
- A receipt for a down payment uses up the item. If $300 toward a $3,000 sofa is accepted and settled, a receipt for the other $2,700 is refused.
- Each receipt is judged alone. So two receipts can pay more than one for the same purchases, and an item can be paid more in all than was spent on replacing it.
- If a policyholder changes a receipt's day while you're correcting it, close the receipt and open it again.

**Settlements**
- Moving a claim to the current terms can cut its payment, even when it's ready to sign. The policyholder gets no mail about that.
- A statement that you print has the signer's limit on it, which a policyholder isn't meant to see.

**Near claims.** The app can't know what one loss is. It calls two claims *near* if their days of loss are at most seven days apart, and they have the same policyholder or address. Once one has paid, the other can't until a manager *marks* them as separate losses.
- This goes by what was typed. "1 Elm St" and "1 Elm Street" are different addresses, while "1-23 Elm St" and "12-3 Elm St" are the same. A policyholder can move a claim's day or address while it has no ruling or settlement.
- Separate losses can be near, as when neighbors leave out their apartment numbers. Each pair needs its own mark, which is only a manager's word. If the only manager holds one of the claims, they have to invite another.
- A new report is only warned of the reporter's own near claims, and a correction brings no warning. If a history says "reported this as a separate loss", that's the policyholder's word, and the pair still needs a mark.
- The deductible and the limits apply to each claim. So a loss that's reported twice can bear two deductibles, and needs no mark if the first claim paid nothing.

## What's proved, and what's only tested
The rules about what may be saved are proved for every change that the server can make, including any that's added later. The rest is proved for the calls that it has today. What's said of items holds for receipts too.

### Money
It's proved that however a claim is split into settlements, its total is what its accepted items are worth, within the limits, less one deductible. Nothing is paid until the whole deductible has been taken, and no payment is negative. A settlement covers just the items that were sent, each as it was ruled on. A statement's wear, limits, deductible and earlier payments are right, and it has the figures that were signed, or that will be if the claim is ready. A signed settlement's terms never change.

The estimate for items with no ruling, the figures on an overview and the desk, and when a statement names a wear ceiling are only tested.

### Receipts
It's proved that no more wear is paid back on an item than was taken off it, and that no more are replaced than were settled. A receipt is worth what NOTES.md says, and what it pays back never brings the things that it replaces to more than that receipt's sum. That isn't true of an item's receipts together. A receipt goes by the settled figures of an item that wasn't declined, and is its only unsettled one. Its purchase is within the replacement period, and isn't in the future.

That a correction changes only a receipt's number and sum is checked on every call. What's shown as replaced or still to claim, and the last day to buy, are only tested.

### Authority
It's proved that only the policyholder lists belongings and changes photos, only an adjuster rules, and only a manager sets terms and limits. A signer's limit also covers the total with their settlement's items accepted as listed, so rulings never cut one payment by more than that limit. That doesn't count earlier cuts, or wear that a receipt would have won back. Each change to the terms or a limit is recorded with its real values, author and time, and no entry is ever edited or removed.

That only a manager gives out a role, and that it's recorded, is checked on every change. Accounts, withdrawing a departing manager's invitations, who has a limit and who is named as a signer are only tested. So are the record's names, email addresses and earlier roles, and its entries for withdrawals and for ADMIN_EMAIL.

### Reports and near claims
It's proved that a new or changed day of loss is within the 1,825 days up to its report, whose time is real and never changes. No payment is signed beside a near claim that has paid, unless a manager who holds neither has marked the pair. A mark lapses for good if either's day, cause or address changes. The warning lists exactly the reporter's own near claims, and going on adds only a blank claim and its history.

That a policyholder has one claim for each day, that a new claim has its own reference, and that an account is within its quotas are checked on every change. Comparing addresses, keeping a reference the same, the order and wording of refusals, and what's shown of warnings, near claims and marks are only tested.

### Evidence and history
It's proved that while an item has a ruling, its photos stay, and so do the loss's day, cause and address. A claim's history is never edited, each line has its real author and time, and a line is added whenever the policyholder changes what was sent. It's only removed with a discarded claim, and a claim can't be discarded once an item has been sent or staff have written on it.

What each line says, and the limits on photos, are only tested.

### Privacy
It's proved that nothing the server tells a policyholder about claims, photos, messages or terms depends on anyone else's claims, the current signing limits, the marks or the record. That includes refusals, and whatever their own changes save. No policyholder changes another's claim. On a claim of their own, staff aren't given the signer's limit or the list of near claims and marks, though they can open any other claim.

Privacy is only tested for accounts, the record, mail, a photo's bytes, a history's paging, what staff's changes copy, and the limit that's saved with a signature. src/access.tests finds each route by itself.

### Fair requests
A server that refused everything would keep most of those rules. So it's also proved that a report, a ruling, a new receipt, a signature and a mark are each saved exactly when they meet their conditions, and are saved as they were given. Terms and signing limits are saved as given too.

That other fair requests are saved is only tested. So is noticing that an adjuster's screen is out of date after a photo is removed, or after a change that leaves the payment the same.

### Where the proofs stop
- They end at the value that a call returns. What the page draws is only tested, including its searches and sorting, and that typed text can't reverse the app's own words.
- The checks on every change come after that, so the proofs of privacy and fair requests don't cover their refusals, such as for a full account.
- They trust Stet's store and sign-in, and say nothing of timing, a panic or a full disk. Races, lost replies, crashes and the largest inputs are only tested.
- They don't cover rows that another release saved. A new release checks that saved photos and history belong to their claim's policyholder, and opening older data is only tested.

## Working on it
This serves the app at http://127.0.0.1:8081, and takes in each edit. Without its settings, the links in mail would lead to a blank page.

    SMTP=log SITE_URL=http://127.0.0.1:8081 stet run --watch

A change has to pass this command, whose scripts need Python 3.9 or later:

    stet prove --thorough && stet test --thorough --scripts

After a change to how receipts are saved or settled, also run this, which can take two minutes:

    stet build && (top=$PWD; cd "$(mktemp -d)" && PROGRAM=$top/tmp/main PORT=8090 "$top/slow/most_receipts.py")

- share/ has the types and sums that both the server and the page use.
- src/state.stet has what's saved. src/state_rules.stet says how that may change, and src/quotas.stet how much one account may add.
- src/access.stet says who may see and do what, and src/privacy.stet proves privacy. src/routes.stet lists the modules of queries and mutations.
- src/reporting.stet opens a claim, src/claims.stet corrects one, and src/calendar.stet says which days are allowed. src/near.stet finds near claims.
- src/ledger.stet works out a settlement, and src/balance.stet proves that they add up. src/replacing.stet takes receipts, and src/payback.stet proves their limits.
- site/ is the page, which starts in site/src/app.stet.
- Each .tests file is beside its code. The scripts in test/ run the built server, with the help of test/harness/.

The page uses Stet's look, data tables, dialogs, tabs, menus, toasts, tooltips, uploads and zoomable pictures. It leaves out the combobox, since a plain select suits ten categories; panes, since a claim scrolls as one page; and shortcuts, since no command is used often enough to need a key.

## Putting it online
Stet's pages are experimental, and `stet doc KNOWN.pages` lists their known bugs.

For a hosting service, run `stet release --verify --target x86_64-linux-gnu` and then `stet deploy docker`, which adds a Dockerfile and out/backup. Ship everything in out/, and give it these settings. `stet doc DEPLOY BACKUPS` has the rest.
- HOST=0.0.0.0 serves other machines, and PORT is 8080 by default. HOSTS lists the names that people call it by, separated by commas, such as notes.example.com or a router's nas.lan or nas.fritz.box. The server refuses any other, apart from an address or a local name such as localhost.
- STET_BEHIND_PROXY=https says that a proxy in front of it handles TLS. With no proxy, as on a local network, set it to `none`. Passwords and cookies then travel unencrypted.
- DATA is the folder that it saves in, which has to be on a disk that lasts. After the first start, set DATA_THERE=1, so that it won't start empty if that disk is missing. Back it up with `out/backup --from FOLDER --to NEW_FOLDER`, and never with cp.
- ADMIN_EMAIL and ADMIN_PASSWORD add a claims manager. Use an address that's yours, since its mail can reset the password. If no manager can sign in, a new address adds another.
- SMTP is the mail relay's HOST:PORT, and SMTP_LOGIN is user:password@HOST if it needs a login. MAIL_FROM is the sender's address, and SITE_URL is where a mail's links lead. Without them the server starts, but nobody can join or be invited.

Check the starting figures under Terms before anyone reports a loss, since a claim keeps the terms that it began with.

### Upgrading
Releases have no numbers, so these warnings go by commit.

**From a release without receipts (commit edb6e8e or earlier).** Back up first, since that release can't start on the data once any later one has. Its terms, and its claims' terms, get wear ceilings of 100% and a replacement period of 0. A manager can then change those for new claims.

**From a release with six-digit references (commit d601364 or earlier).** Its claims keep their references even if two match, so go by the policyholder as well if a search finds both. If you go back to that release, it shows only the last six digits of a newer reference. It also left a manager's invitations open when they were disabled or demoted, so withdraw those by hand under People.

**From a release without marks or the record (commit 8118932 or earlier).** Near claims that were both paid stay paid, and a further payment on either needs a mark. Its invitations have no known sender, so they can only be withdrawn by hand.

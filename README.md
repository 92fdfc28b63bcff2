# Makegood

A home insurance claim file, written in Stet. A policyholder reports a loss, and lists what was ruined, with photos. Adjusters accept, correct or decline each item, and sign settlements within their authority. Each settlement takes off wear, applies the category limits and then subtracts the deductible, on a statement that explains every step. A claims manager sets the terms and the signing limits. SPEC.md is the brief, and NOTES.md has the rules and the open questions.

## Starting it
    ADMIN_EMAIL=you@example.com ADMIN_PASSWORD=… stet run --watch    # then open http://127.0.0.1:8081

That account is the first claims manager. Check the starting figures under Terms, and then invite adjusters under People and give each a signing limit. Policyholders join by themselves, with a code that's mailed to them, and `stet run` prints the mail. Any manager can demote or disable another. `stet run --watch` and the tests need Node 22.15 or later, and two scripts need Python 3.9.

    stet prove --thorough && stet test --thorough --scripts    # a change has to pass both

## What's proved
For every mutation, including any that's added later:
- The deductible is taken once on a claim, and nothing is paid before it has all been taken.
- No category is paid beyond its limit.
- However a claim is split into settlements, its total is what its accepted items are worth, within the limits, less one deductible.
- Only an adjuster signs, never on their own claim, and only if their limit covers the running total.
- A settlement covers just the items that were sent, and each needs a ruling first. It counts an accepted item as listed, a corrected one as corrected, and a declined one not at all. No item is settled twice, though only staff can notice a belonging that's listed twice.
- A signed settlement never changes, and nor do its terms.
- A claim can't be discarded once any item on it has been sent. Its history is never edited, and goes only with a discarded claim. Each line has its real author and time.
- The history gets a line whenever the policyholder changes or removes a sent item or its photos, or corrects the loss after sending. What that line says is only tested.
- Only the policyholder lists belongings, only an adjuster rules, and only a manager sets terms and signing limits. No policyholder changes another's claim.
- Only the policyholder adds or removes a photo, and none is removed from an item that has a ruling. A claim's photos and history always belong to its policyholder.

For today's queries and mutations:
- **Privacy.** No reply or refusal that a policyholder gets about claims, photos, messages or terms depends on anyone else's claims, or on the current signing limits. Nor can their own changes copy any of that to where they could read it. For the history, this stops at showing no line from another claim, and doesn't cover the paging.
- A statement leaves out the signer's limit, and who may sign, for the claim's own policyholder, even one who is on the staff. Adjusters and managers can open any claim.
- **Fair requests are saved.** A ruling is saved, just as it was given, exactly when an adjuster gives it on someone else's sent item that's still as they saw it. A correction also has to change something. A signature is saved exactly when such an adjuster signs the current proposal for a ready claim, within their limit, and it pays the sum that was proposed.
- If a manager's change to the terms or to a signing limit is saved, it's saved as they gave it, and setting one adjuster's limit changes nobody else's.
- **Statements.** Wear is the rate times the age, rounded down and at most the price. Each category's worth, what's left of its limit, what's left of the deductible and what was paid before are right, and no payment is negative. A signed statement has the worksheet that was signed, and a ready claim's has the one that will be.

### Where the proofs stop
- They're about one claim at a time, and can't tell that two claims are for one loss. NOTES.md begins with that and the other harms that the rules permit.
- They trust Stet's store and sign-in, and say nothing of timing, a panic or a full disk.
- They end at the value that the server returns, and don't cover how the page draws it.
- They cover this code's changes, and not rows that other code has saved.
- The proofs of privacy and of fair requests end when a mutation returns, so they don't cover a refusal by one of the checks below.
- A new query or mutation has no privacy proof until it's added to src/privacy.stet or src/privacy_of_changes.stet.

## What's checked at run time
- A unique index refuses a policyholder's second claim for one day.
- Each change is checked against the rules in src/state.stet. Those are proved too, apart from the quotas on an account's claims and history, and that only a manager gives out a role.
- A new release won't start on saved photos or history that don't belong to their claim's policyholder.

## What's only tested
- Privacy where its proof stops: the routes for accounts and people, a history's paging, sending a photo's bytes, mail, what staff's changes copy, and that no other reply shows the limit that's saved with a signature. The tests in src/access.tests find each route by themselves.
- That a proposal changes whenever the loss or a ruling does, so that a signature from an old screen is refused even if the sum is the same.
- That an item is no longer as an adjuster saw it once one of its photos is removed.
- That only an enabled adjuster has a signing limit, and whom staff are told can sign.
- That fair requests other than rulings and signatures are saved.
- What the screens show, the figures on an overview and the desk, an estimate for items that have no ruling, what the history records, the limits on photos, and accounts.
- Races, lost replies and crashes, and on the built server, a claim of 1,000 items and one account's flood of claims or messages.

## Finding your way
- share/ has the types and the sum for wear, which both sides use.
- src/ledger.stet works out a settlement, and src/balance.stet proves that they add up.
- src/state.stet and src/rules.stet have what's saved and how it may change, and src/access.stet says who may see and do what. src/privacy.stet has the proof of privacy. src/routes.stet lists the files of queries and mutations.
- site/ is the page, which starts in site/src/app.stet.

The page uses Stet's look, data tables, dialogs, tabs, menus, toasts, tooltips, uploads and zoomable pictures. It leaves out the combobox, since a plain select suits ten categories; panes, since a claim scrolls as one page; and shortcuts, since no command is used often enough to need a key.

## Putting it online
Stet's pages are experimental, and `stet doc KNOWN.pages` lists their known bugs.

For a hosting service, run `stet release --verify --target x86_64-linux-gnu` and then `stet deploy docker`, which adds a Dockerfile and out/backup. Ship everything in out/, and give it these settings. `stet doc DEPLOY BACKUPS` has the rest.
- HOST=0.0.0.0 serves other machines, and PORT is 8080 by default. HOSTS lists the names that people call it by, separated by commas, such as notes.example.com or a router's nas.lan or nas.fritz.box. The server refuses any other, apart from an address or a local name such as localhost.
- STET_BEHIND_PROXY=https says that a proxy in front of it handles TLS. With no proxy, as on a local network, set it to `none`. Passwords and cookies then travel unencrypted.
- DATA is the folder that it saves in, which has to be on a disk that lasts. After the first start, set DATA_THERE=1, so that it won't start empty if that disk is missing. Back it up with `out/backup --from FOLDER --to NEW_FOLDER`, and never with cp.
- ADMIN_EMAIL and ADMIN_PASSWORD add a claims manager. Use an address that's yours, since its mail can reset the password. If no manager can sign in, a new address adds another.
- SMTP is the mail relay's HOST:PORT, and SMTP_LOGIN is user:password@HOST if it needs a login. MAIL_FROM is the sender's address, and SITE_URL is where a mail's links lead. Without them the server starts, but nobody can join or be invited.

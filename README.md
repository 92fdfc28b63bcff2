# Makegood

A home insurance claim file, written in Stet. A policyholder reports a loss, and lists what was ruined, with photos. Adjusters accept, correct or decline each item, and sign settlements within their authority. Each settlement takes off wear, applies the category limits and then subtracts the deductible, on a statement that explains every step. A claims manager sets the terms and the signing limits. SPEC.md is the brief, and NOTES.md has the rules and the open questions.

## Starting it
    ADMIN_EMAIL=you@example.com ADMIN_PASSWORD=… stet run --watch    # then open http://127.0.0.1:8081

That account is the first claims manager. Check the starting figures under Terms, and then invite adjusters under People and give each a signing limit. Policyholders join by themselves, with a code that's mailed to them, and `stet run` prints the mail. Any manager can demote or disable another. `stet run --watch` and the tests need Node 22.15 or later, and one script needs Python 3.9.

    stet prove --thorough && stet test --thorough --scripts    # a change has to pass both

## What's proved
These are proved for every mutation:
- The deductible is taken once on a claim, and nothing is paid before it has all been taken.
- No category is paid beyond its limit.
- However a claim is split into settlements, its total is what its accepted items are worth, within the limits, less one deductible.
- Only an adjuster signs, never on their own claim, and only if their limit covers the running total.
- A settlement covers just the items that were sent. Each needs a ruling first, and then leaves the open list. Picking out the accepted ones to pay for is only tested.
- A signed settlement never changes, and nor do its terms. A claim's history is never edited, and goes only with a discarded claim.
- Only the policyholder lists belongings, only an adjuster rules, and only a manager sets terms and signing limits.

These are proved for one function each: wear is the rate times the age, rounded down and at most the price; and the only function that opens a saved claim, message or photo for a query does so just for its policyholder and for staff.

The proofs trust Stet's store and sign-in. They cover this code's changes, and not rows that other code has saved.

## What's only tested
- That no reply gives a policyholder someone else's claim, or a signing limit.
- That a policyholder has one claim for each day, which a unique index enforces.
- That a ruling or a signature from a screen that's out of date is refused, and that a fair one is saved.
- What the screens show, the desk, what the history records, photos, mail and accounts.
- Races, lost replies and crashes, and a claim of 1,000 items on the built server.

## Finding your way
- share/ has the types and the sum for wear, which both sides use.
- src/ledger.stet works out a settlement, and src/balance.stet proves that they add up.
- src/state.stet and src/rules.stet have what's saved and how it may change, and src/access.stet says who may see and do what. src/routes.stet lists the files of queries and mutations.
- site/ is the page, which starts in site/src/app.stet.

The page uses Stet's look, data tables, dialogs, tabs, menus, toasts, tooltips, uploads and zoomable pictures. It leaves out the combobox, since a plain select suits ten categories; panes, since a claim scrolls as one page; and shortcuts, since no command is used often enough to need a key.

## Putting it online
Stet's pages are experimental, and `stet doc KNOWN.pages` lists their known bugs.

For a hosting service, run `stet release --verify --target x86_64-linux-gnu` and then `stet deploy docker`, which adds a Dockerfile and out/backup. Ship everything in out/, and give it these settings. `stet doc DEPLOY BACKUPS` has the rest.
- HOST=0.0.0.0 serves other machines, and PORT is 8080 by default. HOSTS lists the names that people call it by, separated by commas, such as notes.example.com or a router's nas.lan or nas.fritz.box. The server refuses any other, apart from an address or a local name such as localhost.
- STET_BEHIND_PROXY=https says that a proxy in front of it handles TLS. With no proxy, as on a local network, set it to `none`. Passwords and cookies then travel unencrypted.
- DATA is the folder that it saves in, which has to be on a disk that lasts. After the first start, set DATA_THERE=1, so that it won't start empty if that disk is missing. Back it up with `out/backup --from FOLDER --to NEW_FOLDER`, and never with cp.
- ADMIN_EMAIL and ADMIN_PASSWORD add a claims manager. Use an address that's yours, since its mail can reset the password. If no manager can sign in, a new address adds another.
- SMTP is the mail relay's HOST:PORT, and SMTP_LOGIN is user:password@HOST if it needs a login. MAIL_FROM is the sender's address, and SITE_URL is where a mail's links lead. Without them the server starts, but nobody can join or be invited.

# Who Checks Our Books

A web app for one district's volunteer parish treasurers, who review each other's yearly accounts. Reviewers start with small parishes, and each review that's confirmed opens the next size band to them. The district secretary gets a suggested reviewer for each parish, and sees which large parishes will lack anyone eligible next year. NOTES.md has the rules and the open questions.

    ADMIN_EMAIL=you@example.com ADMIN_PASSWORD=… stet run --watch    # http://127.0.0.1:8081
    stet test
    stet prove

Sign in as that admin, who can do all that a secretary can, and appoints secretaries under Settings. Admins can demote or disable each other. Treasurers create their own accounts, and a secretary lets them in. `stet run` prints each email instead of sending it. The tests and `--watch` need Node 22.15 or later, and a few tests need Chromium.

## What's proved
These are proved for every change that the server can make, and are also checked as each one is saved:
- Two treasurers never review each other in the same year, nobody reviews their own parish, and no treasurer reviews one parish three years running.
- Whoever accepts a review is at most one band above the largest that they've been confirmed as finishing. The review has its parish's band, which then can't change for that year.
- Only a secretary asks, only the person who was asked accepts, and only a serving treasurer of the reviewed parish confirms.
- A confirmed review and its report never change.
- Only a secretary lets a treasurer in or changes the year, and a treasurer's parish never changes.

It's also proved that:
- The eligibility check, given a reviewer's parish and top band, bars them only for one of the reasons in the first two lines above. That an eligible person can then be asked, and accept, is only tested.
- The one function that opens a report does so only for its reviewer, the parish's serving treasurers or a secretary. What the queries do with it is only tested.

The proofs take Stet's store and accounts on trust, and they know people only by their accounts.

## What's only tested
- **The suggestions.** On generated districts they can all be accepted together. Where swaps don't arise, the matching covers as many parishes as trying every plan does. Avoiding swaps may now and then cost it a parish, and the secretary can still choose by hand.
- **Next year's outlook,** on worked examples. "Too few to go round" comes from that same matching, so it may be too gloomy.
- The limit of a reviewer's offer, the three-year rule for outside examiners, who sees contact details, and the emails.
- The screens, including two people accepting at once, lost replies, stale pages and restarts.

## Finding your way
- src/state.stet has what's saved. rules.stet and review_rules.stet have what each change must obey, promises.stet restates the brief for the prover, and access.stet says who sees what.
- src/eligibility.stet decides who may review whom, and suggestions.stet, matching.stet and outlook.stet build on it. Most other files in src/ export what the screens call.
- site/src/ is the page, which starts in app.stet. It uses Stet's look, data tables, dialogs, toasts, combobox and icons. The steps and bars are plain CSS, since Stet has no part for charts.
- After changing a saved type, run `stet accept` and commit saved/.

## Putting it online
Stet's pages are experimental, and `stet doc KNOWN.pages` lists their known bugs.

For a hosting service, run `stet release --verify --target x86_64-linux-gnu` and then `stet deploy docker`, which adds a Dockerfile and out/backup. Ship everything in out/, and give it these settings. `stet doc DEPLOY BACKUPS` has the rest.
- HOST=0.0.0.0 serves other machines, and PORT is 8080 by default. HOSTS lists the names that people call it by, separated by commas, such as notes.example.com or a router's nas.lan or nas.fritz.box. The server refuses any other, apart from an address or a local name such as localhost.
- STET_BEHIND_PROXY=https says that a proxy in front of it handles TLS. With no proxy, as on a local network, set it to `none`. Passwords and cookies then travel unencrypted.
- DATA is the folder that it saves in, which has to be on a disk that lasts. After the first start, set DATA_THERE=1, so that it won't start empty if that disk is missing. Back it up with `out/backup --from FOLDER --to NEW_FOLDER`, and never with cp.
- ADMIN_EMAIL and ADMIN_PASSWORD add an admin. Use an address that's yours, since its mail can reset the password. If no admin can sign in, a new address adds another.
- SMTP is the mail relay's HOST:PORT, and SMTP_LOGIN is user:password@HOST if it needs a login. MAIL_FROM is the sender's address, and SITE_URL is where a mail's links lead.

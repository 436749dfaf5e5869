# Who Checks Our Books

A web app for one district's volunteer parish treasurers, who review each other's yearly accounts. Reviewers start with small parishes, and each review that's confirmed opens the next size band to them. The district secretary gets a suggested reviewer for each parish, and sees which large parishes will lack anyone eligible next year. NOTES.md has the rules and the open questions.

    ADMIN_EMAIL=you@example.com ADMIN_PASSWORD=… stet run --watch    # http://127.0.0.1:8081
    stet test
    stet prove

Sign in as that admin, who can do all that a secretary can, and appoints secretaries under Settings. Admins can demote or disable each other. Treasurers create their own accounts, and a secretary lets them in. `stet run` prints each email instead of sending it. The tests and `--watch` need Node 22.15 or later, and a few tests need Chromium.

## Starting a new district
**Record your earlier reviews before you ask anyone.** Until you do, the app takes every reviewer for a beginner, and can't see who has just done two years at a parish.
1. Check the first year under Settings. It can't be changed while an earlier review is on record.
2. Let your treasurers in, since a review can only be credited to someone who has joined.
3. On each parish's screen, press "Record an earlier review" for each of the five years before that you know of. Another secretary or admin has to record your own parish's, and any that you did.
4. Wait for the parishes to confirm, which opens bands to their reviewers. The Parishes screen lists those that are still waiting.

## Chasing a slow review
Open the review and press "Send a reminder". That emails the reviewer until their report is in, and then the parish's serving treasurers, with the other side's contact details. Someone who hasn't accepted yet gets only the names, unless they're a secretary. Each review gets one reminder a day at most, by UTC, and its screen shows secretaries who sent the last.

## Limits
- **If your secretary is also a treasurer, appoint a second secretary** from another parish. Nobody can ask or withdraw their own parish's reviewer, choose its outside examiner, record or remove its earlier reviews, close or reopen it, or lower its band. An admin from outside that parish will do as well.
- **A parish that's unhappy with a report gets no second reviewer that year.** It can hold off confirming while the reviewer corrects the report, but the review stays on record.
- **A confirmed earlier review can't be put right.** So don't record a treasurer who hasn't joined yet as an outside examiner, or it will never open a band to them.
- **An account belongs to one parish for good, and the app can't tell that two accounts are one person.** So watch for that when letting people in. After two parishes merge, a treasurer's old account could even be asked to review their new books. A secretary's or admin's own parish is likewise the one that their account was let in to, if any.
- **An outside examiner is known only by name.** Watch for one who goes by two names, or who joins as a treasurer during a year in which they're examining.
- **Nobody can confirm for a parish with no serving treasurer** until one is let in, though it's still suggested as a step up. A review that's never confirmed goes on sharing contact details.

## What's proved
**The brief's three rules hold for the whole record.** That's proved for every change that the server can make, and a new release won't start on rows that break them. They bind the reviews that are accepted in the app. An earlier review, from before it, may itself be a swap or part of a long run.
- Two treasurers never review each other in the same year, and nobody reviews their own parish.
- No review in the app is its treasurer's third year running at that parish, counting their earlier reviews, whether confirmed or not.
- Whoever has accepted a review above the smallest band has been confirmed as finishing one in the band just below, for that year or before. Or else they have a confirmed earlier review in that lower band or any larger one. This year's accepted reviews are in their parishes' bands. For a past year, a release goes by the band that's saved in the review.

The record leaves out a review that was given back or withdrawn before any report, and a parish's band is whatever was entered for it. The secretary sees a new parish's band when letting its treasurer in.

It also holds for the whole record that no parish has both a reviewer and an outside examiner for one year. And a release won't start if one parish has the same outside examiner noted in the app three years running, spelled exactly alike. That no change saves such rows is proved, and that a start refuses them is tested.

**These are proved for every change, and checked as each one is saved.** A release doesn't test them on older rows.
- Whoever accepts a review is, at that moment, at most one band above the largest that they've been confirmed as finishing. The parish's band then can't change for that year.
- No outside examiner is noted in the app for a third year running at one parish, counting earlier reviews, and no treasurer's name is noted as an examiner's. Nobody accepts a third year if their name, as it is then, was the examiner's for either of the other two. When two spellings count as one name is only tested.
- Nobody is asked for more reviews in a year than their offer then allows, and only they can make or raise it. Someone who lowers it keeps what they have.
- Only a secretary asks, only the person who was asked accepts, and only a serving treasurer of the reviewed parish confirms.
- Nobody asks or withdraws their own parish's reviewer, notes or cancels its outside examiner, or closes or reopens it, even after a handover. They can end a request for it only if its year is over or it's blocked.
- Nobody lowers their own parish's band, for this year or next. Opening a year can take it down only as far as the band that was expected.
- Once its report is in, a review is never removed or given to someone else, and the report is never removed. So it always counts against a swap and a third year running.
- A confirmed review never changes, and nor does a past year's outside examiner who was noted in the app. A report never changes once it's in and its review is confirmed, whichever came first.
- An earlier review opens a band only once a serving treasurer of its parish has confirmed it as it was recorded, and it then never changes or goes. One by an outside examiner opens none.
- Whoever records an earlier review is, at that moment, a secretary who is neither named in it nor from its parish. A treasurer's can't be confirmed if they have joined that parish since. Only such a secretary, or the parish's serving treasurer, removes one that's waiting.
- An earlier review is recorded only for the five years before the district's first, as that then stands, and names another parish's treasurer or someone with no treasurer's name. It never makes a third year running of a review that's accepted, or an examiner who's noted, in the app.
- Only a secretary lets a treasurer in or changes the year, once the first start has set it. A treasurer's parish never changes, and nobody is let in to a closed one.
- Only a secretary sends a reminder, and it's saved under their name. Its review isn't confirmed, is left as it was, and gets no second one that day, by UTC. The last reminder is forgotten when the review is dropped or asked for afresh, and no sooner.

It's also proved that sending a reminder changes none of the app's other records, and is refused for a blocked request. Its email is only written for the reviewer before the report is in, or for a serving treasurer of the parish after. That a fair reminder goes through, and that its email is then sent, is only tested.

**A fair step goes through.** These proofs are about the three mutations themselves, and don't cover a panic or a failed save.
- An eligible treasurer with a free place can be asked for an open parish that has nobody yet, by a secretary who doesn't belong to it. Asking where a blocked request holds the parish or the place is only tested.
- While they're eligible they can accept, and a serving treasurer of the parish can then confirm, from a screen that's up to date. Confirming opens the next band to them.

It's also proved that confirming a treasurer's earlier review opens every band up to one above its own. That a fair one can be recorded and confirmed is only tested.

**Secrets make no difference to what an outsider's queries return,** or to how they're refused. That covers the eight queries that aren't just for secretaries, which are listed by hand in src/secrecy.stet.
- A report, for anyone but its reviewer, the parish's serving treasurers and secretaries.
- A treasurer's saved email address and phone number, for anyone but themselves, secretaries, and the people in an accepted review with them. That review stops counting once it's confirmed and a later year is open.
- A reason for declining, or a review's last reminder, for anyone but secretaries.

Nor does a report make any difference to what goes in a reminder's email, and nor do contact details that its reader may not see. Otherwise those proofs say nothing of mutations, mail or timing. All the proofs take Stet's store and accounts on trust, and they know people only by their accounts.

## What's only tested
- **Long histories.** Four years of drawn steps, with handovers, changes of band, changed offers, earlier reviews, late reports, reminders and reviews given back, are played on the real server and on a plain model of NOTES.md. They have to agree on which steps go through, whom the secretary is offered, and what each person sees of a review.
- **Next year's outlook.** In such histories it's compared with who can really be asked, and accept, once the year is opened. The parishes that it counts as having someone can all be covered together, and those with no warning need no more confirmations for that. On drawn districts where only bands and offers matter, each warning is exact. Elsewhere "Too few to go round" and "Awaits a confirmation" may be too gloomy. "One band short" is tested only on worked examples.
- **The suggestions.** On generated districts they can all be accepted together. Where swaps don't arise, the matching covers as many parishes as trying every plan does. Avoiding swaps may now and then cost it a parish, and the secretary can still choose by hand. A blocked request changes none of them.
- **That a parish can't tell who has been asked,** or whether anyone has, and that no mutation gives away the secrets above. A scene is played twice with only the secret changed, and outsiders then try the routes. `stet test` names the few for which it finds no arguments.
- That only its reviewer, the parish's serving treasurers and secretaries can see an earlier review, which is tested in the same way.
- That an earlier review counts as finished in its own band alone, and stops another first year from being chosen.
- That a newcomer joins the parish that they meant, though it's renamed meanwhile, and that a call about one year is refused in the next.
- That the secretaries' queries refuse everyone else, and the emails.
- A reminder's wording, its refusal when there's nobody to email, and what becomes of one that the mail relay holds up.
- That a refused save changes nothing, and that a secretary from outside a parish can lower its band, close it or withdraw its reviewer.
- The screens, including two people accepting at once, lost replies, stale pages and restarts.

## Finding your way
- src/state.stet has what's saved. rules.stet, review_rules.stet, earlier_rules.stet and reminder_rules.stet have what each change must obey, promises.stet restates the brief for the prover, and access.stet says who sees what.
- src/eligibility.stet decides who may review whom, and suggestions.stet, matching.stet and outlook.stet build on it. Most other files in src/ export what the screens call, as earlier.stet does for reviews from before the app. reminders.stet also writes its own email, and notices.stet has the other news.
- src/secrecy.stet has the proofs about secrets, and secrets.tests the scenes. model.tests is the plain model, which histories.tests and forecasts.tests compare with the server. independence.tests tries the ways round an independent review, and test/releases.stet starts the built server on another release's rows.
- site/src/ is the page, which starts in app.stet. It uses Stet's look, data tables, dialogs, toasts, combobox and icons. The steps and bars are plain CSS, since Stet has no part for charts.
- src/names.stet says when two names are the same. Making it match more names can make older rows break a rule, so keep rules that use it out of `State.invariants`.
- After changing a saved type, run `stet accept` and commit saved/.

## Putting it online
Stet's pages are experimental, and `stet doc KNOWN.pages` lists their known bugs.

For a hosting service, run `stet release --verify --target x86_64-linux-gnu` and then `stet deploy docker`, which adds a Dockerfile and out/backup. Ship everything in out/, and give it these settings. `stet doc DEPLOY BACKUPS` has the rest.
- HOST=0.0.0.0 serves other machines, and PORT is 8080 by default. HOSTS lists the names that people call it by, separated by commas, such as notes.example.com or a router's nas.lan or nas.fritz.box. The server refuses any other, apart from an address or a local name such as localhost.
- STET_BEHIND_PROXY=https says that a proxy in front of it handles TLS. With no proxy, as on a local network, set it to `none`. Passwords and cookies then travel unencrypted.
- DATA is the folder that it saves in, which has to be on a disk that lasts. After the first start, set DATA_THERE=1, so that it won't start empty if that disk is missing. Back it up with `out/backup --from FOLDER --to NEW_FOLDER`, and never with cp.
- ADMIN_EMAIL and ADMIN_PASSWORD add an admin. Use an address that's yours, since its mail can reset the password. If no admin can sign in, a new address adds another.
- SMTP is the mail relay's HOST:PORT, and SMTP_LOGIN is user:password@HOST if it needs a login. MAIL_FROM is the sender's address, and SITE_URL is where a mail's links lead.

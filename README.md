# Who Checks Our Books

Each parish in a district needs an outsider to look over its accounts every year. This web app lets the district's volunteer treasurers do that for one another. The district secretary gets a suggested reviewer for each parish, the reviewer accepts, and the parish confirms when the review is done.

Each parish is in one of four size bands: Small, Medium, Large and Largest. Reviewers start with Small parishes, and each review that's confirmed opens the next band to them. The secretary can see which large parishes will lack anyone eligible next year. Two treasurers never review each other in the same year, and nobody reviews one parish three years running. NOTES.md has the rest of the rules.

## Try it
This example goes from an empty district to one confirmed review and next year's outlook. Start the server in this folder, and leave it running:

    ADMIN_EMAIL=admin@example.com ADMIN_PASSWORD=only-for-trying stet run

When it prints `ready 8080`, open http://127.0.0.1:8080. You'll play three people, so press "Sign out" whenever you change from one to another. Give them all the password `only-for-trying`.

1. **Ann joins.** Press "Create an account", enter ann@example.com, the name Ann and the password, and press "Join". The page then asks for a code. `stet run` prints each email instead of sending it, so look in its terminal for lines like these, each of which starts with the time:

       mail: not sent, to "ann@example.com": "Your code to join"
       mail:   jjz4-u9cd-rqmk

   Enter the code that you got, and press "Join" again. Under "Whose books do you keep?", type Ash. Choose Small, and press "Ask to join".
2. **Bo joins** in the same way, as bo@example.com, for a Small parish called Box.
3. **The admin lets them in.** Sign in as admin@example.com, open "Treasurers", and press "Let in" for each. Then open "Parishes", press "Add a parish", and add Minster as Large.
4. **Ann offers to review.** Under "Your offer", choose "Up to 1 a year", and press "Save my offer".
5. **The admin asks her.** "Parishes" now suggests Ann for Box. Press "Ask".
6. **Ann does the review.** Press "Accept", and open Box under "Whose books you check". Choose "All in order", and press "Hand in my report".
7. **Bo confirms it.** Press "Read the report", then "Confirm it's done", and then "Yes, it's done". That opens the Medium band to Ann.
8. **The admin looks ahead.** "Next year" says "1 of 1 large parish will have nobody eligible." Under Minster it says "One band short: Ann", since she would have to finish a Medium parish first.

Stop the server with Ctrl-C. It saves in the folder data/, so delete that to start again.

## Starting a new district
An admin can do all that a secretary can, and appoints secretaries under Settings. Admins can demote or disable each other. A treasurer is *serving* from when a secretary lets them in until they hand over their parish's books.

**Before you ask anyone, record your *earlier reviews*,** which are those from before you used the app. Until you do, the app takes every reviewer for a beginner, and can't see who has just done two years at a parish.
1. Check the first year under Settings. It starts as last year, and can't be changed while an earlier review is on record.
2. Let your treasurers in, since a review can only be credited to someone who has joined.
3. On each parish's screen, press "Record an earlier review" for each of the five years before that you know of. Another secretary or admin has to record your own parish's, and any that you did.
4. Wait for the parishes to confirm, which opens bands to their reviewers. The Parishes screen lists those that are still waiting.

## Chasing a slow review
Open the review and press "Send a reminder". That emails the reviewer until their report is in, and then the parish's serving treasurers, with the other side's contact details. Someone who hasn't accepted yet gets only the names, unless they're a secretary. Each review gets one reminder a day at most, by UTC, and its screen shows secretaries who sent the last.

## Limits
A request is *blocked* when its reviewer can't accept it any more, as when that would now be a swap.

### Secretaries and their own parishes
- **If your secretary is also a treasurer, appoint a second secretary** from another parish. Nobody can ask or withdraw their own parish's reviewer, choose its outside examiner, record or remove its earlier reviews, close or reopen it, or lower its band. Nor can they let themselves in, or record or undo a handover there, except to record their own. An admin from outside that parish will do as well.
- **Opening a year erases the unanswered requests, and emails nobody.** That goes even for the secretary's own parish, which then has no review for that year. A secretary can also get a request for their parish blocked, by reviewing that person's, and then erase it by asking them for others.

### Concerns can go unseen
- **Nothing points a secretary to a report with concerns,** so they have to open each review. A correction to a report leaves no trace, and sends no email.
- **A parish that's unhappy with a report gets no second reviewer that year.** It can hold off confirming while the reviewer corrects the report, but the review stays on record.

### Ways round the rules
- **A change of name, or calling an earlier review wrong, can get round three years running.** An outside examiner is known only by name, so one who goes by another, or joins and renames themselves, starts afresh. An earlier review that its parish calls wrong stops counting.
- **An outside examiner who joins as a treasurer can end up in a swap** with the parish that they're examining that year, and there's no warning.
- **The app can't know whether a past year's unfinished review was ever done.** Its reviewer can't give it back, but another secretary or admin from outside that parish can withdraw it, after a warning, unless its report is in. It then counts for no rule, so that reviewer could be asked for what is really a third year running. Nobody else can be given that year.
- **An account belongs to one parish for good, and the app can't tell that two accounts are one person.** So watch for that when letting people in. A secretary could even let in a second account of their own. After two parishes merge, a treasurer's old account could even be asked to review their new books. A secretary's or admin's own parish is likewise the one that their account was let in to, if any.
- **A confirmed earlier review can't be put right,** so too large a band on one opens bands to its reviewer for good. And don't record a treasurer who hasn't joined yet as an outside examiner, or it will never open a band to them.

### Screens that can mislead
- **A disabled reviewer still looks at work on the board,** under "Parishes". Nobody else is suggested, and their parishes aren't told, until a secretary withdraws their reviews.
- **Nobody can confirm for a parish with no serving treasurer** until one is let in, though it's still suggested as a step up. A review that's never confirmed goes on sharing contact details, even those of a treasurer who joins years later.
- **The suggestions and the outlook can be wrong about who could help.** "Nobody eligible is free" can show where another plan would cover the parish. "One band short" can name someone for whom it would also be a third year running, and "Nobody is within one band of it" overlooks anyone who is a band short and not offering.
- **The join form can ask for a band and then ignore it,** if a listed parish's name is typed another way. So check the band once you're in.
- **Inviting a secretary again makes them a plain member,** unless the admin chooses the role again.

### Email
- **Mail that's held up for four days is lost.**
- **A known fault: a reminder that's held up still goes for a request that has since been blocked.** It asks them to accept, though they can't. NOTES.md says that it should be dropped.
- **A reminder about an unanswered request links to a screen with no Accept or Decline.** Those are under "My reviews".
- **No secretary is emailed when someone who was turned down applies again.**

## What's proved
In short, it's proved that the record never has a review accepted in the app that's a swap, a third year running or a skipped band, whatever anyone sends and in whatever order. It's proved that each step is taken by the right person, that a confirmed review never changes, and that a fair review can be asked for, accepted and confirmed. It's also proved that the queries which any member can call give no report, contact details or reason for declining to someone who may not see them. That the other queries are for secretaries alone is only tested. So are the suggestions, next year's outlook, the wording and sending of emails, and the screens.

`stet prove` checks the proofs. They are about what's on record, and they take Stet's store and accounts on trust. These gaps apply throughout:
- **The record leaves out what was erased.** That's a review that was given back or withdrawn before any report, which a secretary other than its reviewer can do even in a later year, and an earlier review that was removed or called wrong.
- **People are known only by their accounts,** and outside examiners by their names. Anyone can change their own name. When two spellings count as one name is only tested.
- **Secretaries decide who else is a serving treasurer,** and one can end a fellow treasurer's post by disabling their account. A parish is only their "own" once they've been let in.
- **A parish's band is whatever was entered for it.** The secretary sees a new parish's band when letting its treasurer in.

### The brief's three rules
These hold for every review that's accepted in the app. No change can break them, and a new release won't start on data that does. An earlier review, from before the app, may itself be a swap or part of a long run.
- Two treasurers never review each other in the same year, and nobody reviews their own parish.
- No review is its treasurer's third year running at that parish. Their earlier reviews count, whether confirmed or not.
- Nobody skips a band. To review above the smallest, they need a confirmed review in the band just below, for that year or before. A confirmed earlier review in that band, or any larger one, will do too.

A review for this year is in its parish's band. For a past year, the band that counts is the one saved with the review.

### Rules for every change
These are proved for every change, and checked as each one is saved. A new release doesn't test them on older data, except where it says so.

**Asking, accepting and confirming**
- Only a secretary asks, only the person who was asked accepts, and only a serving treasurer of the reviewed parish confirms.
- Whoever accepts a review is, at that moment, at most one band above the largest that they've been confirmed as finishing. The parish's band for that year then can't change, unless the review is given back or withdrawn.
- Nobody is asked for more reviews in a year than their offer then allows, and only they can make or raise it. Someone who lowers it keeps what they have.
- Once its report is in, a review is never removed or given to someone else, and the report is never removed. So it always counts against a swap and a third year running.
- Once a later year is open, nobody removes a review that they accepted themselves. That another secretary is warned before they do is only tested.
- A confirmed review never changes. Nor does its report, once that's in.

**The district, and your own parish**
- Only a secretary lets a treasurer in or changes the year. A treasurer's parish never changes, and nobody is let in to a closed one.
- Nobody lets themselves in, or undoes their own handover.
- Nobody undoes a handover at their own parish. They can record one there only for themselves, or for someone whose account is disabled. That disabling an account has taken effect is checked on every call, and that the other secretaries are told is only tested.
- Nobody asks or withdraws their own parish's reviewer, notes or cancels its outside examiner, or closes or reopens it, even after a handover. They can end a request for it only if that's blocked or its year is over.
- Nobody lowers their own parish's band, for this year or next. Opening a year can take it down only as far as the band that was expected.

**Outside examiners**
- No parish has both a reviewer and an outside examiner for one year. A new release tests this too.
- No outside examiner is noted for a third year running at one parish, counting earlier reviews. A new release looks only for three years that were noted in the app and spelled exactly alike. That it then refuses to start is only tested.
- Those years also count against a treasurer who has the examiner's name when they accept.
- Nobody is noted as an examiner under a name that a treasurer has then.
- Once a year is over, the examiner who was noted for it never changes.

**Earlier reviews**
- Only a secretary records one, and not if they're named in it or from its parish.
- When it's recorded, it's for one of the five years before the district's first. It names another parish's treasurer, or someone with no treasurer's name.
- It never turns a review that's accepted in the app, or an examiner who's noted there, into a third year running.
- It opens a band only once a serving treasurer of its parish has confirmed it, just as it was recorded. One by an outside examiner opens none.
- One that names a treasurer can't be confirmed if whoever recorded it has since joined that parish.
- While it's waiting, only the parish's serving treasurers, or a secretary who could have recorded it, can remove it. Once it's confirmed, it never changes or goes.

**Reminders**
- Only a secretary sends one, and it's saved under their name.
- It's only for a review that isn't confirmed, and it leaves that review as it was.
- No review has two reminders saved in one day, by UTC. That each sends just one email to each person is only tested, and one that the mail relay holds up can arrive on the same day as the next.
- The last reminder is forgotten when its review is erased or asked for afresh, and no sooner.

It's also proved that pressing "Send a reminder" changes none of the app's other records, and is refused if the request is blocked at that moment. Its email is only written for the reviewer before the report is in, or for a serving treasurer of the parish after.

### A fair step goes through
These don't cover a panic or a failed save.
- A secretary can ask an eligible treasurer who has a free place, for an open parish that has nobody yet and isn't the secretary's own. Where a blocked request holds the parish or the place, that's only tested.
- While they're eligible, that treasurer can accept, and a serving treasurer of the parish can then confirm. Each needs a screen that's up to date.
- Confirming a review opens the next band to its reviewer. Confirming a treasurer's earlier review opens every band up to one above its own.

That a fair reminder goes through and is emailed, and that a fair earlier review can be recorded and confirmed, is only tested.

### Secrets
Someone who may not see one of these secrets gets the same answers, and the same refusals, whatever it says. That's proved for the eight queries that aren't just for secretaries, which are listed by hand in src/secrecy.stet.
- A report is only for its reviewer, the parish's serving treasurers and secretaries.
- A treasurer's saved email address and phone number are only for themselves, secretaries, and the people in an accepted review with them. That review stops counting once it's confirmed and a later year is open.
- A reason for declining, and a review's last reminder, are only for secretaries.

The facts that a reminder's email is written from include nothing that a report says, and no contact details that its reader may not see. Turning those facts into an email, and addressing it, is only tested. These proofs say nothing of other emails, of the replies to mutations, or of timing.

## What's only tested
`stet test` runs the tests, which cover the following.
- **Long histories agree with a model.** Four years of drawn steps, with handovers, changes of band, changed offers, earlier reviews, late reports, reminders and reviews given back, are played on the real server and on a plain model of NOTES.md. They have to agree on which steps go through, whom the secretary is offered, what each person sees of a review, who is offered a button to drop it, and whom each parish's history lists, including its outside examiners.
- **Next year's outlook comes true.** In such histories it's compared with who can really be asked, and accept, once the year is opened. The parishes that it counts as having someone can all be covered together, and those with no warning need no more confirmations for that. On drawn districts where only bands and offers matter, each warning is exact. Elsewhere "Too few to go round" and "Awaits a confirmation" may be too gloomy. "One band short" is tested only on worked examples.
- **The suggestions can all be accepted together,** on generated districts. Where swaps don't arise, the matching covers as many parishes as trying every plan does. Avoiding swaps may now and then cost it a parish, and the secretary can still choose by hand. A blocked request changes none of them. No one suggestion could go to someone else so as to move one more person up, or to spread the work more evenly without moving fewer up. A better plan that needs several changes at once can be missed.
- **A parish can't tell who has been asked,** or whether anyone has, and no mutation gives away the secrets above. A scene is played twice with only the secret changed, and outsiders then try the routes. `stet test` names the few for which it finds no arguments.
- Only its reviewer, the parish's serving treasurers and secretaries can see an earlier review. That's tested in the same way.
- An earlier review counts as finished in its own band alone, and stops another first year from being chosen.
- A newcomer joins the parish that they meant, though it's renamed meanwhile, and a call about one year is refused in the next.
- The secretaries' queries refuse everyone else.
- The emails go to the right people. In drawn histories, each email about a review has to name that review's year.
- A reminder has the right wording, and is refused when there's nobody to email. One that the mail relay holds up is dropped if its review has been withdrawn, or there has been a later reminder.
- A refused save changes nothing, and a secretary from outside a parish can lower its band, close it, withdraw its reviewer, let another secretary in to it, or record and undo its handovers.
- The screens work, including the example under "Try it". They cope with two people accepting at once, lost replies, stale pages and restarts.

## Finding your way
`stet run --watch` serves the app at http://127.0.0.1:8081, and takes each edit while it's open. That and the tests need Node 22.15 or later, and a few tests need Chromium.
- src/state.stet has what's saved. rules.stet and the four files that end in _rules.stet have what each change must obey, promises.stet restates the brief for the prover, and access.stet says who may see and do what.
- src/eligibility.stet decides who may review whom, and suggestions.stet, matching.stet and outlook.stet build on it. three_years.stet counts years running, and three_years_rules.stet says how the rules on those add up.
- Most other files in src/ export what the screens call, as earlier.stet does for reviews from before the app. reminders.stet also writes its own email, and notices.stet has the other news.
- src/secrecy.stet has the proofs about secrets, and secrets.tests the scenes. model.tests is the plain model, which histories.tests and forecasts.tests compare with the server. independence.tests tries the ways round an independent review, and test/releases.stet starts the built server on another release's rows.
- site/src/ is the page, which starts in app.stet. It uses Stet's look, data tables, dialogs, toasts, combobox and icons. The steps and bars are plain CSS, since Stet has no part for charts.
- src/names.stet says when two names are the same. Making it match more names can make older rows break a rule, so keep rules that use it out of `State.invariants`.
- After changing a saved type, run `stet accept` and commit saved/.

## Putting it online
Stet's pages are experimental, and `stet doc KNOWN.pages` lists their known bugs.

For a hosting service, run `stet release --verify --target x86_64-linux-gnu` and then `stet deploy docker`, which adds a Dockerfile and out/backup. Ship everything in out/, and give it these settings. `stet doc DEPLOY BACKUPS` has the rest.
- HOST=0.0.0.0 serves other machines, and PORT is 8080 by default. HOSTS lists the names that people call it by, separated by commas, such as notes.example.com or a router's nas.lan or nas.fritz.box. The server refuses any other, apart from an address or a local name such as localhost.
- STET_BEHIND_PROXY=https says that a proxy in front of it handles TLS. With no proxy, as on a local network, set it to `none`. Passwords and cookies then travel unencrypted.
- DATA is the folder that it saves in, which has to be on a disk that lasts. After the first start, set DATA_THERE=1, so that it won't start empty if that disk is missing. Back it up with `out/backup --from FOLDER --to NEW_FOLDER`, and never with cp.
- ADMIN_EMAIL and ADMIN_PASSWORD add an admin. Use an address that's yours, since its mail can reset the password. If no admin can sign in, a new address adds another.
- SMTP is the mail relay's HOST:PORT, and SMTP_LOGIN is user:password@HOST if it needs a login. MAIL_FROM is the sender's address, and SITE_URL is where a mail's links lead. If SMTP, MAIL_FROM or SITE_URL is missing, the server still starts and takes requests for reviews, but sends no email at all, and nobody can join.

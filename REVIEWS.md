# Reviews

## 2027-01-09, of 3b8284e
I found two small bugs. Nothing saved was lost, nothing panicked, and no stranger got in.

**Tried on the built server:** 400 parishes over four years (1,198 reviews, with no swap or third year, and no screen's query over 0.2 s), 20 pairs accepting each other at once, four reminders at once, a kill and restart each year, strangers, extreme years and the longest report. **Tried in scenes:** control characters in names that get emailed, odd due dates, mail outages, a dialog left open while its review changes, typing carried between screens, a lost reply, a phone's width, and the gaps that README.md and NOTES.md name.

### Bugs, worst first
1. **The suggestions pile work on someone who already has the most.**
   - Input: Ann and Bo keep Large parishes, have finished no review, and each offers four. Add five Small parishes, P1 to P5. Ask Ann for P1, P2 and P3, and open Parishes.
   - Right answer: Bo for both P4 and P5, so that she has three and he has two. NOTES.md says that suggestions "spread the work". P5's own list of candidates also puts Bo first.
   - What it did: suggested Bo for P4 and Ann for P5. That's four for her and one for him.
2. **A held-up reminder is sent for a request that has become blocked.**
   - Input: ask Ann for Box and Bo for Ash. With the mail relay down, remind Ann. Bo accepts, which blocks her request, and then the relay comes back.
   - Right answer: no reminder. NOTES.md drops one "if that person no longer has the next step", and refuses one for a blocked request.
   - What it did: emailed her "Box's 2026 accounts are waiting for you", with "Please accept or decline", though she can't accept.

### For the owner to decide
I saw each of these happen. The written rules allow them or name them as gaps, but they could hurt someone. The worst come first.

**A secretary acting alone**
- **One who is no treasurer can confirm for a parish, by letting themselves in.** The admin applied for Cove, lowered it from Large to Small, asked a beginner, let themselves in, and confirmed her review. Other secretaries get just the usual "A treasurer is waiting to be let in". In a like run, the parish's real treasurer got no email about the newcomer or the confirmation. Should someone else have to let a secretary in?
- **One can keep a report from their own parish's treasurer.** Sam had handed Elm over to Eve. He recorded a handover for her and undid his own. A report with concerns then went to him alone, and he confirmed it. Eve couldn't open it, and nobody was told of the handovers. Should another secretary have to record those?

**Ways round the brief's rules**
- **A third year, by giving back an old review.** Ann accepted Box for 2024 and never reported, and was confirmed for 2025. In 2026 she gave 2024 back, and could then be asked and accept.
- **A third year, by saying that an earlier review is wrong.** Ann was recorded at Box for 2024 and 2025. Box said that 2024 was wrong, and she was asked for 2026 and accepted. Recording 2024 again was then refused.
- **A third year, by a change of name.** Eve was Box's outside examiner for two years, and then joined. She was refused until she renamed herself "Eve B". She accepted, and changed it back.
- **A swap with an examiner who joins.** Eve was noted as Box's examiner, and then let in for Fir. Box's treasurer was offered for Fir with no warning, and accepted.
- **Your own parish, by a second account.** One that was let in for another parish, and also called Ann, accepted Ann's parish.

**Misleading screens and emails**
- **A reminder about an unanswered request links to a screen with no Accept or Decline,** though it says "Please accept or decline". Those are only under My reviews. If the request is blocked, that screen still just says that she "hasn't answered", to her and to secretaries.
- **"One band short" can name someone whom climbing won't help.** Ann had finished Box twice, and Box expected to be Large. The outlook gave her as one band short for it. Only after she finished a Medium parish did it say "Would be a third year running".
- **"Nobody eligible is free" can show where more parishes could be covered.** Ann (of Ash, Large) may do Medium, Cy (of Cedar, Medium) may do Large, and each offers one. Box is Large too. Only Cy for Ash was suggested, and the outlook gave both others "Too few to go round". Yet Cy for Box and Ann for Cedar were both accepted.
- **A parish with no serving treasurer is "Suggested, as a step up",** though nobody there can confirm it.
- **A review that's never confirmed goes on sharing contact details.** Three years on, its reviewer saw those of a new treasurer whom she'd never dealt with.
- **Mail outages.** After four days, a request's email and a reminder were never sent. After one day, the held-up reminder and that day's own reached Ann on the same day.

## 2027-01-09, second review, of a2d699e
I found two more bugs, both in what people are told. Nothing saved was lost, the server never panicked, and no stranger got in. The code hasn't changed since the review above, so its findings still stand.

**Tried on the built server:** upgrades from four earlier releases with mail still queued, a damaged or missing data file, two servers on one folder, the admin settings, two admins demoting each other at once, a relay that refuses or hangs on some addresses, unusual letters in mail, 500 parishes with too few reviewers, and the suggestions for 120 drawn districts against every possible plan. **Tried in scenes:** invitations, the join and earlier-review forms, searching and sorting, double clicks, random clicks, a session that ends during a report, and what each screen and email says after a new year is opened. **Not tried:** `stet deploy docker` and its backup, which this machine lacks.

### Bugs, worst first
1. **A parish's outside examiners vanish from every screen once their year is over, and its history says that nobody has checked its books.**
   - Input: start from 2024. Note J. Finch as Cove's outside examiner for 2024 and for 2025, open 2026, and open Cove's screen as a secretary or as its treasurer.
   - Right answer: "Who has checked these books" lists J. Finch for both years. NOTES.md says that "an earlier year's examiner stays on record", and that list does show an outside examiner from before the app.
   - What it did: said "Nobody has yet." So an examined year looks just like a missed one, and nobody can look up who did it. The same screen then refused J. Finch for 2026, as "their third year running".
2. **Ending an old review sends an email that reads as ending this year's.**
   - Input: Ann accepts Box for 2026, which is left unfinished. Open 2027, and she accepts Box again. A secretary withdraws the 2026 review.
   - Right answer: she's told that it's the 2026 review, as Box's own email says. She's still needed for 2027, and might otherwise not turn up.
   - What it did: emailed her just "You're no longer needed to review Box". If she gives 2026 back instead, the secretary gets "Ann won't be reviewing Box". If Box confirms 2026, she gets "Box has confirmed your review. Thank you!", also with no year.

### For the owner to decide
I saw each of these happen, and none is in the list above. The worst come first.

**A parish can go unchecked**
- **A past year's review can't be given to anyone else.** Ann gave back Box's 2026 review after 2027 was opened. Her dialog said "They'll look for someone else", but both another reviewer and an outside examiner were refused for 2026. Box also dropped off "Left over from earlier years". Should a secretary be able to fill a past year?
- **A secretary can spare their own parish a year's review, by opening the next.** Ann had been asked for Sam's parish, and he opened 2027, which a district on last year's accounts can always do. Her request was erased, neither she nor the admin was emailed, and it can't be undone. Should that need a second secretary?
- **A secretary can get rid of the person who was asked for their own parish.** Sam asked himself for Ann's parish and accepted, which blocked her request for his. He asked her for two others, which erased it, and then gave hers back. No other secretary was emailed, and she wasn't told that the request had gone.
- **A disabled reviewer still looks as if she's at work.** After Ann was disabled, the board still had her as under way for Box and asked for Dale, and suggested nobody for either. Neither parish was emailed.

**Concerns can go unseen**
- **Nothing points a secretary to a report with concerns.** They get no email, and neither the board nor the parish's screen marks it, so they'd have to open every review.
- **A correction leaves no trace, and sends no email.** Ann changed "Concerns to follow up: Cash is missing" to "All in order", and the secretary saw only the second. When she changed one the other way, the parish wasn't emailed.

**Bands**
- **The join form can ask for a band and then ignore it.** St Mary's was listed as Small. Its treasurer typed "St Marys", had to choose a band, and chose Largest. The secretary was shown Small, neither was told of the difference, and a beginner was suggested.
- **One wrong band on an earlier review opens every band for good.** Box, which is Small, was recorded as Largest for 2025, and confirmed it. Ann, who had done nothing else, then accepted a Large parish. README.md says that this can't be put right.

**Smaller things**
- Inviting a secretary again, as for an expired link, makes them a plain member unless the role is chosen again.
- Someone who's turned down is invited to "apply again", but no secretary is emailed when they do.
- The outlook says "Nobody is within one band of it" when the only such person is stopping, though it names those who are experienced enough and not offering.
- With SITE_URL unset, requests and reminders go through but no email is sent. The log's warning speaks only of joining, invitations and passwords.

# Reviews

## 2027-01-09, of 3b8284e
I found two small bugs. Nothing saved was lost, nothing panicked, and no stranger got in.

**Tried on the built server:** 400 parishes over four years (1,198 reviews, with no swap or third year, and no screen's query over 0.2 s), 20 pairs accepting each other at once, four reminders at once, a kill and restart each year, strangers, extreme years and the longest report. **Tried in scenes:** control characters in names that get emailed, odd due dates, mail outages, a dialog left open while its review changes, typing carried between screens, a lost reply, a phone's width, and the gaps that README.md and NOTES.md name.

### Bugs, worst first
1. **The suggestions pile work on someone who already has the most.**
   - Input: Ann and Bo keep Large parishes, have finished no review, and each offers four. Add five Small parishes, P1 to P5. Ask Ann for P1, P2 and P3, and open Parishes.
   - Right answer: Bo for both P4 and P5, so that she has three and he has two. NOTES.md says that suggestions "spread the work". P5's own list of candidates also puts Bo first.
   - What it did: suggested Bo for P4 and Ann for P5. That's four for her and one for him.
2. **A held-up reminder is sent for a request that has become blocked.**
   - Input: ask Ann for Box and Bo for Ash. With the mail relay down, remind Ann. Bo accepts, which blocks her request, and then the relay comes back.
   - Right answer: no reminder. NOTES.md drops one "if that person no longer has the next step", and refuses one for a blocked request.
   - What it did: emailed her "Box's 2026 accounts are waiting for you", with "Please accept or decline", though she can't accept.

### For the owner to decide
I saw each of these happen. The written rules allow them or name them as gaps, but they could hurt someone. The worst come first.

**A secretary acting alone**
- **One who is no treasurer can confirm for a parish, by letting themselves in.** The admin applied for Cove, lowered it from Large to Small, asked a beginner, let themselves in, and confirmed her review. Other secretaries get just the usual "A treasurer is waiting to be let in". In a like run, the parish's real treasurer got no email about the newcomer or the confirmation. Should someone else have to let a secretary in?
- **One can keep a report from their own parish's treasurer.** Sam had handed Elm over to Eve. He recorded a handover for her and undid his own. A report with concerns then went to him alone, and he confirmed it. Eve couldn't open it, and nobody was told of the handovers. Should another secretary have to record those?

**Ways round the brief's rules**
- **A third year, by giving back an old review.** Ann accepted Box for 2024 and never reported, and was confirmed for 2025. In 2026 she gave 2024 back, and could then be asked and accept.
- **A third year, by saying that an earlier review is wrong.** Ann was recorded at Box for 2024 and 2025. Box said that 2024 was wrong, and she was asked for 2026 and accepted. Recording 2024 again was then refused.
- **A third year, by a change of name.** Eve was Box's outside examiner for two years, and then joined. She was refused until she renamed herself "Eve B". She accepted, and changed it back.
- **A swap with an examiner who joins.** Eve was noted as Box's examiner, and then let in for Fir. Box's treasurer was offered for Fir with no warning, and accepted.
- **Your own parish, by a second account.** One that was let in for another parish, and also called Ann, accepted Ann's parish.

**Misleading screens and emails**
- **A reminder about an unanswered request links to a screen with no Accept or Decline,** though it says "Please accept or decline". Those are only under My reviews. If the request is blocked, that screen still just says that she "hasn't answered", to her and to secretaries.
- **"One band short" can name someone whom climbing won't help.** Ann had finished Box twice, and Box expected to be Large. The outlook gave her as one band short for it. Only after she finished a Medium parish did it say "Would be a third year running".
- **"Nobody eligible is free" can show where more parishes could be covered.** Ann (of Ash, Large) may do Medium, Cy (of Cedar, Medium) may do Large, and each offers one. Box is Large too. Only Cy for Ash was suggested, and the outlook gave both others "Too few to go round". Yet Cy for Box and Ann for Cedar were both accepted.
- **A parish with no serving treasurer is "Suggested, as a step up",** though nobody there can confirm it.
- **A review that's never confirmed goes on sharing contact details.** Three years on, its reviewer saw those of a new treasurer whom she'd never dealt with.
- **Mail outages.** After four days, a request's email and a reminder were never sent. After one day, the held-up reminder and that day's own reached Ann on the same day.

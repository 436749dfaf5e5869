# Notes

## Rules that must always hold

### Who reviews whom
These bind what's accepted or noted in the app. An earlier review, from before the app, is recorded
as it happened, but counts toward three years running and the bands.
- Nobody reviews their own parish, even after handing over its books.
- Two treasurers never review each other in the same year, even if both accept at once. That goes
  for their parishes, so it also covers a joint treasurer or a successor.
- Nobody does one parish three years running, as a reviewer, as an outside examiner or as both. A
  review counts from when it's accepted, an examiner by their name, and an earlier review from when
  it's recorded. So an earlier review is refused if it would make a year in the app a third one,
  even if both happen at once.
- A release refuses to start on three years of one outside examiner that are spelled exactly alike,
  but not on older ones that were spelled in different ways.
- Nobody with a treasurer's name is noted or recorded as an outside examiner.
- A reviewer starts with the smallest band, and can go only one band above the largest that they
  have been confirmed as finishing, in the app or before it.
- Nobody is asked for more reviews in a year than they offer, and only they can make or raise that
  offer.
- A parish has at most one reviewer for each year, in the app or before it.
- Once this year's review of a parish is accepted, its band for this year can't change.

### Who decides
- Only a secretary asks someone to review, and only that person can accept.
- Only a serving treasurer of the reviewed parish can confirm that a review is done. Being a
  secretary isn't enough.
- Only a secretary lets a treasurer in, and a treasurer's parish never changes. Nobody becomes a
  serving treasurer by their own act alone.
- Nobody applies for a closed parish, or is let in to one.
- Only a secretary opens a year. The years go forward one at a time.
- Nobody does any of these for their own parish, even after handing over its books. A secretary or
  admin from outside it has to.
  - Ask or withdraw its reviewer. They can end a request for it only by opening a year, or by using
    a blocked one's place.
  - Note or cancel its outside examiner, or record or remove an earlier review of it.
  - Close or reopen it.
  - Lower its band, for this year or next, except by opening a year. An expected band of "The same"
    is this year's.
  - Record or undo a handover, except to record their own. Disabling an account records its handover
    at any parish, since the other secretaries are told.

### What stays on record
- A review can be given back or withdrawn only until its report is in or it's confirmed. It's then
  erased, and counts for no rule. Once a later year is open, nobody removes a review that they
  accepted themselves, even as a secretary.
- A confirmed review never changes or goes, whether it's from the app or before it.
- A report is never removed, and never changes once it's in and its review is confirmed.
- A past year's outside examiner never changes or goes.

### Earlier reviews
- Only a secretary or admin records one, for one of the five years before the district's first.
  That's the earliest year with a review, request or outside examiner made in the app, or else the
  open year. While any earlier review is on record, nobody can choose another first year.
- It names a treasurer of another parish, or an outside examiner. Nobody records or removes one that
  names themselves, in either way.
- Only the parish's serving treasurers confirm it, or say that it's wrong, which removes it.
- It opens a band only once its parish has confirmed it, and only if whoever recorded it is neither
  its reviewer nor from that parish.

### Reminders
- Only a secretary or admin sends a reminder, which they may do even for their own parish.
- No review gets two in one day, by UTC, even if two people press at once. One that's asked for
  afresh starts with none.
- A reminder changes nothing else about a review, so a screen that was opened before it still works.
- Only secretaries see a review's last reminder on its screen. A reminder quotes no report.

### Who sees what
| Person | May see | May do |
|-|-|-|
| A visitor | The sign-in page | Create an account |
| A newcomer | The district's name, its bands, its parishes' names and their own application | Apply as a parish's treasurer |
| A treasurer | Their own offer, progress and reviews, and the reviews of their parish | Offer to review, accept or decline, write a report, raise their parish's band, confirm its reviews, and say that an earlier one is wrong |
| A secretary | Every parish, treasurer, review and report, the suggestions and the outlook | Let other people in as treasurers, keep the list of parishes, ask or withdraw reviewers, record or remove earlier reviews, record or undo handovers, lower bands, send reminders, open the next year, and invite or disable members, within the rules above |
| An admin | What a secretary sees | What a secretary does, and give out roles |

- A secretary can be a treasurer too, and the same rules then apply to them.
- A report or an earlier review is seen only by its reviewer, the serving treasurers of that parish,
  and secretaries.
- A parish's history shows every year in which an outside examiner is on record, to its serving
  treasurers and secretaries alone.
- A treasurer's email address and phone number are seen only by secretaries, and by the people in a
  review that has been accepted: its reviewer, and that parish's serving treasurers. Once it's
  confirmed and a later year is open, a review shows details only to secretaries. That goes for
  emails as well as screens.

## Other rules that a user would notice

### Years and bands
- A year is the year of the accounts, and not the date of the visit. It can be opened once it has
  begun.
- Opening a year gives each parish the band that it expected, and moves the due date on a year.
  Choosing another first year does neither.
- A past year's review that was accepted can still be reported and confirmed. A secretary who began
  to withdraw it before the next year was opened has to press again.
- An offer or a parish's details that were typed before a year was opened aren't saved after it.
  The form starts again, since "this year" and "next year" have moved.
- A review is overdue from the day after the due date, by UTC, or once a later year is open.
- The secretary says what each band means in their district. The outlook's "large parishes" are the
  top two.
- A band opens as soon as the review is confirmed, so someone can climb more than one in a year.

### Finding a reviewer
- A treasurer offers up to four reviews a year. The offer stands until they change it or their last
  year passes.
- A secretary may ask two treasurers to review each other, after a warning. Once one accepts, the
  other's request is blocked, and that parish needs a reviewer again. The app never suggests this.
- A blocked request uses no place. It's erased, with no email, if its parish is given someone else
  or its place is needed for another request. Until then it can come back to life.
- Suggestions cover parishes before all else, the larger first. Someone who would move up is
  preferred for the one review that does it. Otherwise they spread the work, counting what each
  person holds this year, apart from blocked requests, as well as what's suggested for them.
  They leave out anyone who has declined that parish this year, though they can be asked by hand.
- A secretary sees the suggestion and the candidates for their own parish, but "Ask all suggested"
  leaves it out.
- A parish learns who its reviewer is when they accept. A reason for declining stays on that
  parish's screen, for secretaries. It's the person's latest for that year.
- A secretary can note an outside examiner for a parish's year, as when nobody is eligible. They're
  listed among the parish's reviews, newest first, unless cancelled. An outside examiner earns no
  band, in the app or before it, even on becoming a treasurer.
- The outlook counts only those who are offering for next year. It expects a request for someone's
  second year at a parish to be accepted, and doesn't count on anyone climbing during next year.
  A parish also "awaits a confirmation" if those who are eligible now are needed elsewhere, or if it
  depends on an earlier review that's waiting.

### Reports
- A report is optional, and can be corrected until the parish confirms. One that isn't "All in
  order" needs notes. Its form warns that the review then can't be given back or withdrawn.
- A parish may confirm before the report is in. Its reviewer can then hand in a first report, in any
  year, and the form warns that it can't be corrected.

### Earlier reviews
- One can be recorded for a closed parish, and can name someone who isn't serving or offering. Its
  band is the parish's then, and leaves today's alone. It uses no place in an offer, takes no
  report, shares no contact details, is never overdue, and has no screen of its own.
- If whoever recorded one then joins that parish, a waiting one that names a treasurer has to be
  recorded afresh by someone else. A confirmed one still counts.
- The first year goes by what's on record now, which leaves out a request that lapsed or was dropped.
  If a year ends with nothing on record, the five years move on by one. Earlier reviews stay.

### Treasurers and parishes
- A parish may have several serving treasurers. One who has handed over may go on reviewing.
- Applying for a parish that's listed joins it, and leaves its band alone. Names are compared
  without their capitals, spacing and punctuation.
- If a parish closes while someone waits, their application stays. They can be turned down, apply
  for another, or be let in once it's reopened.
- A closed parish keeps its history. It can't be closed while this year's review is only asked for
  or accepted. A reported one can still be confirmed.
- A secretary may disable even their own parish's reviewer. Disabling an account ends its offer, and
  enabling it again restores neither the offer nor the post.

### Email
- People are emailed when they're let in, asked, withdrawn or confirmed, and when their parish's
  reviewer accepts, reports or leaves. Secretaries hear of a newcomer. Whoever asked hears of a
  refusal, if they're still a secretary.
- When an account is disabled, every other secretary and admin is emailed, naming both people.
- A parish's serving treasurers are emailed when an earlier review is recorded, its reviewer when
  it's confirmed, and whoever recorded it when it's called wrong. Removing one sends no email.
- Any review that isn't confirmed can be sent a reminder, in any year, and none is sent
  automatically. It says who sent it, and gives any due date if the review is for the open year. One
  about an unanswered request says to accept in order to get in touch.
- A reminder is refused for a blocked request, a disabled reviewer, or a parish with no serving
  treasurer whose account is enabled, if it would go to them. A refusal doesn't use up the day.
- A reminder that the mail relay holds up is written when it's finally sent. It's dropped if that
  person no longer has the next step, as when their request is blocked, or there has been a later
  reminder.

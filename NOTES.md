# Notes

## Open questions
There are none.

## Rules that must always hold

### Who reviews whom
These bind what's accepted or noted in the app. An earlier review, from before the app, is recorded
as it happened, but counts toward three years running and the bands.
- Nobody reviews their own parish, even after handing over its books.
- Two treasurers never review each other in the same year, even if both accept at once. That goes
  for their parishes, so it also covers a joint treasurer or a successor.
- Nobody reviews one parish three years running. A review counts from when it's accepted.
- Nor does an outside examiner, by their name, and those years still count if they become a
  treasurer. An earlier year's examiner stays on record. A release refuses to start on three years
  that are spelled exactly alike, but not on older ones that were spelled in different ways.
- Nobody with a treasurer's name is noted as an outside examiner.
- A reviewer starts with the smallest band, and can go only one band above the largest that they
  have been confirmed as finishing, in the app or before it.
- Nobody is asked for more reviews in a year than they offer, and only they can make or raise that
  offer.
- A parish has at most one reviewer for each year.
- Once this year's review of a parish is accepted, its band for this year can't change.

### Who decides
- Only a secretary asks someone to review, and only that person can accept.
- Nobody asks or withdraws their own parish's reviewer, notes or cancels its outside examiner, or
  closes or reopens it, even after handing over its books. Another secretary or admin has to.
- Nobody lowers their own parish's band, for this year or next, except by opening a year. Only a
  secretary or admin from outside that parish can. An expected band of "The same" is this year's.
- Only a serving treasurer of the reviewed parish can confirm that a review is done. A secretary
  never confirms for a parish.
- A review whose report has been handed in is never removed, in any year, and nor is its report. It
  always counts against a swap and a third year running.
- Once a later year is open, nobody removes a review that they accepted themselves, even as a
  secretary.
- A confirmed review is never changed or removed. A report never changes once it's in and its
  review is confirmed.
- Only a secretary lets a treasurer in, and a treasurer's parish never changes.
- Nobody becomes a serving treasurer by their own act alone. Another secretary or admin has to let
  a secretary or admin in.
- Nobody records or undoes a handover at their own parish, even after handing over, except to record
  their own. Disabling an account still records its handover, since the other secretaries are told.
- Nobody applies for a closed parish, or is let in to one.
- Only a secretary opens a year. The years go forward one at a time.

### Earlier reviews
- Only a secretary or admin records one, for one of the five years before the district's first.
  That's the earliest year with a review, request or outside examiner made in the app, or else the
  open year. While any earlier review is on record, nobody can choose another first year.
- It names a treasurer of another parish, or an outside examiner whose name is no treasurer's. A
  parish has at most one for each year.
- Nobody records or removes one for their own parish, or one that names themselves, whether by their
  account or as an outside examiner.
- It counts toward three years running from when it's recorded. It's refused if that would make a
  third year running of a review accepted in the app, or of an outside examiner noted there, even
  if both happen at once.
- Only the parish's serving treasurers confirm it, or say that it's wrong, which removes it.
- It opens a band only once its parish has confirmed it, and only if whoever recorded it is neither
  its reviewer nor from that parish. It's then never changed or removed.

### Reminders
- Only a secretary or admin sends a reminder, which they may do even for their own parish.
- No review gets two in one day, by UTC, even if two people press at once. One that's asked for
  afresh starts with none.
- A reminder changes nothing else about a review, so a screen that was opened before it still works.
- Only secretaries see a review's last reminder on its screen. A reminder quotes no report.

### Who sees what
| Person | May see | May do |
|-|-|-|
| A visitor | The sign-in page | Create an account |
| A newcomer | The district's name, its bands, its parishes' names and their own application | Apply as a parish's treasurer |
| A treasurer | Their own offer, progress and reviews, and the reviews of their parish | Offer to review, accept or decline, write a report, raise their parish's band, confirm its reviews, and say that an earlier one is wrong |
| A secretary | Every parish, treasurer, review and report, the suggestions and the outlook | Let other people in as treasurers, keep the list of parishes, ask or withdraw reviewers, record or remove earlier reviews, record or undo handovers and lower bands for parishes other than their own, record their own handover, send reminders, open the next year, and invite or disable members |
| An admin | What a secretary sees | What a secretary does, and give out roles |

- A report or an earlier review is seen only by its reviewer, the serving treasurers of that parish,
  and secretaries.
- A parish's history shows every year in which an outside examiner is on record, to its serving
  treasurers and secretaries alone.
- A treasurer's email address and phone number are seen only by secretaries, and by the people in a
  review that has been accepted: its reviewer, and that parish's serving treasurers. Once it's
  confirmed and a later year is open, a review shows details only to secretaries. That goes for
  emails as well as screens.
- A secretary can be a treasurer too, and the same rules then apply to them.

## Other rules that a user would notice
- A year is the year of the accounts, and not the date of the visit.
- A new district starts with last year's accounts. A year can be opened once it has begun.
  Choosing another first year, before any review, leaves each parish's two bands as they are.
- There are four bands: Small, Medium, Large and Largest. The secretary says what each one means in
  their district. The outlook's "large parishes" are the top two.
- A secretary can note an outside examiner for a parish's year, as when nobody is eligible. That
  earns nobody a band. They're listed among the parish's reviews, newest first, unless cancelled.
- Opening a year ends the unanswered requests, gives each parish the band that it expected, and moves
  the due date on a year. A review that was accepted can still be confirmed afterward.
- An offer or a parish's details that were typed before a year was opened aren't saved after it.
  The form starts again, since "this year" and "next year" have moved.
- A review is overdue from the day after the due date, by UTC, or once a later year is open.
- A band opens as soon as the review is confirmed, so someone can climb more than one in a year.
- A treasurer offers up to four reviews a year. The offer stands until they change it or their last
  year passes. Lowering it cancels nothing.
- A blocked request uses no place, and changes no suggestion. It's erased, with no email, if its
  parish is given someone else or its place is needed for another request. Until then it can come
  back to life.
- A secretary sees the suggestion and the candidates for their own parish, but "Ask all suggested"
  leaves it out. They still end a request for it by opening a year, or by using a blocked one's place.
- A secretary may ask two treasurers to review each other, after a warning. Once one accepts, the
  other's request is blocked, and that parish needs a reviewer again. The app never suggests this.
- Suggestions cover parishes before all else, the larger first. Someone who would move up is
  preferred for the one review that does it. Otherwise they spread the work, counting what each
  person holds this year, apart from blocked requests, as well as what's suggested for them.
  They leave out anyone who has declined that parish this year, though they can be asked by hand.
- A parish learns who its reviewer is when they accept. Only secretaries see a reason for declining,
  which stays on that parish's screen. It's the person's latest for that year.
- A review can be given back or withdrawn until its report is in, as the report's form warns. It's
  then erased, and counts for no rule. Once a later year is open, its reviewer can still report and
  the parish confirm, but only another secretary, from outside that parish, can withdraw it. They're
  warned first, and one who began before that year was opened has to press again.
- A report is optional, and can be corrected until the parish confirms. It opens no band by itself.
  One that isn't "All in order" needs notes.
- A parish may confirm before the report is in. Its reviewer can then hand in a first report, in any
  year, and the form warns that it can't be corrected. The review stays confirmed.
- An earlier review can be recorded for a closed parish, and can name someone who isn't serving or
  offering. Its band is the parish's then, and leaves today's alone. It uses no place in an offer,
  takes no report, shares no contact details, is never overdue, and has no screen of its own.
- If whoever recorded an earlier review then joins that parish, one that names a treasurer and is
  still waiting can't be confirmed, so someone else records it afresh. A confirmed one still counts.
- The first year goes by what's on record now, which leaves out a request that lapsed or was dropped.
  If a year ends with nothing on record, the five years move on by one. Earlier reviews stay.
- A confirmed earlier review opens every band up to one above its own, but counts as finished in its
  own alone. An outside examiner earns nothing by one, even on becoming a treasurer. In the outlook,
  a waiting one is like a review that awaits a confirmation.
- The outlook counts only those who are offering for next year. It expects a request for someone's
  second year at a parish to be accepted, and doesn't count on anyone climbing during next year.
  A parish also "awaits a confirmation" if those who are eligible now are needed elsewhere.
- A parish may have several serving treasurers. One who has handed over may go on reviewing.
- Applying for a parish that's listed joins it, even if it's renamed meanwhile, and leaves its band
  alone. Names are compared without their capitals, spacing and punctuation.
- If a parish closes while someone waits, their application stays. They can be turned down, apply
  for another, or be let in once it's reopened.
- A closed parish keeps its history. It can't be closed while this year's review is only asked for
  or accepted. A reported one stays, and can still be confirmed.
- Disabling an account ends its offer and records a handover. Its reviews stay, for a secretary to
  withdraw unless they're reported. Enabling it again restores neither the offer nor the post.
- A secretary may disable even their own parish's reviewer. Whenever an account is disabled, every
  other secretary and admin is emailed, naming both people.
- People are emailed when they're let in, asked, withdrawn or confirmed, and when their parish's
  reviewer accepts, reports or leaves. Secretaries hear of a newcomer, and whoever asked hears of a
  refusal. Every email about a review names its year.
- A parish's serving treasurers are emailed when an earlier review is recorded, its reviewer when
  it's confirmed, and whoever recorded it when it's called wrong. Removing one sends no email.
- Any review that isn't confirmed can be sent a reminder, in any year, and none is sent
  automatically. It goes to the reviewer until the report is in, and then to each serving treasurer.
- A reminder gives the other side's names, email addresses and any phone numbers, who sent it, and
  any due date if the review is for the open year. One about an unanswered request gives just the
  treasurers' names, unless its reader is a secretary, and says to accept for the rest.
- A reminder is refused for a blocked request, a disabled reviewer, or a parish with no serving
  treasurer whose account is enabled, if it would go to them. A refusal doesn't use up the day.
- A reminder that the mail relay holds up is written when it's finally sent. It's dropped if that
  person no longer has the next step, or there has been a later reminder.

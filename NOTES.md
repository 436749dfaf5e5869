# Notes

## Open questions
The brief is silent on these. Each says what the app does until the owner decides.

1. **Does experience from before the app count?** It doesn't. Everyone starts with the smallest
   band, and the three-year rule knows only the reviews that are on record here. A district can
   start up to three years back, and go through those years in the app, to get them on record.
2. **What is "the same year"?** It's the year of the accounts, and not the date of the visit. The
   secretary opens each year in turn.
3. **Can a treasurer move to another parish?** Not on the same account. An account belongs to one
   parish for good, so that nobody can get round a rule by moving. The app can't tell that two
   accounts are one person, so the secretary has to watch for that when letting people in.
4. **How many bands are there?** Four: Small, Medium, Large and Largest. The secretary says what
   each one means in their district.

## Rules that must always hold

### Who reviews whom
- Nobody reviews their own parish, even after handing over its books.
- Two treasurers never review each other in the same year, even if both accept at once. That goes
  for their parishes, so it also covers a joint treasurer or a successor.
- Nobody reviews one parish three years running. A review counts from when it's accepted.
- A reviewer starts with the smallest band, and can go only one band above the largest that they
  have been confirmed as finishing.
- A parish has at most one reviewer for each year.
- Once this year's review of a parish is accepted, its band for this year can't change.

### Who decides
- Only a secretary asks someone to review, and only that person can accept.
- Only a serving treasurer of the reviewed parish can confirm that a review is done.
- A confirmed review is never changed or removed, and nor is its report.
- Only a secretary lets a treasurer in, and a treasurer's parish never changes.
- Only a secretary opens a year. The years go forward one at a time.

### Who sees what
| Person | May see | May do |
|-|-|-|
| A visitor | The sign-in page | Create an account |
| A newcomer | The district's name, its bands, its parishes' names and their own application | Apply as a parish's treasurer |
| A treasurer | Their own offer, progress and reviews, and the reviews of their parish | Offer to review, accept or decline, write a report, set their parish's band, and confirm its review |
| A secretary | Every parish, treasurer, review and report, the suggestions and the outlook | Let treasurers in, keep the list of parishes, ask or withdraw reviewers, open the next year, and invite or disable members |
| An admin | What a secretary sees | What a secretary does, and give out roles |

- A report is seen only by its reviewer, the serving treasurers of that parish, and secretaries.
- A treasurer's email address and phone number are seen only by secretaries, and by the other side
  of a review that has been accepted.
- A secretary can be a treasurer too, and the same rules then apply to them.

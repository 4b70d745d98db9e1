# Reviews

## 2027-01-09, at 1406fdb
One bug was found, and it needs a large file. No wrong count, lost trip or leak was seen.

In the cases below Ann lives in AE, and times are local. "France from A to B" is AE at 02:00 to FR
13:00 on A, and FR at 10:00 to AE 23:50 on B. The US is America/New_York.

### Bug: on a large file, a trip with a borderline connection gets 422 and can't be saved
**Input.** The file is within every quota, and is entered in this order:
1. 2,400 day trips to France (AE 02:00 to FR 13:00, and FR 14:00 to AE 23:50), on 2027-01-01 and
   every fourth day before it.
2. Twenty rules, all with `counts_transit` false. One is a minimum of 330 days outside the US in 12
   months. The rest are for partial days in the 29 Schengen countries: one of 90 in 180 days, and 18
   of 3,000 in 120 months.
3. AE 2029-04-01T23:00 to US 04-02T06:00, and US 05-04T22:00 to AE 05-05T19:00. Then France from
   2029-05-06 to 08-03. Both get 201, and they use up the first two rules.

The trip is AE 2029-09-10T08:00 to US 14:00, transit; US 16:30 to FR 09-11T05:30; and FR 09-14T10:00
to AE 23:00. With its flights, the connection takes 23.5 hours in summer and 24.5 in winter.

| Request | Right answer | What it got |
|-|-|-|
| The assistant books it | 409 and a decision, since it's over 90 in 180 | 422 `over_cpu` |
| The adviser books it, with `"override": {"trips_at_risk": []}` | 201, since it overlaps nothing and puts no trip at risk | 422 `over_cpu` |
| The adviser overrides it with the landing in France at 04:30, which gets 201. The assistant then changes the landing to 05:30, and the way home to 09-13 | 200, by rule 10 in NOTES.md, since it adds no day | 422 `over_cpu` |

Nothing is saved, and the message says "ask for less at once", which the caller can't do. Each try
takes a second. `POST …/checks` does answer for the same trip, in 2 s, with an earliest departure of
2030-03-30. With the landing at 04:30, the override takes 0.07 s.

That was with `stet build` on an idle machine, and on three files out of three. It also happened
with 600, 1,000 and 1,500 day trips, but not with 300 and five rules (0.2 s). When all 19 maximums
were 90 in 180 days, and the 2,400 trips were to Oman, it just got through, in 0.9 s. In a like
case, another member's write to another file waited 0.9 s behind the refused one.

### For the owner to decide
Each of these was tried. The first two aren't settled anywhere.
1. **Should only the adviser change the purpose of a trip that has begun?** Under a rule of 10 work
   days in GB in the year from April 6, Ann worked there from 2026-06-01 to 06-10. Work from
   2027-02-01 to 02-10 got 409. Her assistant changed June to `family` (200), and February then got
   201. So she works 20 days with no override, and her adviser isn't told. This is the open question
   in NOTES.md.
2. **Should a refused change to a trip that has begun give an earliest departure?** It gives one
   that leaves out the days already spent. Under 10 partial days in 180, on 2027-01-09, Ann has
   France from 01-05 to 01-10, and Britain from 01-12 to 01-13. A change of France to end on 01-13
   got 409, with an `earliest_departure` of 01-14. Moving the trip to that date got 403 for the
   assistant, and booking it as a new trip got 409, with 15 days. The adviser could move it, which
   erased the days that she had spent. An earlier ticket kept this field as it was, so it isn't
   listed as a bug.

These are documented, and can leave a client over a limit with no warning:

3. **A bare date can hide a lost day.** Under the minimum above, AE 2029-06-02T08:00 to US 14:00,
   transit, and US 18:00 to GB "2029-06-03" lost no date. With the real landing, at 09:00, it lost
   two. Only the connection's own two times have to be given.
4. **So can a time that the clocks repeat.** A connection in France from 2029-10-27T03:00 to
   10-28T02:30 was confirmed under a limit of 0 days. If that's the second 02:30, it's 24.5 hours
   and two days, and there's no way to say so.
5. **A new minimum may name no trip, though it's missed.** Ann has AE 2028-06-01T23:00 to US 06-02,
   and US 07-05T22:00 to AE 07-06. Saving the minimum above gave no `trips_at_risk`, and the trip
   has no `over_limit`. Only the count shows it, with `days_left` -1.
6. **A sea voyage counts as full days outside.** Twelve days from GB to BS left `days_outside` at
   365. So does any travel that isn't entered.
7. **An override doesn't name an earlier trip in the same year.** Under 10 days a calendar year,
   with 8 booked in June, an override of 5 in September named no trip, and June shows no
   `over_limit`.

These are documented, and give a date or a reply that the caller can't rely on:

8. **The earliest departure isn't always the earliest.** With a trip that gets home on 2029-06-05 at
   06:00, an evening departure was told 06-06, though 06-05 fits. Under a limit of 0 days, a
   connection of exactly 24 hours was told null, though it fits on 2030-03-30, as the clocks change.
9. **`leave_by` and the earliest return may be refused when they're booked.** A `leave_by` on the
   date that the next trip leaves got 409. After 35 lost dates from 2029-06-01, the earliest return
   to the US was 2030-06-01, and an overnight flight that lands then didn't fit.
10. **A stranger who knows a member's id can spoil their retries.** One put an assistant on a file of
    their own, unasked, and deleted it. The assistant's retry of a booking for Ann then got 409
    `already_done`, in place of its 201.

### What else was tried
- About 21,000 drawn bookings and changes on 1,700 files, against a separate model in Python with
  its own time zones. They had every kind of rule and period, both purposes, overrides, clock
  changes, leap days and the date line. The statuses, fullest windows, trips at risk, earliest
  returns and counts all agreed. So did the earliest departures, but for one that's like item 8.
  `leave_by` is proved, and was only tried by hand.
- A stranger and an assistant on ten routes, a repeated `Idempotency-Key` before and after a kill,
  twelve callers after the last days at once, twelve with one key, and a list of 253 files by pages.
- Times with offsets, `T24:00`, week dates and other spellings, misspelled and repeated fields, odd
  names and ids, and trips on the first and last days of the century.
- On a file of 2,400 trips and 20 rules: a tour of 50 legs (0.6 s), and a year mistyped by 60. An
  override that names 1,200 trips was saved, and its repeat got 409 `already_done`, since the 4 MB
  reply isn't kept.

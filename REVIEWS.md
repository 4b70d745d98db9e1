# Reviews

## 2027-01-09, at 1406fdb
One bug was found, and it needs a large file. No wrong count, lost trip or leak was seen.

In the cases below Ann lives in AE, and times are local. "France from A to B" is AE at 02:00 to FR
13:00 on A, and FR at 10:00 to AE 23:50 on B. The US is America/New_York.

### Bug: on a large file, a trip with a borderline connection gets 422 and can't be saved
**Input.** The file is within every quota, and is entered in this order:
1. 2,400 day trips to France (AE 02:00 to FR 13:00, and FR 14:00 to AE 23:50), on 2027-01-01 and
   every fourth day before it.
2. Twenty rules, all with `counts_transit` false. One is a minimum of 330 days outside the US in 12
   months. The rest are for partial days in the 29 Schengen countries: one of 90 in 180 days, and 18
   of 3,000 in 120 months.
3. AE 2029-04-01T23:00 to US 04-02T06:00, and US 05-04T22:00 to AE 05-05T19:00. Then France from
   2029-05-06 to 08-03. Both get 201, and they use up the first two rules.

The trip is AE 2029-09-10T08:00 to US 14:00, transit; US 16:30 to FR 09-11T05:30; and FR 09-14T10:00
to AE 23:00. With its flights, the connection takes 23.5 hours in summer and 24.5 in winter.

| Request | Right answer | What it got |
|-|-|-|
| The assistant books it | 409 and a decision, since it's over 90 in 180 | 422 `over_cpu` |
| The adviser books it, with `"override": {"trips_at_risk": []}` | 201, since it overlaps nothing and puts no trip at risk | 422 `over_cpu` |
| The adviser overrides it with the landing in France at 04:30, which gets 201. The assistant then changes the landing to 05:30, and the way home to 09-13 | 200, by rule 10 in NOTES.md, since it adds no day | 422 `over_cpu` |

Nothing is saved, and the message says "ask for less at once", which the caller can't do. Each try
takes a second. `POST …/checks` does answer for the same trip, in 2 s, with an earliest departure of
2030-03-30. With the landing at 04:30, the override takes 0.07 s.

That was with `stet build` on an idle machine, and on three files out of three. It also happened
with 600, 1,000 and 1,500 day trips, but not with 300 and five rules (0.2 s). When all 19 maximums
were 90 in 180 days, and the 2,400 trips were to Oman, it just got through, in 0.9 s. In a like
case, another member's write to another file waited 0.9 s behind the refused one.

### For the owner to decide
Each of these was tried. The first two aren't settled anywhere.
1. **Should only the adviser change the purpose of a trip that has begun?** Under a rule of 10 work
   days in GB in the year from April 6, Ann worked there from 2026-06-01 to 06-10. Work from
   2027-02-01 to 02-10 got 409. Her assistant changed June to `family` (200), and February then got
   201. So she works 20 days with no override, and her adviser isn't told. This is the open question
   in NOTES.md.
2. **Should a refused change to a trip that has begun give an earliest departure?** It gives one
   that leaves out the days already spent. Under 10 partial days in 180, on 2027-01-09, Ann has
   France from 01-05 to 01-10, and Britain from 01-12 to 01-13. A change of France to end on 01-13
   got 409, with an `earliest_departure` of 01-14. Moving the trip to that date got 403 for the
   assistant, and booking it as a new trip got 409, with 15 days. The adviser could move it, which
   erased the days that she had spent. An earlier ticket kept this field as it was, so it isn't
   listed as a bug.

These are documented, and can leave a client over a limit with no warning:

3. **A bare date can hide a lost day.** Under the minimum above, AE 2029-06-02T08:00 to US 14:00,
   transit, and US 18:00 to GB "2029-06-03" lost no date. With the real landing, at 09:00, it lost
   two. Only the connection's own two times have to be given.
4. **So can a time that the clocks repeat.** A connection in France from 2029-10-27T03:00 to
   10-28T02:30 was confirmed under a limit of 0 days. If that's the second 02:30, it's 24.5 hours
   and two days, and there's no way to say so.
5. **A new minimum may name no trip, though it's missed.** Ann has AE 2028-06-01T23:00 to US 06-02,
   and US 07-05T22:00 to AE 07-06. Saving the minimum above gave no `trips_at_risk`, and the trip
   has no `over_limit`. Only the count shows it, with `days_left` -1.
6. **A sea voyage counts as full days outside.** Twelve days from GB to BS left `days_outside` at
   365. So does any travel that isn't entered.
7. **An override doesn't name an earlier trip in the same year.** Under 10 days a calendar year,
   with 8 booked in June, an override of 5 in September named no trip, and June shows no
   `over_limit`.

These are documented, and give a date or a reply that the caller can't rely on:

8. **The earliest departure isn't always the earliest.** With a trip that gets home on 2029-06-05 at
   06:00, an evening departure was told 06-06, though 06-05 fits. Under a limit of 0 days, a
   connection of exactly 24 hours was told null, though it fits on 2030-03-30, as the clocks change.
9. **`leave_by` and the earliest return may be refused when they're booked.** A `leave_by` on the
   date that the next trip leaves got 409. After 35 lost dates from 2029-06-01, the earliest return
   to the US was 2030-06-01, and an overnight flight that lands then didn't fit.
10. **A stranger who knows a member's id can spoil their retries.** One put an assistant on a file of
    their own, unasked, and deleted it. The assistant's retry of a booking for Ann then got 409
    `already_done`, in place of its 201.

### What else was tried
- About 21,000 drawn bookings and changes on 1,700 files, against a separate model in Python with
  its own time zones. They had every kind of rule and period, both purposes, overrides, clock
  changes, leap days and the date line. The statuses, fullest windows, trips at risk, earliest
  returns and counts all agreed. So did the earliest departures, but for one that's like item 8.
  `leave_by` is proved, and was only tried by hand.
- A stranger and an assistant on ten routes, a repeated `Idempotency-Key` before and after a kill,
  twelve callers after the last days at once, twelve with one key, and a list of 253 files by pages.
- Times with offsets, `T24:00`, week dates and other spellings, misspelled and repeated fields, odd
  names and ids, and trips on the first and last days of the century.
- On a file of 2,400 trips and 20 rules: a tour of 50 legs (0.6 s), and a year mistyped by 60. An
  override that names 1,200 trips was saved, and its repeat got 409 `already_done`, since the 4 MB
  reply isn't kept.

## 2027-01-09, a second review, at 6344a83
No new bug was found. This review looked where the one above didn't, and uses its conventions. The
code hasn't changed since, so that review's bug is still open. On a file of just two trips and 20
rules, a like booking took 0.8 s, but did get its 409.

### For the owner to decide
Each of these was tried. The numbers go on from the list above. The first three aren't settled
anywhere.

11. **Is a stop a connection if the client flies straight back home?** Under 10 work days a year in
    GB, with `counts_transit` false, the assistant booked 20 weekly work trips: AE 02:00 to GB
    07:00, transit, and GB 22:00 to AE 08:00 the next day. Each got 201, and the count showed 0
    days, with 10 left. So one mark on a leg hides a day's work, with no override.
12. **Should an override hold only for the overstay that the adviser saw?** Under 10 days in 180,
    France from 2029-06-01 to 06-11 got 409, with 11 days. The assistant then booked France from
    05-01 to 05-10. The adviser's override, with no trip at risk as the refusal had said, got 201
    with 21 days. Its reply shows that, but the trip is saved by then.
13. **Should `requested_by` be whoever last changed the trip?** The adviser booked a trip by an
    override, and the assistant corrected its purpose. It's now listed as `overridden` and requested
    by the assistant. Neither README.md nor NOTES.md describes that field.

These follow from what's documented:

14. **Under a minimum, `leave_by` can be a day too late for a flight home.** Ann has 330 days
    outside the US in 12 months. She lands there on 2029-06-01, goes on to Toronto on 06-10, and
    flies home from there. Her `leave_by` for the US was 07-05, since the hop to Toronto lands on the
    date that it leaves. Changing the trip to US 07-05T11:00 to AE 07-06T08:00 got 409, with 36 dates
    lost of 35. Rule 5 in NOTES.md promises more than this, though README.md gives the method.
15. **A bare date is taken to have happened at 00:00.** On 2027-01-09, Ann is in France and due to
    leave on "2027-01-09". Her assistant's change to 01-11 got 403, though it got 200 when the
    flight was saved as 22:00. A trip that leaves on 2029-06-10 at 02:00 was confirmed beside one
    that gets home on "2029-06-10", at whatever hour that really is. And a landing in EG on
    "2029-04-27" got 400, as a time that the clocks skip, though the caller gave no time.
16. **The earliest departure can pass over a whole season.** Under the same minimum, Ann has lost
    2029-01-01 to 02-04. The trip is AE 02:00 to FR 13:00; the next day FR 08:00 to US 11:00,
    transit; and US 13:00 to AE 10:30 the day after. Asked for 06-01, it was told 12-31. But it fits
    on 10-28, since the connection is under 24 hours in winter. This is item 8, for months and not a
    day.

This one is the store's way of starting:

17. **After a crash, a data file that's been cut short is taken as it is.** The server was killed
    with 100 confirmed trips, and its journal was cut in half, as by a copy that didn't finish. It
    started with 43 trips, and the only sign was a log line about 237 bytes. After a clean stop, the
    same cut was refused.

### What else was tried
- **Upgrades.** Data from three older releases (99aeadb, 6964101 and 58303fe) gave the same lists,
  decision, sessions and retry. Each of them refused to start once a rule had had a purpose, and
  going forward again lost nothing.
- **The data folder.** Each file cut, emptied, removed or with a bit flipped, which lost trips only
  in item 17. A second server on it, a link to it, and the folder replaced in use, which got 503.
  Eight kills while eight callers were booking lost none of 1,986 confirmed trips.
- **`leave_by`, by asking for it.** For about 18,000 drawn stops on 900 files, a flight home on that
  date and on the next was checked. The next date never fitted, and for a trip's first stop the date
  itself broke none of that country's rules, except where a minimum's way out differed as in item 14.
- **All 418 time zones,** with connections of 24 hours and a minute less across each clock change in
  eight years from 2000 to 2099, against Python. Seven zones differed, in Canada, Cuba, Morocco and
  Western Sahara, and only from late 2026 on. The program's tz database (2026f) is newer than the
  one compared with (2025b), so that's taken to be the cause.
- **The past, on the real clock:** an assistant's changes just before a trip left, in the air, and
  just after it landed.
- **A file of 2,470 trips** under five sets of 20 rules, four of them broken. Listing the trips,
  saving a rule, the count, a refused tour, shortening a trip and deleting the file each took 0.3 s
  or less.
- Sending a listed trip back as it is, leap seconds and fractions, ill-formed rules and queries, the
  order of rules that are saved quickly, a key reused for another trip or file, and a token after
  logging out.

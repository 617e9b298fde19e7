# Reviews

## 2027-01-07, at 77b5317
I found two bugs, both in what a failing report says. No sound function failed, and nothing panicked.

### Bugs
**1. Bugs in calendar quarters are blamed on traps that play no part.**
- **Input:** New York, 2016 to 2028, `check_periods`. An instant gets its local calendar quarter, which starts at local midnight and lasts 24 hours for each of its days.
- **Right answer:** skipped and repeated local time, 13 of 13 each. SPEC.md asks for "the trap responsible". Every fault is off by an hour, the function passes in UTC, and the same bug in months gets just that blame.
- **What it did:** it blamed "year end (14 of 14)" and "end of a 30-day month (13 of 52)", and neither clock change. Berlin and Sydney give the same. No number of weeks helps, and a quarterly cadence blames no clock change either.
- **A second input, with no clocks:** UTC, 2016 to 2028, with quarters that start on the right dates and always last 90, 91, 92 and 92 days. They fail only in leap years, so the right answer is the leap day, 4 of 4. It blamed only "end of a 30-day month (4 of 52)", at 1 May, for a fault on 31 March. The broken quarter has no 30-day month.

README.md warns of bystanders, and of a bug "beside" a clock change, and the blamed cases' controls did pass. I still count this, since quarters are a common reporting period and README.md's advice doesn't help. A long span gives the same blame, and 14 of 14 doesn't look like a bystander.

**2. A report says that no period covers days which it found to be sound.**
- **Input:** UTC, 2025, `check_periods`, with daily periods whose day and month are swapped when the day is 12 or less. So 2 January gets the period of 1 February, and the 13th to the 31st get their own.
- **Right answer:** 2 January was given a period that doesn't hold it. The function covers 13 to 31 January, and gave this same check the periods of the 14th, 15th and 31st.
- **What it did:** it printed these two lines, which can't both be true.
  ```text
  no period covers [2025-01-02T00:00+00:00, 2025-02-01T00:00+00:00)
  the ordinary case at 2025-01-15T00:00+00:00 passed
  ```

NOTES.md only asks that nothing in one trial covers a gap, but the report states it without that condition.

### Known gaps, for the owner to decide
README.md or NOTES.md allows each of these. I tried them, and each could hurt a user.
- **A chosen week can give way to the very week that you meant to avoid** (the open question in NOTES.md). Take billing from the 22nd in 24-hour days, New York, 2026, with -1. The spring change keeps its control on 22 March, and "end of a 28-day February (1 of 1)" is blamed for its hour of overlap. The text doesn't say that the chosen week was turned down. With -3 the blame is right.
- **A reminder that's fixed in UTC is blamed on month ends.** One at 14:00 UTC on the 1st, against a cadence of 09:00 on the 1st in New York, 2026, blames 30-day months (3 of 4) and 31-day months (4 of 6), and no clock change. The controls on the 15th are said to have passed, though from April to September their answers are an hour late too.
- **A schedule's `ends` can't be its closing date.** Take a daily 09:00 reminder in UTC that runs until 2025-07-01T00:00Z, and give that as `ends`. It fails with "there's no occurrence after 2025-06-30T09:00". The user has to give the last occurrence instead. And with an `ends` before the span, a function that always gives none gets "All 13 cases passed".
- **A cadence isn't checked on most ordinary days.** A daily reminder that leaves out the 10th of every month passes its daily cadence (UTC, 2025).

### What I tried
All of it went through a separate program that imports the package.
- 29 functions with familiar bugs or cron rules, from daily to yearly, in UTC, New York and Berlin, over 1 to 13 years, and with each number of weeks in New York in 2026.
- 11,960 drawn cadences, over every zone in tzdata, the years 1900 to 2049 and every number of weeks, with due instants worked out separately by the zone library. Both checks passed each sound function, and failed it once one instant was added or removed.
- Every zone from 1840 to 2040: all 1,484,082 cases have both controls.
- POSIX zones with permanent or negative summer time, offsets of 26 hours, the years 1 and 9998, answers at the ends of a Moment's range, and panics in isolation.
- Berlin's years 1 to 9998, with sound and broken functions, with and without a cadence. Each check took 1 to 29 seconds.
- README.md's two programs, which print what it shows.

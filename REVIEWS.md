# Reviews

## 2027-01-07, at 77b5317
I found two bugs, both in what a failing report says. No sound function failed, and nothing panicked.

### Bugs
**1. Bugs in calendar quarters are blamed on traps that play no part.**
- **Input:** New York, 2016 to 2028, `check_periods`. An instant gets its local calendar quarter, which starts at local midnight and lasts 24 hours for each of its days.
- **Right answer:** skipped and repeated local time, 13 of 13 each. SPEC.md asks for "the trap responsible". Every fault is off by an hour, the function passes in UTC, and the same bug in months gets just that blame.
- **What it did:** it blamed "year end (14 of 14)" and "end of a 30-day month (13 of 52)", and neither clock change. Berlin and Sydney give the same. No number of weeks helps, and a quarterly cadence blames no clock change either.
- **A second input, with no clocks:** UTC, 2016 to 2028, with quarters that start on the right dates and always last 90, 91, 92 and 92 days. They fail only in leap years, so the right answer is the leap day, 4 of 4. It blamed only "end of a 30-day month (4 of 52)", at 1 May, for a fault on 31 March. The broken quarter has no 30-day month.

README.md warns of bystanders, and of a bug "beside" a clock change, and the blamed cases' controls did pass. I still count this, since quarters are a common reporting period and README.md's advice doesn't help. A long span gives the same blame, and 14 of 14 doesn't look like a bystander.

**2. A report says that no period covers days which it found to be sound.**
- **Input:** UTC, 2025, `check_periods`, with daily periods whose day and month are swapped when the day is 12 or less. So 2 January gets the period of 1 February, and the 13th to the 31st get their own.
- **Right answer:** 2 January was given a period that doesn't hold it. The function covers 13 to 31 January, and gave this same check the periods of the 14th, 15th and 31st.
- **What it did:** it printed these two lines, which can't both be true.
  ```text
  no period covers [2025-01-02T00:00+00:00, 2025-02-01T00:00+00:00)
  the ordinary case at 2025-01-15T00:00+00:00 passed
  ```

NOTES.md only asks that nothing in one trial covers a gap, but the report states it without that condition.

### Known gaps, for the owner to decide
README.md or NOTES.md allows each of these. I tried them, and each could hurt a user.
- **A chosen week can give way to the very week that you meant to avoid** (the open question in NOTES.md). Take billing from the 22nd in 24-hour days, New York, 2026, with -1. The spring change keeps its control on 22 March, and "end of a 28-day February (1 of 1)" is blamed for its hour of overlap. The text doesn't say that the chosen week was turned down. With -3 the blame is right.
- **A reminder that's fixed in UTC is blamed on month ends.** One at 14:00 UTC on the 1st, against a cadence of 09:00 on the 1st in New York, 2026, blames 30-day months (3 of 4) and 31-day months (4 of 6), and no clock change. The controls on the 15th are said to have passed, though from April to September their answers are an hour late too.
- **A schedule's `ends` can't be its closing date.** Take a daily 09:00 reminder in UTC that runs until 2025-07-01T00:00Z, and give that as `ends`. It fails with "there's no occurrence after 2025-06-30T09:00". The user has to give the last occurrence instead. And with an `ends` before the span, a function that always gives none gets "All 13 cases passed".
- **A cadence isn't checked on most ordinary days.** A daily reminder that leaves out the 10th of every month passes its daily cadence (UTC, 2025).

### What I tried
All of it went through a separate program that imports the package.
- 29 functions with familiar bugs or cron rules, from daily to yearly, in UTC, New York and Berlin, over 1 to 13 years, and with each number of weeks in New York in 2026.
- 11,960 drawn cadences, over every zone in tzdata, the years 1900 to 2049 and every number of weeks, with due instants worked out separately by the zone library. Both checks passed each sound function, and failed it once one instant was added or removed.
- Every zone from 1840 to 2040: all 1,484,082 cases have both controls.
- POSIX zones with permanent or negative summer time, offsets of 26 hours, the years 1 and 9998, answers at the ends of a Moment's range, and panics in isolation.
- Berlin's years 1 to 9998, with sound and broken functions, with and without a cadence. Each check took 1 to 29 seconds.
- README.md's two programs, which print what it shows.

## 2027-01-07, a second review, at 1bfb901
I looked at relative schedules, yearly periods, hand-written rules and the blame across all zones, and found two more bugs. Nothing panicked.

### Bugs
**1. A relative reminder that every clock change breaks passes, or is blamed on February.**
- **Input:** `check_occurrences(Schedule { is_relative: true }, …)`, 2016 to 2028. The function is "a week from now, at the same local time", and fails if `Zone.to_moment` says that this time is skipped or ambiguous.
- **Right answer:** a failing report that blames skipped and repeated local time. The function fails for an hour, a week before each of the 26 changes, and is sound in UTC.
- **What it did:** in Berlin, "All 183 cases passed." In New York, it blamed "leap day (2 of 4)", "end of a 28-day February (3 of 9)" and "end of a 31-day month (2 of 78)". No number of weeks blames a clock change in either zone. "Two days from now" passes in Berlin too, while "a day from now" gets the right blame in both.

README.md says that the package samples time. I still count this, since it offers relative schedules for "a month from now", they can't have a cadence, and landing on a skipped time is how a clock change breaks them. Looking at where the fault lies doesn't help: in New York in 2026, it's on 1 March, and the end of February is blamed, 1 of 1.

**2. A leap-year bug is blamed on 28-day Februaries, 11 months after the fault.**
- **Input:** UTC, 2016 to 2028, `check_periods`. An instant gets its fiscal year, which starts on 1 April and always lasts 365 days.
- **Right answer:** the leap day, 4 of 4, since just the years that hold one end a day early. If its controls rule that out, then no trap. A year with a 28-day February is exactly when the function is right.
- **What it did:** it blamed "end of a 28-day February (3 of 9)" and "end of a 31-day month (1 of 78)", with any number of weeks or none. For 2024 to 2025, this is the only blame:
  ```text
  Blamed: end of a 28-day February (1 of 1)
    end of a 28-day February at 2025-03-01T00:00+00:00
      2024-03-31T23:59:59.999999+00:00 was given [2023-04-01T00:00+00:00, 2024-03-31T00:00+00:00), which doesn't hold it
  ```

This resembles the first review's bug in quarters, and README.md allows blame for a fault at another trap. I count it because the blame is the opposite of the cause. 2024 alone blames the end of March, where the gap is, so the longer span that README.md advises makes it worse.

### Known gaps, for the owner to decide
- **Supplying only the span's changes can fail a sound function.** Take README.md's two Berlin changes, the year 2025, and a cadence of 09:00 on the first of each quarter. A correct reminder that uses the real zone fails with "the function gave 2026-04-01T08:00+01:00, which isn't due". It passes with `Rules.from_zone`. README.md doesn't say that the rules must go on past the span.
- **A function that knows only the span's dates can't pass.** True days that fail outside 2025, as a table would, get "year end (1 of 2)" for 2025. Only NOTES.md says outright that a function is asked outside the span.
- **The "month 0" bug isn't blamed on the year end.** Billing from the 25th that uses `month - 1` fails from 1 to 24 January. Berlin, 2016 to 2028, blames only "end of a 31-day month (13 of 78)". Likewise, a reminder on 29 February that fails when a year lacks it blames only the year end. Any negative number of weeks gets both right.
- **With yearly periods, one clock change takes the other's blame.** Years from 1 July at the current offset (New York, 2016 to 2028) blame "skipped local time (1 of 13)", which README.md teaches you to read as a bystander. All 13 of its cases failed, with passing controls. With calendar years, repeated time isn't blamed at all.
- **A row that changes nothing can take the blame.** Weeks that mix the calendar year with the ISO week (UTC, 2021 to 2025) blame "year end (5 of 6)". Begin the rules with a change to the same offset on 2021-01-01, and that row is blamed, 1 of 1, in place of one year end.
- **`if at >= ends { none }` passes or fails by the date.** A daily 09:00 reminder like that (UTC, 2025) fails if `ends` is 1 July at 00:00, since it drops an occurrence that it promised. With 8 July it passes. README.md's table says only that "the answer may be none from then on".

### What I tried
All of it went through a separate program that added the package with `stet add`.
- 32 broken functions in New York and Berlin, 2016 to 2028: relative schedules, fiscal years, weeks from other weekdays, months that wrap badly, and answers at the current offset, some with a cadence.
- Four familiar bugs in each of 598 zones, 1970 to 2037, looking for a calendar trap blamed for a clock bug, or the reverse. Only 13 of the 2,392 reports had one. For example, Lord Howe's skipped midnight on 1981-03-01 is blamed on the end of February.
- Changes that are unsorted, doubled or at the ends of a Moment's range, `Zone.from_changes`, and extreme offsets, years and weeks. All were handled or refused properly.
- Functions with a sound or a faulty cache, one plan shared by four tasks, and `ensure_passed` and `tasks.isolated` in a caller's own tests.

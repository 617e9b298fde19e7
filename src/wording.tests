import ./faults { Problem }
import ./helpers { berlin_2024, us }

test "the two readings of a repeated hour are told apart" {
  change = berlin_2024().changes[1].at
  expect instant(berlin_2024(), change - 1h) == "2024-10-27T02:00+02:00"
  expect instant(berlin_2024(), change - 1us) == "2024-10-27T02:59:59.999999+02:00"
  expect instant(berlin_2024(), change) == "2024-10-27T02:00+01:00"
}

test "an odd offset or instant is shown as it is" {
  expect instant(Rules.new(-44m - 30s, []), us(0)) == "1969-12-31T23:15:30-00:44:30"
  expect instant(berlin_2024(), us(1 << 58)) == "288230376151711744 microseconds from 1970"
}

test "each problem has its words" {
  [one, two, three] = [us(0) + 1h, us(0) + 2h, us(0) + 3h]
  (early, late) = (Period { start: us(0), end: one }, Period { start: two, end: three })
  problems: List<Problem> = [
    :failed("no such date"),
    :outside(early),
    :outside(late),
    :gap(early, late),
    :overlap(Period { start: one, end: three }, late),
    :no_occurrence,
    :not_advancing(one),
    :changed(two, three),
    :missed(two),
    :not_due(two),
  ]

  lines = problems.map(problem => fault_line(Rules.new(0s, []), Fault { at: one, problem }))
  expect lines.map(line => line.replace("1970-01-01T", "").replace("+00:00", "")) == [
    "the function failed at 01:00: no such date",
    "01:00 was given [00:00, 01:00), which leaves out its end",
    "01:00 was given [02:00, 03:00), which doesn't hold it",
    "no period covers [01:00, 02:00)",
    "[01:00, 03:00) overlaps [02:00, 03:00)",
    "there's no occurrence after 01:00",
    "the occurrence after 01:00 is 01:00, which isn't later",
    "the next occurrence was 02:00, but at 01:00 it's 03:00",
    "the function missed 01:00, and gave 02:00",
    "the function gave 01:00, which isn't due, but 02:00 is",
  ]
}

test "an offset's fraction of a second is shown" {
  expect instant(Rules.new(3600ms, []), us(0)) == "1970-01-01T00:00:03.600+00:00:03.600000"
}

type OffsetMicros = Int where -26 * 3_600_000_000 <= it <= 26 * 3_600_000_000
type MicrosInDay = Int where 0 <= it < 24 * 3_600_000_000

// Reads "01:02", "01:02:03" or "01:02:03.5".
fn read_clock(text: Str) -> Duration {
  parts = text.split(':').list()
  time.parse_duration("{parts[0]}h{parts[1]}m{parts.get(2) else "0"}s")
    else panic("{text} isn't a time")
}

test "an instant's text reads back as that very instant" (offset: OffsetMicros, wall: MicrosInDay) {
  shown = instant(Rules.new(1us * offset, []), us(wall - offset))
  (clock, ahead) = shown.trim_prefix("1970-01-01T").cut(if offset < 0 { '-' } else { '+' })
  expect read_clock(clock) == 1us * wall
  expect ahead is some(text) and read_clock(text) == 1us * offset.abs()
}

import ../helpers/examples { example_calls, example_herd }
import ./check { checked }

fn of(count: Size, among: Size) -> Share { Share { count, among } }

test "the example check gives its figures and its lists" {
  cows = checked(example_herd(), example_calls()).results() else panic("it's finished")
  expect score(cows) == Score {
    caught: of(4, 5),
    correct_legs: of(2, 4),
    false_alarms: of(2, 15),
    caught_by_strength: [of(0, 1), of(1, 1), of(1, 1), of(1, 1), of(1, 1)],
  }

  expect trim_list(cows).map(one => one.number) == [3, 5, 7, 8, 11, 20]
  expect missed(cows).map(one => one.number) == [14]
}

test "every lame cow is counted at one strength" (cows: List<CalledCow>) {
  figures = score(cows)
  expect figures.caught_by_strength.sum(share => share.among) == figures.caught.among
  expect figures.caught_by_strength.sum(share => share.count) == figures.caught.count
}

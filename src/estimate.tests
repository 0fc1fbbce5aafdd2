fn weighing(a: Int, b: Int, c: Int) -> List<Weight> {
  [
    Weight { pillow: "a", parts: a },
    Weight { pillow: "b", parts: b },
    Weight { pillow: "c", parts: c },
  ]
}

fn reporting(a: readings.Reading, b: readings.Reading, c: readings.Reading) -> Day {
  Map.of_pairs([("a", a), ("b", b), ("c", c)])
}

fn estimated(weights: [Weight], day: Day) -> Estimate {
  estimate(weights, day) else panic("there should be an estimate")
}

fn Estimate.parts(self) -> List<Int> { @shares.map(share => share.parts) }

test "with every pillow reporting, the shares are the weights" {
  found = estimated(weighing(5000, 3000, 2000), reporting(:good(100), :good(200), :good(400)))
  expect found.swe == 190 and found.parts() == [5000, 3000, 2000]
}

test "a missing or bad pillow's weight goes to the others in proportion" {
  day = reporting(each(:missing, :bad), :good(200), :good(400))
  found = estimated(weighing(5000, 3000, 2000), day)
  expect found.swe == 280 and found.parts() == [6000, 4000]
}

test "a part that's left over goes to the share that rounding cut most" {
  day = reporting(:good(1), :good(1), :bad)
  expect estimated(weighing(1000, 2000, 7000), day).parts() == [3333, 6667]
}

test "of two shares that rounding cut as much, the first gets the part that's left over" {
  day = reporting(:good(1), :good(1), :bad)
  expect estimated(weighing(1, 31, 9968), day).parts() == [313, 9687]
}

test "half a hundredth is rounded up" {
  day = reporting(:good(0), :good(0.01), :missing)
  expect estimated(weighing(5000, 5000, 0), day).swe == 0.01
  expect estimated(weighing(5001, 4999, 0), day).swe == 0
}

test "the largest readings don't overflow" {
  most = Swe.units(Int.max_value())
  day = reporting(:good(most), :good(most), :good(most))
  expect estimated(weighing(3333, 3333, 3334), day).swe == most
}

test "there's no estimate without a good reading that has weight" {
  expect estimate(weighing(6000, 4000, 0), reporting(:bad, :missing, :good(7))) is none
  expect estimate(weighing(6000, 4000, 0), Map()) is none
}

fn accepts(parts: [Int]) -> Bool {
  are_valid(parts.map(each_one => Weight { pillow: "a", parts: each_one }))
}

expect accepts([10_000]) and accepts([0, 2500, 7500])
expect not accepts([]) and not accepts([5000, 4999]) and not accepts([5000, 5001])
expect not accepts([-1, 10_000, 1])

// These would add up to 10,000 if the sum wrapped around.
expect not accepts([Int.max_value(), Int.max_value(), 10_002])

fn accepts(parts: [Int]) -> Bool {
  are_valid(List.filled_by(parts.size, at => Weight { pillow: "p{at}", parts: parts[at] }))
}

fn accepts_names(a: Str, b: Str, c: Str) -> Bool {
  are_valid([
    Weight { pillow: a, parts: 2500 },
    Weight { pillow: b, parts: 2500 },
    Weight { pillow: c, parts: 5000 },
  ])
}

expect accepts([10_000]) and accepts([0, 2500, 7500])
expect not accepts([]) and not accepts([5000, 4999]) and not accepts([5000, 5001])
expect not accepts([-1, 10_000, 1])

// These would add up to 10,000 if the sum wrapped around.
expect not accepts([Int.max_value(), Int.max_value(), 10_002])

expect not are_valid([Weight { pillow: "a", parts: 10_000, is_set_aside: true }])
expect not are_valid([Weight { pillow: "a", parts: 10_000, is_excluded: true }])

expect accepts_names("B", "A", "a")
expect not accepts_names("A", "A", "B") and not accepts_names("A", "B", "A")
expect not accepts_names("A", "", "B")

// Finds two spellings that are probably meant for the same pillow.
import ./readings { Day }
import ./weights { Weight }

spec fn plainly_spelled(name: Str) -> [u8] {
  name.bytes
    .filter(byte => byte != ' ')
    .map(byte => if 'A' <= byte <= 'Z' { byte + 32 } else { byte })
}

// Two names are alike if they differ, but only in plain spaces and in the case of A to Z.
spec fn are_alike(a: Str, b: Str) -> Bool { a != b and plainly_spelled(a) == plainly_spelled(b) }

// True if no pillow, of the archive or of the day, is alike to one of the archive's.
pub spec fn none_are_alike(weights: [Weight], day: Day) -> Bool {
  every weight in weights {
    (every other in weights { not are_alike(other.pillow, weight.pillow) })
      and every pillow, _ in day { not are_alike(pillow, weight.pillow) }
  }
}

// Finds two spellings that are probably meant for the same pillow.
import ./readings { Day }
import ./weights { Weight }

spec fn plainly_spelled(name: Str) -> [u8] {
  name.bytes
    .filter(byte => byte != ' ')
    .map(byte => if 'A' <= byte <= 'Z' { byte + 32 } else { byte })
}

// Two names are alike if they differ, but only in plain spaces and in the case of A to Z.
spec fn are_alike(a: Str, b: Str) -> Bool { a != b and plainly_spelled(a) == plainly_spelled(b) }

// True if no pillow, of the archive or of the day, is alike to one of the archive's.
pub spec fn none_are_alike(weights: [Weight], day: Day) -> Bool {
  every weight in weights {
    (every other in weights { not are_alike(other.pillow, weight.pillow) })
      and every pillow, _ in day { not are_alike(pillow, weight.pillow) }
  }
}

// `known` is one of the archive's pillows, and `other` is alike to it.
pub data Alike { known: Text, other: Text, is_other_in_archive: Bool }

pub Alike is Shown {
  fn text(self) -> Text {
    pair = if @is_other_in_archive {
      "the archive's \"{@known}\" and \"{@other}\""
    } else {
      "the day's \"{@other}\" and the archive's \"{@known}\""
    }

    "{pair} differ only in spaces or capitals"
  }
}

fn key_of(name: Str) -> List<u8> {
  claim result == plainly_spelled(name)

  name.bytes.filter(byte => byte != ' ').lower_ascii()
}

// The weights name all of the archive's pillows, including those that were set aside.
pub fn find_alike(weights: [Weight], day: Day) -> Alike? {
  claim (result is none) == none_are_alike(weights, day)
  claim if result is some(pair) {
    are_alike(pair.other, pair.known)
      and weights.any(weight => weight.pillow == pair.known)
      and if pair.is_other_in_archive {
        weights.any(weight => weight.pillow == pair.other)
      } else {
        day.has(pair.other)
      }
  }

  var spellings = Map<List<u8>, Text>()
  for at, weight in weights {
    invariant every done in weights[..at] {
      spellings.get(plainly_spelled(done.pillow)) == done.pillow
    }

    invariant every key, known in spellings {
      key == plainly_spelled(known) and weights.any(named => named.pillow == known)
    }

    known = spellings.get_or_insert(key_of(weight.pillow), weight.pillow)
    if known != weight.pillow {
      return Alike { known, other: weight.pillow, is_other_in_archive: true }
    }
  }

  for pillow, _ in day {
    if spellings.get(key_of(pillow)) is some(known) and known != pillow {
      return Alike { known, other: pillow, is_other_in_archive: false }
    }
  }

  none
}

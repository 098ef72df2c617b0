// Security versions, such as 2.10.1, and their order.

const max_parts = 16

// A version keeps as many parts as it was written with. So 2.1 and 2.1.0 aren't `==`, though
// neither is below the other.
pub type Version { parts: List<u64> } where 1 <= parts.size <= max_parts

pub Version is Equal

pub Version is Shown {
  fn text(self) -> Text { @parts.map(part => "{part}").join(".") }
}

pub Version is FromText {
  misfit = "must be 1 to 16 whole numbers with dots between them, as in \"2.10\""

  fn read(text: Str) -> Version? {
    var parts = List<u64>()
    for digits in text.split('.') { parts.push(try digits.to_u64()) }
    if 1 <= parts.size <= max_parts { Version { parts } } else { none }
  }
}

pub fn Version.is_below(self, other: Version) -> Bool {
  claim result == is_lower(self, other)

  for at in 0..max(@parts.size, other.parts.size) {
    (mine, theirs) = (@parts.get(at) else 0, other.parts.get(at) else 0)
    if mine != theirs { return mine < theirs }
  }

  false
}

// ## The order, for claims

// A missing part counts as zero.
spec fn part_at(version: Version, at: Int) -> Int {
  if 0 <= at < version.parts.size { version.parts[at] } else { 0 }
}

spec fn agree_before(a: Version, b: Version, end: Int) -> Bool {
  every at in 0..end { part_at(a, at) == part_at(b, at) }
}

// The first part that differs decides.
pub spec fn is_lower(a: Version, b: Version) -> Bool {
  any at in 0..max_parts { agree_before(a, b, at) and part_at(a, at) < part_at(b, at) }
}

// ## Laws of the order

pub proof fn never_both_lower(a: Version, b: Version) {
  claim not (is_lower(a, b) and is_lower(b, a))
}

// If `a` is lower than `c`, then any version is above `a` or below `c`. So there's no way to get
// from `c` down to `a` by steps of which none goes down.
pub proof fn no_way_around(a: Version, b: Version, c: Version) {
  claim if is_lower(a, c) { is_lower(a, b) or is_lower(b, c) }
}

// Security versions, such as 2.10.1, and their order.

const max_parts = 16

// A version keeps as many parts as it was written with. So 2.1 and 2.1.0 aren't `==`, though
// neither is below the other.
pub type Version { parts: List<u64> } where 1 <= parts.size <= max_parts

pub Version is Equal

pub Version is Shown {
  fn text(self) -> Text {
    claim spells(result, self)

    @parts.map(part => "{part}").join(".")
  }
}

pub Version is FromText {
  misfit = "must be 1 to 16 whole numbers with dots between them, as in \"2.10\""

  fn read(text: Str) -> Version? {
    claim (result is not none) == is_version(text)
    claim if result is some(version) { spells(text, version) }

    var parts = List<u64>()
    for digits in text.split('.') { parts.push(try digits.to_u64()) }
    if 1 <= parts.size <= max_parts { Version { parts } } else { none }
  }
}

pub fn Version.is_below(self, other: Version) -> Bool {
  claim result == is_lower(self, other)

  for at in 0..max(@parts.size, other.parts.size) {
    (mine, theirs) = (@parts.get(at) else 0, other.parts.get(at) else 0)
    if mine != theirs { return mine < theirs }
  }

  false
}

// ## A version's text, for claims

spec fn is_whole_number(digits: [u8]) -> Bool {
  digits.size > 0
    and (every c in digits { '0' <= c <= '9' })
    and value_of_digits(digits, 10) < 1 << 64
}

// The limits are NOTES.md's, written out so that a change to the code's can't move them.
spec fn is_version(text: [u8]) -> Bool {
  text.parts('.').size <= 16 and every digits in text.parts('.') { is_whole_number(digits) }
}

// Whether the numbers between the dots are just this version's parts, in order.
spec fn spells(text: [u8], version: Version) -> Bool {
  pieces = text.parts('.')
  pieces.size == version.parts.size and every at in 0..pieces.size {
    is_whole_number(pieces[at]) and value_of_digits(pieces[at], 10) == version.parts[at]
  }
}

// Versions are stored and sent as text, so a floor is the same after a restart.
pub proof fn reads_back(version: Version) { claim Version.read(version.text()) == version }

// ## The order, for claims

// A missing part counts as zero.
spec fn part_at(version: Version, at: Int) -> Int {
  if 0 <= at < version.parts.size { version.parts[at] } else { 0 }
}

spec fn agree_before(a: Version, b: Version, end: Int) -> Bool {
  every at in 0..end { part_at(a, at) == part_at(b, at) }
}

// The first part that differs decides.
pub spec fn is_lower(a: Version, b: Version) -> Bool {
  any at in 0..max_parts { agree_before(a, b, at) and part_at(a, at) < part_at(b, at) }
}

// ## Laws of the order

pub proof fn never_both_lower(a: Version, b: Version) {
  claim not (is_lower(a, b) and is_lower(b, a))
}

// If `a` is lower than `c`, then any version is above `a` or below `c`. So there's no way to get
// from `c` down to `a` by steps of which none goes down.
pub proof fn no_way_around(a: Version, b: Version, c: Version) {
  claim if is_lower(a, c) { is_lower(a, b) or is_lower(b, c) }
}

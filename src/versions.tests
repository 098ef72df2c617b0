import ./version_samples { version }

test "versions compare part by part as whole numbers" {
  rising = [
    "0", "0.0.1", "0.1", "1.99.99", "2", "2.0.0.1", "2.9", "2.10", "2.10.1", "10",
    "18446744073709551615",
  ]
  for i, a in rising {
    for j, b in rising { expect version(a).is_below(version(b)) == (i < j) }
  }
}

test "missing parts and leading zeros make no difference" {
  same = ["2.1", "2.1.0", "2.1.0.0", "02.001"]
  expect not version(each(same)).is_below(version(each(same)))
}

test "anything but whole numbers with dots between them is refused" {
  bad = [
    "", ".", "1.", ".1", "1..2", "v1", "-1", "+1", " 1", "1\n", "1,2", "1.2-rc1", "1e3", "0x1",
    "1_0", "１",
  ]
  expect Version.read(each(bad)) is none
}

test "a version that's too large is refused, and not cut short" {
  expect Version.read("1.18446744073709551616") is none
  expect Version.read("1" + ".1".repeat(15)) is not none
  expect Version.read("1" + ".1".repeat(16)) is none
}

// Versions are stored as text, so this is also what keeps a floor the same across a restart.
test "a version reads back from its text" (original: Version) {
  expect Version.read("{original}") == original
}

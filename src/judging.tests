import ./version_samples { version }

test "a first report is no rollback, and sets the floor" {
  expect not is_rollback(version("0"), none)
  expect floor_after(version("0"), none) == version("0")
}

test "a report below the floor is a rollback, and leaves the floor" {
  expect is_rollback(version("2.9"), version("2.10"))
  expect floor_after(version("2.9"), version("2.10")) == version("2.10")
}

test "a report at or above the floor sets it" {
  reported = version(each("2.10", "2.10.0", "2.10.1", "3"))
  expect not is_rollback(reported, version("2.10"))
  expect floor_after(reported, version("2.10")) == reported
}

test "a version meets a baseline that it isn't below" {
  expect meets_baseline(version("2"), version("2.0")) == true
  expect meets_baseline(version("2.10"), version("2.9")) == true
  expect meets_baseline(version("2.9"), version("2.10")) == false
  expect meets_baseline(version("2.9"), none) is none
}

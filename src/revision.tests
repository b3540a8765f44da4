test "revisions count up, and those of different histories have different tags" {
  first = Revision(none, Plan {})
  expect first.stamp.number == 1 and save.parse(first.text())?.stamp == first.stamp

  second = Revision(first.stamp, Plan {})
  other = Revision(Stamp { number: 1, tag: 5 }, Plan {})
  expect second.stamp.number == 2 and other.stamp.number == 2 and second.stamp != other.stamp
}

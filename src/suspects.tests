import ./samples { stamp }

test "an entry is a suspect if it changed in the run, and its number was seen elsewhere" {
  var suspects = Suspects.new(FileTime.from_nanos(10))
  expect not suspects.note(1, stamp(7))
  expect not suspects.note(1, stamp(7, changed: 10))
  expect not suspects.note(2, stamp(8, changed: 10))
  expect not suspects.note(3, stamp(7, changed: 9))
  expect suspects.note(4, stamp(7, changed: 10))
  expect suspects.note(1, stamp(7, changed: 11))
}

test "a birth time counts only from the start of the run to the file's last change" {
  suspects = Suspects.new(FileTime.from_nanos(10))
  expect [9, 10, 20, 21].map(
    born => suspects.is_telling(FileTime.from_nanos(born), stamp(7, changed: 20))
  ) == [false, true, true, false]
}

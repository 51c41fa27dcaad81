import ./births { Births }
import ./samples { stamp }

test "an entry is a suspect if it changed in the run, and its number was seen elsewhere" {
  var suspects = Suspects.new(FileTime.from_nanos(10))
  expect not suspects.note(1, stamp(7))
  expect not suspects.note(1, stamp(7, changed: 10))
  expect not suspects.note(2, stamp(8, changed: 10))
  expect not suspects.note(3, stamp(7, changed: 9))
  expect suspects.note(4, stamp(7, changed: 10))
  expect suspects.note(1, stamp(7, changed: 11))
}

test "a birth time counts only from the start of the run to the file's last change" {
  suspects = Suspects.new(FileTime.from_nanos(10))
  expect [9, 10, 20, 21].map(
    born => suspects.is_telling(FileTime.from_nanos(born), stamp(7, changed: 20))
  ) == [false, true, true, false]
}

type Few = Int where 0 <= it < 2
data Look { id: Few, device: Few, inode: Few, is_folder: Bool }

fn Look.stamp(self) -> Stamp {
  var seen = stamp(@inode, kind: if @is_folder { :folder } else { :file })
  seen.identity.device = @device
  seen
}

test "a changed entry is a suspect just if it would be taken for one at another path" (
  looks: List<Look>,
) {
  var suspects = Suspects.new(FileTime.from_nanos(0))
  unknown = Births.new()
  for at, look in looks {
    file = unknown.life_of(look.stamp())
    expect suspects.note(look.id, look.stamp())
      == looks[..at].any(other => other.id != look.id and unknown.life_of(other.stamp()) == file)
  }
}

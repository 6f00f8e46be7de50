import ./samples { at, period }

const there_and_back = [period("10:02:00", "10:04:00"), period("10:16:00", "10:18:00")]

// Acknowledgements are stored with these, so spelling them another way would reopen every entry.
// The hash is of "crane 120000000 240000000 960000000 1080000000", by another SHA-256.
test "a revision is spelled as the stored ones are" {
  expect revision_of("crane", 7, there_and_back, at("10:00:00"))
    == "7-14f2195ad61526b5e139dd4e05c99e3e"
}

// The hash is of the same text and then "; -1 2 3".
test "so is a revision that names new places" {
  expect revision_of("crane", 7, there_and_back, at("10:00:00"), [-1, 2, 3])
    == "7-20cc89ced7092f7109e7dd800187d707"
}

test "moving either end of any passage by a microsecond makes another revision" {
  var moved = there_and_back
  edit passage = moved[each(0, 1)]
  (early, late) = each((1us, 0us), (0us, 1us))
  passage = Period { from: passage.from - early, until: passage.until + late }
  expect revision_of("crane", 7, moved, at("10:00:00"))
    != revision_of("crane", 7, there_and_back, at("10:00:00"))
}

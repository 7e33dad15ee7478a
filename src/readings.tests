import ./samples { content_of, file_details_of }

const scanned = file_details_of(inode: 7)
const linked = Metadata { ..scanned, links: 2, changed: FileTime.from_seconds(2000) }

fn after_scan() -> Readings {
  var known = Readings.new()
  known.add(scanned, content_of("one"))
  known
}

// Returns the details with one of those differences that make another version of a file.
fn altered(details: Metadata) -> Metadata {
  each(
    Metadata { ..details, device: details.device + 1 },
    Metadata { ..details, inode: details.inode + 1 },
    Metadata { ..details, size: details.size + 1 },
    Metadata { ..details, modified: FileTime.from_seconds(details.modified.seconds, 1) },
    Metadata { ..details, changed: FileTime.from_seconds(details.changed.seconds, 1) },
  )
}

test "a reading is only of one version of one file" {
  expect after_scan().content_of(scanned) == content_of("one")
  expect after_scan().content_of(altered(scanned)) is none
}

test "a reading follows a file through its links, until it's altered" {
  var known = after_scan()
  known.follow_link(scanned, linked, 10ms)
  expect known.content_of(linked) == content_of("one")
  expect known.content_of(altered(linked)) is none

  linked_again = Metadata { ..linked, links: 3, changed: FileTime.from_seconds(3000) }
  known.follow_link(linked, linked_again, 0s)
  expect known.content_of(linked_again) == content_of("one")
}

test "a link doesn't hide an earlier edit" {
  var known = after_scan()
  known.follow_link(altered(scanned), linked, 0s)
  expect known.content_of(linked) is none
}

test "an edit during a link is seen if it moves the file's time, or if the link was slow" {
  var known = after_scan()
  edited = Metadata { ..linked, modified: linked.changed }
  (after, apart) = each((edited, 0s), (linked, 11ms))
  known.follow_link(scanned, after, apart)
  expect known.content_of(after) is none
}

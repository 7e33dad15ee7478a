import ./samples { content_of, file_entry, folder_entry }

fn holding(texts: [Str]) -> Set<Content> { Set.of(texts.map(text => content_of(text))) }

const target = Listing {
  entries: [
    file_entry("a", "one"),
    file_entry("b", "two"),
    folder_entry("c"),
    file_entry("c/again", "two", 0o755),
    file_entry("d", "three"),
  ],
}

test "a content is sent if any ship lacks it" {
  fleet: List<Set<Content>> = [holding(["one", "two", "obsolete"]), holding(["one", "three"])]
  expect lacking(target, fleet) == holding(["two", "three"])
}

test "a content that several paths and ships need is sent once" {
  expect lacking(target, [holding([]), holding([])]).size == 3
}

test "nothing is sent to ships that have everything, or for an empty target" {
  expect lacking(target, [holding(["three", "two", "one"])]).is_empty()
  expect lacking(Listing { entries: [] }, [holding([])]).is_empty()
}

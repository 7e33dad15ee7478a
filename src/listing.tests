import ./samples { content_of, file_entry, folder_entry, link_entry }

fn unbuildable(take entries: List<Entry>) -> Text? { Listing { entries }.first_unbuildable() }

test "the contents are those of the files" {
  entries: List<Entry> = [folder_entry("a"), file_entry("a/b", "x"), link_entry("c", "a/b")]
  expect Listing { entries }.contents() == [content_of("x")]
}

test "every difference between two trees changes the fingerprint" {
  trees: List<List<Entry>> = [
    [],
    [file_entry("a", "x")],
    [file_entry("b", "x")],
    [file_entry("a", "y")],
    [file_entry("a", "x", 0o755)],
    [file_entry("a", "x"), file_entry("b", "x")],
    [folder_entry("a")],
    [Entry { path: "a", node: :folder(0o700) }],
    [link_entry("a", "x")],
    [link_entry("a", "y")],
    [Entry { path: "a", node: :unusable }],
  ]

  expect Set.of(trees.map(entries => Listing { entries }.fingerprint())).size == trees.size
}

test "the fingerprint's recipe is fixed" {
  tree = Listing { entries: [folder_entry("a"), file_entry("a/b", "x"), link_entry("c", "a")] }
  recipe = "a\0folder 493\0a/b\0file 420 1 {content_of("x").sha256}\0c\0link a\0"
  expect tree.fingerprint() == content_of(recipe).sha256
}

test "a sorted tree can be built" {
  expect unbuildable([]) is none
  expect unbuildable([folder_entry("a"), link_entry("a.b", "/x"), file_entry("a/b", "x")]) is none
}

test "a path can't leave the tree" {
  path = each("", ".", "..", "/a", "../a", "a/..", "a/", "a//b", "a\0b")
  expect unbuildable([file_entry(path, "x")]) == path
  expect unbuildable([folder_entry("a"), file_entry("a/..", "x")]) == "a/.."
}

test "only a folder can hold an entry" {
  expect unbuildable([file_entry("a/b", "x")]) == "a/b"
  expect unbuildable([file_entry("a", "x"), file_entry("a/b", "x")]) == "a/b"
  expect unbuildable([link_entry("a", "/etc"), file_entry("a/passwd", "x")]) == "a/passwd"
}

test "repeated, unsorted and unusable entries can't be built" {
  expect unbuildable([folder_entry("a"), link_entry("a", "/etc")]) == "a"
  expect unbuildable([folder_entry("b"), folder_entry("a")]) == "a"
  expect unbuildable([Entry { path: "a", node: :unusable }]) == "a"
  expect unbuildable([link_entry("a", "")]) == "a"
}

// These tests run the real main on a simulated machine.
import io
import sim
import server/scenarios {
  CommandResult, check_all_or_nothing, check_concurrent, main_host, read_file, run_command,
  write_file,
}
import ./listing { Listing }
import ./machine {
  details_of, make_tree, overwrite_unseen, pieces_in, refusal, set_mode, set_owner, show_tree,
  succeed,
}
import ./samples { content_of, file_entry }

fn with_tool(scene: fn()) { scenarios.run(main, autostart: false, scene) }

fn saved_inventory() -> documents.Inventory {
  main_host().run_function(() => documents.read_inventory("ship.inv"))
}

fn short_edition() -> Text { saved_inventory().edition.first_bytes(12) }

test "an inventory has each content once" with scenarios {
  with_tool(() => {
    make_tree("ship", "a=one b/c=one b/d=three e->a f/")
    report = succeed("inventory --tree ship --ship Aurora --out ship.inv")
    expect report == "The tree is edition {short_edition()}, and holds 2 contents (8 B).\n"
    expect saved_inventory().ship == "Aurora"
    expect saved_inventory().contents == [content_of("one"), content_of("three")]
  })
}

test "an inventory leaves out a file that can't be read, and says so" with scenarios {
  with_tool(() => {
    make_tree("ship", "a=one b=two")
    set_mode("ship/a", 0)
    outcome = run_command("inventory --tree ship --ship Aurora --out ship.inv")
    expect outcome == CommandResult {
      stdout: "The tree is edition {short_edition()}, and holds 1 content (3 B).\n",
      stderr: "warning: can't use \"ship/a\": access is denied\n",
    }

    expect saved_inventory().contents == [content_of("two")]
  })
}

test "an inventory can't be written into its own tree" with scenarios {
  with_tool(() => {
    make_tree("ship", "a=one")
    expect refusal("inventory --tree ship --ship Aurora --out ship/a").contains("inside the tree")
    expect read_file("ship/a") == "one"
  })
}

test "no output gets into the tree that it's made from through a link" with scenarios {
  with_tool(() => {
    make_tree("deck", "ship/a=one file->ship/a dangling->ship/b chain->dangling folder->ship")
    _ = succeed("inventory --tree deck/ship --ship Aurora --out ship.inv")
    write_file("request", request_for(["one"]))
    command = each(
      "inventory --tree deck/ship --ship Aurora",
      "build deck/ship ship.inv",
      "supply deck/ship request",
    )

    _ = refusal(
      "{command} --out deck/{each("file", "dangling", "chain", "folder/b", "dangling/c")}"
    )
    expect show_tree("deck/ship") == "a=one:644"
  })
}

test "a wrong command line exits with 2" with scenarios {
  with_tool(() => {
    expect run_command(each("", "sail", "inventory --tree ship")).exit_code == 2
  })
}

// Aurora and Borealis hold different old editions. Between them they lack "map" and "new".
fn build_for_fleet() -> Text {
  make_tree("aurora", "films/a=film map=oldmap news=stale")
  make_tree("borealis", "attic/b=film deck/plan=map")
  make_tree("target", "empty/ films/a=film films/b=film map=map news=new signs/1=new today->news")
  _ = succeed("inventory --tree aurora --ship Aurora --out aurora.inv")
  _ = succeed("inventory --tree borealis --ship Borealis --out borealis.inv")
  succeed("build target aurora.inv borealis.inv --out update")
}

test "an update carries each content that some ship lacks, once" with scenarios {
  with_tool(() => {
    expect build_for_fleet()
      == "The target holds 3 contents (10 B).\nThe update carries 2 contents (6 B).\n"
    expect pieces_in("update") == ["map", "new"]
  })
}

test "an update replaces nothing, and stays out of the target" with scenarios {
  with_tool(() => {
    _ = build_for_fleet()
    expect refusal("build target aurora.inv --out update").contains("already exists")
    expect refusal("build target aurora.inv --out target/update").contains("inside the target")
    expect run_command("build target --out other").exit_code == 2
  })
}

test "no update is built from a damaged inventory or an unreadable target" with scenarios {
  with_tool(() => {
    _ = build_for_fleet()
    whole = scenarios.read_file_bytes("aurora.inv") else panic("it was just written")
    write_file("cut.inv", whole[..whole.size - 1])
    expect refusal("build target cut.inv --out other").contains("\"cut.inv\" is damaged")
    expect refusal("build target update/manifest.json.gz --out other")
      .contains("isn't an inventory")

    set_mode("target/films/a", 0)
    expect refusal("build target aurora.inv --out other")
      .contains("target/films/a\": access is denied")
    expect read_file("other/manifest.json.gz") is none
  })
}

fn request_for(texts: [Str]) -> Text {
  documents.Request { missing: texts.map(text => content_of(text)) }.encode()
}

test "each ship's starting state is identified" with scenarios {
  with_tool(() => {
    _ = build_for_fleet()
    expect succeed("check update --tree aurora --work work")
      == "The tree is the edition reported by Aurora.\nEvery file has a verified source.\n"
    expect succeed("check update --tree borealis --work work").contains("reported by Borealis.")
    expect succeed("check update --tree target --work work") == "The tree is already up to date.\n"
  })
}

test "a file that was altered aboard is requested, though its size is the same" with scenarios {
  with_tool(() => {
    _ = build_for_fleet()
    write_file("aurora/films/a", "FILM")
    report = """
      The tree has been altered, or isn't one that this update knows.
      No source for films/a
      No source for films/b
      Nothing was changed. Send work/request.json ashore for 1 content (4 B).

      """
    expect run_command("check update --tree aurora --work work")
      == CommandResult { exit_code: 3, stdout: report }
    expect read_file("work/request.json") == request_for(["film"])

    // Once it turns up, under any name, the request is withdrawn.
    write_file("aurora/lost/found", "film")
    expect succeed("check update --tree aurora --work work").contains("verified source")
    expect read_file("work/request.json") is none
  })
}

test "a piece that was damaged or lost in transit is requested, if this ship needs it"
    with scenarios {
  with_tool(() => {
    _ = build_for_fleet()
    piece = "update/contents/{content_of("map").sha256}"
    if each(true, false) { write_file(piece, "nap") } else { scenarios.remove_file(piece) }
    expect run_command("check update --tree aurora --work work").exit_code == 3
    expect read_file("work/request.json") == request_for(["map"])
    expect succeed("check update --tree borealis --work work").contains("verified source")
  })
}

test "a damaged or hostile manifest is refused" with scenarios {
  with_tool(() => {
    _ = build_for_fleet()
    command = "check update --tree aurora --work work"
    write_file("update/manifest.json.gz", "nonsense")
    expect refusal(command).contains("is damaged, or isn't a manifest")

    escaping = documents.Manifest.of(Listing { entries: [file_entry("../a", "map")] }, [])
    write_file("update/manifest.json.gz", escaping.encode())
    expect refusal(command).contains("has an entry that can't be made: ../a")

    emptied = documents.Manifest { ..escaping, target: Listing { entries: [] } }
    write_file("update/manifest.json.gz", emptied.encode())
    expect refusal(command).contains("doesn't match its fingerprint")
  })
}

test "places that overlap, or belong to someone else, are refused" with scenarios {
  with_tool(() => {
    _ = build_for_fleet()
    make_tree("other", "deck/ shortcut->deck")
    expect refusal("check update --tree aurora --work aurora/w").contains("inside each other")
    expect refusal("check update --tree aurora/films --work aurora").contains("inside each other")
    expect refusal("check other/deck --tree other --work work").contains("is inside the tree")
    expect refusal("check update --tree aurora --work borealis").contains("isn't a work folder")
    expect refusal("check update --tree other/shortcut/ --work work").contains("is a link")
    expect refusal("check update --tree other/deck/.. --work work").contains("name the folder")
    expect refusal("check update --tree nowhere --work work").contains("no such file")
  })
}

test "one update brings every ship to the target, and keeps its old tree" with scenarios {
  with_tool(() => {
    _ = build_for_fleet()
    for ship in ["aurora", "borealis"] {
      before = show_tree(ship)
      command = "apply update --tree {ship} --work {ship}-work"
      expect succeed(command).ends_with("updated. The old one is in {ship}-work/previous.\n")
      expect show_tree(ship) == show_tree("target")
      expect succeed(command) == "The tree is already up to date.\n"
      expect show_tree("{ship}-work/previous") == before
    }
  })
}

test "the tree is untouched by a check, or while a piece is missing" with scenarios {
  with_tool(() => {
    _ = build_for_fleet()
    before = show_tree("aurora")
    _ = succeed("check update --tree aurora --work work")
    scenarios.remove_file("update/contents/{content_of("new").sha256}")
    expect run_command("apply update --tree aurora --work work").exit_code == 3
    expect show_tree("aurora") == before
  })
}

test "an altered tree that lacks nothing is updated, and its alterations are kept aside"
    with scenarios {
  with_tool(() => {
    _ = build_for_fleet()
    make_tree("aurora", "crew/rota=mine")
    expect succeed("apply update --tree aurora --work work")
      .starts_with("The tree has been altered")
    expect show_tree("aurora") == show_tree("target")
    expect read_file("work/previous/crew/rota") == "mine"
    expect refusal("apply work/previous/crew --tree aurora --work work").contains("gets removed")
  })
}

// Takes the ship's inventory, builds an update from it, and applies that.
fn bring_to_target(ship: Str, update: Str) {
  _ = succeed("inventory --tree {ship} --ship Ship --out ship.inv")
  _ = succeed("build target ship.inv --out {update}")
  _ = succeed("apply {update} --tree {ship} --work work")
  expect show_tree(ship) == show_tree("target")
}

test "contents can trade places, and a path can change its kind" with scenarios {
  with_tool(() => {
    make_tree("ship", "a=one b=two c/d=three e=four f->c")
    make_tree("target", "a=two b=one c=three e/e=four f/d=four")
    bring_to_target("ship", "update")
    expect pieces_in("update").is_empty()
  })
}

test "modes travel, the top keeps its own, and read-only folders can be replaced" with scenarios {
  with_tool(() => {
    make_tree("ship", "run=script")
    set_mode("ship", 0o1750)
    make_tree("target", "run=script locked/key=secret drop/")
    set_mode("target/run", 0o755)
    set_mode("target/locked/key", 0o400)
    set_mode("target/locked", 0o555)
    set_mode("target/drop", 0o1777)
    for round in 0..3 {
      write_file("target/round", "{round}")
      bring_to_target("ship", "update{round}")
    }

    expect details_of("ship")?.mode == 0o1750
    expect read_file("work/previous/round") == "1"
    expect details_of("work/new") is none
  })
}

test "a full disk, or one that can't swap, leaves the tree as it was" with scenarios {
  with_tool(() => {
    _ = build_for_fleet()
    _ = succeed("check update --tree aurora --work work")
    before = show_tree("aurora")
    is_full = each(true, false)
    main_host().edit_disk(disk => {
      if is_full { disk.free_bytes = 2 } else { disk.supports_swaps = false }
    })

    message = refusal("apply update --tree aurora --work work")
    expect message.contains(if is_full { "full" } else { "can't swap" })
    expect show_tree("aurora") == before
    expect details_of("work/new") is none and details_of("work/previous") is none
  })
}

test "an update that can't go live keeps the previous tree too" with scenarios {
  with_tool(() => {
    make_tree("deck", "ship/a=one")
    make_tree("target", "a=two")
    _ = succeed("inventory --tree deck/ship --ship Ship --out ship.inv")
    _ = succeed("build target ship.inv --out update")
    _ = succeed("apply update --tree deck/ship --work work")
    write_file("deck/ship/a", "three")
    set_mode("deck", 0o555)
    expect refusal("apply update --tree deck/ship --work work").contains("denied")
    expect read_file("deck/ship/a") == "three" and read_file("work/previous/a") == "one"
  })
}

fn inode_of(path: Str) -> Int { details_of(path)?.inode else panic("there's no such file") }

test "files that stay or move are linked, but equal files don't become one" with scenarios {
  with_tool(() => {
    make_tree("ship", "b=one c=two d=three")
    make_tree("target", "a=one b=one d=three moved/c=two moved/twin=two")
    set_mode("target/d", 0o600)
    bring_to_target("ship", "update")
    expect inode_of("ship/b") == inode_of("work/previous/b")
    expect inode_of("ship/moved/c") == inode_of("work/previous/c")
    expect inode_of("ship/a") != inode_of("ship/b")
    expect inode_of("ship/moved/twin") != inode_of("ship/moved/c")
    expect details_of("work/previous/d")?.mode == 0o644
  })
}

test "a set-user-ID bit doesn't get into the new tree by a link" with scenarios {
  with_tool(() => {
    make_tree("ship", "a=one")
    make_tree("target", "a=one b=two")
    set_mode("ship/a", 0o4644)
    bring_to_target("ship", "update")
  })
}

test "files are copied on a disk that has no hard links" with scenarios {
  with_tool(() => {
    make_tree("ship", "a=one")
    make_tree("target", "a=one b=two")
    main_host().edit_disk(disk => disk.supports_links = false)
    bring_to_target("ship", "update")
  })
}

test "one parcel answers several requests, and finishes the update" with scenarios {
  with_tool(() => {
    _ = build_for_fleet()
    write_file("aurora/films/a", "edited")
    scenarios.remove_file("borealis/attic/b")
    scenarios.remove_file("update/contents/{content_of("map").sha256}")
    expect run_command("apply update --tree aurora --work a").exit_code == 3
    expect run_command("apply update --tree borealis --work b").exit_code == 3

    expect succeed("supply target a/request.json b/request.json --out parcel")
      == "The parcel carries 2 contents (7 B).\n"
    expect pieces_in("parcel") == ["film", "map"]

    _ = succeed("apply update --tree aurora --work a --also parcel")
    _ = succeed("apply update --tree borealis --work b --also parcel")
    expect show_tree("aurora") == show_tree("target")
    expect show_tree("borealis") == show_tree("target")
    expect read_file("a/request.json") is none
  })
}

test "a request that can't be answered in full makes no parcel" with scenarios {
  with_tool(() => {
    make_tree("target", "a=one b=two")
    write_file("request", request_for(["one", "six"]))
    expect refusal("supply target request --out parcel").contains("lacks 1 content (3 B)")
    expect refusal("supply target target/a --out parcel").contains("isn't a request")
    expect details_of("parcel") is none
  })
}

test "a request for more bytes than an Int holds is refused" with scenarios {
  with_tool(() => {
    make_tree("target", "a=one")
    missing = List.filled_by(128, at => listing.Content { ..content_of("{at}"), size: 1 << 56 })
    write_file("request", documents.Request { missing }.encode())
    expect refusal("supply target request --out parcel")
      .contains("lacks 128 contents (over 9.2 EB)")
  })
}

test "a parcel replaces nothing, stays out of the target, and keeps a private file private"
    with scenarios {
  with_tool(() => {
    make_tree("target", "a=one")
    set_mode("target/a", 0o600)
    write_file("request", request_for(["one"]))
    expect refusal("supply target request --out target/parcel").contains("inside the target")
    _ = succeed("supply target request --out parcel")
    expect details_of("parcel/contents/{content_of("one").sha256}")?.mode == 0o600
    expect refusal("supply target request --out parcel").contains("already exists")
  })
}

test "no source may be in the tree, or in a folder that gets removed" with scenarios {
  with_tool(() => {
    _ = build_for_fleet()
    _ = succeed("check update --tree aurora --work work")
    (place, message) = each(
      ("aurora/parcel", "is inside the tree"),
      ("work/new/parcel", "gets removed"),
      ("work/previous/parcel", "gets removed"),
    )

    write_file("{place}/piece", "dear")
    sources = each(place, "update --also {place}")
    expect refusal("apply {sources} --tree aurora --work work").contains(message)
    expect read_file("{place}/piece") == "dear"
  })
}

test "a request is withdrawn if the tree turns out to be up to date" with scenarios {
  with_tool(() => {
    _ = build_for_fleet()
    scenarios.remove_file("target/films/a")
    scenarios.remove_file("target/films/b")
    expect run_command("check update --tree target --work work").exit_code == 3
    make_tree("target", "films/a=film films/b=film")
    expect succeed("check update --tree target --work work") == "The tree is already up to date.\n"
    expect read_file("work/request.json") is none
  })
}

test "contents are found in any other folder, past what can't be read" with scenarios {
  with_tool(() => {
    _ = build_for_fleet()
    scenarios.remove_file("aurora/films/a")
    make_tree("decoy", "films/a=FILM")
    make_tree("stick", "lost+found/ backup/2019/x=film")
    set_mode("stick/lost+found", 0)
    outcome = run_command("apply update --tree aurora --work work --also decoy --also stick")
    expect outcome.exit_code == 0 and outcome.stderr.contains("lost+found")
    expect show_tree("aurora") == show_tree("target")
  })
}

test "the previous tree is a source too" with scenarios {
  with_tool(() => {
    _ = build_for_fleet()
    _ = succeed("apply update --tree aurora --work work")
    for path in ["aurora/films/a", "aurora/films/b"] { scenarios.remove_file(path) }
    _ = succeed("apply update --tree aurora --work work")
    expect show_tree("aurora") == show_tree("target")
  })
}

test "what's new gets the owner of its path, or of the nearest one above" with scenarios {
  with_tool(() => {
    make_tree("ship", "a=old signs/")
    make_tree("target", "a=one b=two signs/deck/c=three signs/d->deck")
    for (path, id) in [("ship/a", 7), ("ship/signs", 8), ("ship", 9)] { set_owner(path, id) }
    set_mode("ship", 0o2750)
    set_mode("ship/signs", 0o2755)
    _ = succeed("inventory --tree ship --ship Ship --out ship.inv")
    _ = succeed("build target ship.inv --out update")
    _ = succeed("apply update --tree ship --work work")

    paths = ["ship", "ship/a", "ship/b", "ship/signs", "ship/signs/deck/c", "ship/signs/d"]
    expect paths.map(path => details_of(path)?.user else -1) == [9, 7, 9, 8, 8, 8]
    expect paths.map(path => details_of(path)?.group else -1) == [9, 7, 9, 8, 8, 8]
    expect details_of("ship")?.mode == 0o2750 and details_of("ship/signs/deck")?.mode == 0o2755
  })
}

test "a user who can't give files away still updates the tree" with scenarios {
  with_tool(() => {
    _ = build_for_fleet()
    set_owner("aurora/news", 7)
    main_host().edit_disk(disk => { (disk.user, disk.group) = (1000, 1000) })
    _ = succeed("apply update --tree aurora --work work")
    expect show_tree("aurora") == show_tree("target")
    expect details_of("aurora/news")?.user == 1000
  })
}

test "a tree that can't be swapped whole is refused, even by a check" with scenarios {
  with_tool(() => {
    (mount, message) = each(
      ("aurora", "have to be on the same mount"),
      ("work", "have to be on the same mount"),
      ("aurora/films", "is a mount point"),
      ("aurora/films/a", "is a mount point"),
    )

    _ = build_for_fleet()
    make_tree("work", "")
    main_host().edit_disk(disk => disk.mount(mount))
    expect refusal("check update --tree aurora --work work").contains(message)
  })
}

// A small update that links, moves and copies a file, and makes a folder and a link.
fn build_small_update() {
  make_tree("ship", "a=one b=two gone=six")
  make_tree("target", "a=one c/d=two c/e=ten f->a")
  _ = succeed("inventory --tree ship --ship Ship --out ship.inv")
  _ = succeed("build target ship.inv --out update")
}

const small_apply = "apply update --tree ship --work work"
const print_edition = "inventory --tree ship --ship Ship --out seen.inv"

// Runs an apply with its first read of ship/a failing.
fn run_with_read_error(command: Str, reason: Str) -> CommandResult {
  simulate(replay: "error(Disk.read_at_yielding, 1, failed({reason}))", () => run_command(command))
}

test "a file on a bad sector is requested" with scenarios {
  with_tool(() => {
    build_small_update()
    outcome = run_with_read_error(small_apply, "other")
    expect outcome.exit_code == 3 and outcome.stderr.starts_with("warning: can't use \"ship/a\"")
    expect read_file("work/request.json") == request_for(["one"])
  })
}

test "a file on a bad sector is replaced from a parcel" with scenarios {
  with_tool(() => {
    build_small_update()
    set_owner("ship/a", 7)
    write_file("request", request_for(["one"]))
    _ = succeed("supply target request --out parcel")
    expect run_with_read_error("{small_apply} --also parcel", "other").exit_code == 0
    expect show_tree("ship") == show_tree("target")
    expect inode_of("ship/a") != inode_of("work/previous/a")
    expect details_of("ship/a")?.user == 7
  })
}

test "a piece that can't be looked up doesn't make a ship ask for the others" with scenarios {
  with_tool(() => {
    _ = build_for_fleet()
    piece = "update/contents/{content_of("map").sha256}"
    main_host().edit_disk(disk => disk.denied = [piece])
    expect run_command("check update --tree aurora --work work").exit_code == 3
    expect read_file("work/request.json") == request_for(["map"])
  })
}

test "a live file that can't be looked up is replaced" with scenarios {
  with_tool(() => {
    _ = build_for_fleet()
    main_host().edit_disk(disk => disk.denied = ["aurora/news"])
    outcome = run_command("apply update --tree aurora --work work")
    expect outcome.exit_code == 0 and outcome.stderr.contains("aurora/news")
    main_host().edit_disk(disk => disk.denied = [])
    expect show_tree("aurora") == show_tree("target")
  })
}

test "running out of descriptors doesn't make a ship ask for what it has" with scenarios {
  with_tool(() => {
    build_small_update()
    outcome = run_with_read_error(small_apply, "too_many")
    expect outcome.exit_code == 1 and outcome.stderr.contains("ship/a")
    expect read_file("work/request.json") is none
  })
}

test "whatever fails, the tree is the old one or the new one" with scenarios {
  set_time_limit(300s)
  with_tool(() => {
    build_small_update()
    _ = succeed("check update --tree ship --work work")
    if each(false, true) { make_tree("work", "previous/older=tree") }
    check_all_or_nothing(small_apply, reads: [print_edition], ignored_files: ["seen.inv"])
  })
}

test "whatever fails, previous is the tree that was last replaced" with scenarios {
  set_time_limit(300s)
  with_tool(() => {
    build_small_update()
    has_older = each(false, true)
    if has_older {
      _ = succeed("check update --tree ship --work work")
      make_tree("work", "previous/rota=mine")
    }

    before = show_tree("ship")
    simulate(() => { _ = run_command(small_apply) })
    _ = succeed("check update --tree ship --work work")  // This discards what's left in new/.
    if show_tree("ship") != before {
      expect show_tree("ship") == show_tree("target")
      expect show_tree("work/previous") == before
    } else if has_older {
      expect show_tree("work/previous") == "rota=mine:644"
    } else {
      expect details_of("work/previous") is none
    }
  })
}

test "a sync that fails before the swap doesn't cost the previous tree" with scenarios {
  with_tool(() => {
    build_small_update()
    _ = succeed("check update --tree ship --work work")
    make_tree("work", "previous/rota=mine")
    main_host().edit_disk(disk => disk.failing_changes = [each(0..50)])
    _ = run_command(small_apply)
    if read_file("ship/gone") == "six" { expect read_file("work/previous/rota") == "mine" }
  })
}

test "a tree that's said to be up to date stays so after a power cut" with scenarios {
  with_tool(() => {
    // The tree isn't beside the work folder, whose own syncs could then hide a missing one.
    make_tree("deck", "ship/a=one next/a=two")
    _ = succeed("inventory --tree deck/ship --ship Ship --out ship.inv")
    _ = succeed("build deck/next ship.inv --out update")
    _ = succeed("check update --tree deck/ship --work work")

    // The swap can be seen but isn't durable, as when a run is killed just after it.
    expect main_host().run_function(() => io.swap("deck/next", "deck/ship", durable: false))
    expect succeed("{each("apply", "check")} update --tree deck/ship --work work")
      == "The tree is already up to date.\n"
    seed = each(0..10)
    main_host().edit_disk(disk => disk.restart(seed))
    expect read_file("deck/ship/a") == "two"
  })
}

test "two runs at once act as if one ran after the other" with scenarios {
  set_time_limit(300s)
  with_tool(() => {
    build_small_update()
    second = each(small_apply, "check update --tree ship --work work")
    check_concurrent(small_apply, second, busy: ["another run is using"])
  })
}

const last_operation = 350  // More than any of these commands makes, as the tests check.

// Runs the command, and overwrites `path` just before each of its file operations in turn.
fn run_with_interference(command: Str, path: Str) -> CommandResult {
  operation = each(1..=last_operation)
  (outcome, interference) = sim.pause_at_file_operation(
    operation,
    1m,
    () => run_command(command),
    _ => write_file(path, "bad"),
  )

  if operation == last_operation { expect interference is none }  // So no operation was left out.
  outcome
}

test "a piece that changes during the update never gets into the tree" with scenarios {
  set_time_limit(300s)
  with_tool(() => {
    build_small_update()
    before = show_tree("ship")
    outcome = run_with_interference(small_apply, "update/contents/{content_of("ten").sha256}")
    expect show_tree("ship") == if outcome.exit_code == 0 { show_tree("target") } else { before }
  })
}

test "a live file that's edited after its check stops the update" with scenarios {
  set_time_limit(300s)
  with_tool(() => {
    build_small_update()
    is_backdated = each(false, true)
    operation = each(1..=last_operation)
    (outcome, was_early) = sim.pause_at_file_operation(
      operation,
      1m,
      () => run_command(small_apply),
      _ => {
        // Once the new tree has been checked, an edit is as good as one after the update.
        is_early = read_file("ship/b") is not none
          and details_of("work/new/f") is none
          and details_of("work/previous") is none
        if is_early and is_backdated {
          overwrite_unseen("ship/b", "bad")
        } else if is_early {
          write_file("ship/b", "bad")
        }

        is_early
      },
    )

    if operation == last_operation { expect was_early is none }
    if was_early == true {
      expect outcome.exit_code != 0 and read_file("ship/gone") == "six"
    } else {
      expect outcome.exit_code == 0 and show_tree("ship") == show_tree("target")
    }
  })
}

test "a live file that's edited while the new tree is being synced stops the update"
    with scenarios {
  with_tool(() => {
    build_small_update()
    scenarios.set_disk_fault(:slow(1s))
    run = scenarios.start_command(small_apply)
    scenarios.wait_for(1m, () => details_of("work/new/f") is not none)
    scenarios.wait(500ms)
    expect details_of("work/new/f") is not none
    overwrite_unseen("ship/b", "bad")
    expect run.wait_for_exit(1m) == 1 and run.stderr().contains("a file changed during the update")
    expect read_file("ship/gone") == "six"
  })
}

test "an update never carries a wrong piece, even if the target changes" with scenarios {
  set_time_limit(300s)
  with_tool(() => {
    build_small_update()
    outcome = run_with_interference("build target ship.inv --out second", "target/c/e")
    if outcome.exit_code == 0 {
      _ = succeed("apply second --tree ship --work work")
    } else {
      expect details_of("second") is none
    }
  })
}

type Edit = rename_folder | move_file | remove_folder | replace_two_files

fn edit_target(change: Edit) {
  main_host().run_function(() => match change {
    :rename_folder => io.rename("target/c", "target/b")
    :move_file => io.rename("target/c/e", "target/b")
    :remove_folder => io.remove_tree("target/c")
    :replace_two_files => {
      io.save("target/a", "ONE")
      io.save("target/c/e", "TEN")
    }
  })
}

test "an update is of the target as it was before an edit, or after it" with scenarios {
  set_time_limit(300s)
  with_tool(() => {
    build_small_update()
    before = show_tree("target")
    change = each(Edit.all)
    operation = each(1..=last_operation)
    (outcome, interference) = sim.pause_at_file_operation(
      operation,
      1m,
      () => run_command("build target ship.inv --out second"),
      _ => edit_target(change),
    )

    if operation == last_operation { expect interference is none }
    if outcome.exit_code == 0 {
      _ = succeed("apply second --tree ship --work work")
      if show_tree("ship") != before { expect show_tree("ship") == show_tree("target") }
    } else {
      expect outcome.exit_code == 1 and interference is not none and details_of("second") is none
    }
  })
}

test "an inventory never names a mix of two versions of a file" with scenarios {
  set_time_limit(300s)
  (first, second) = ("a".repeat(70_000), "b".repeat(70_000))  // Each takes two reads.
  with_tool(() => {
    write_file("ship/film", first)
    scenarios.wait(1s)
    operation = each(1..=50)
    (outcome, interference) = sim.pause_at_file_operation(
      operation,
      1m,
      () => run_command("inventory --tree ship --ship Ship --out ship.inv"),
      _ => main_host().run_function(() => io.open_to_write("ship/film").write_at(0, second)),
    )

    if operation == 50 { expect interference is none }
    expect outcome.exit_code == 0
    contents = saved_inventory().contents
    if outcome.stderr.contains("changed") {
      expect contents.is_empty()
    } else {
      expect contents == [content_of(first)] or contents == [content_of(second)]
    }
  })
}

// Generated trees draw on few names and texts, so that they overlap in every way.
table Piece | text: Str {
  empty     | ""
  one       | "one"
  two       | "two"
  three     | "three"
}

type Leaf = nothing | file(Piece) | program(Piece) | link | folder
type Branch = leaf(Leaf) | folder_of(Leaf, Leaf)

// "a.b" sorts between "a" and "a/x".
data Sketch { a: Branch, a_dot_b: Branch, c: Leaf }

fn Sketch.leaves(self) -> List<(Text, Leaf)> {
  var leaves: List<(Text, Leaf)> = [("c", @c)]
  for (name, branch) in [("a", @a), ("a.b", @a_dot_b)] {
    match branch {
      :leaf(leaf) => leaves.push((name, leaf))
      :folder_of(x, y) => leaves.append([(name, :folder), ("{name}/x", x), ("{name}/y", y)])
    }
  }

  leaves
}

fn Sketch.has(self, piece: Piece) -> Bool {
  @leaves().any(((_, leaf)) => leaf == :file(piece) or leaf == :program(piece))
}

fn Sketch.make(self, top: Str) {
  make_tree(top, "")
  for (path, leaf) in @leaves() {
    match leaf {
      :nothing => {}
      :file(piece) | :program(piece) => make_tree(top, "{path}={piece.text}")
      :link => make_tree(top, "{path}->c")
      :folder => make_tree(top, "{path}/")
    }

    if leaf is :program(_) { set_mode("{top}/{path}", 0o755) }
  }
}

fn texts_of(pieces: [Piece]) -> List<Text> { pieces.map(piece => "{piece.text}").sorted() }

test "a fleet, and a ship that nobody expected, match a simple model" (
  target: Sketch,
  first: Sketch,
  second: Sketch,
  stranger: Sketch,
) with scenarios {
  set_time_limit(300s)
  sent =
    Piece.all.filter(piece => target.has(piece) and not (first.has(piece) and second.has(piece)))
  requested = Piece.all.filter(piece => {
    target.has(piece) and not stranger.has(piece) and not sent.has(piece)
  })

  with_tool(() => {
    target.make("target")
    for (name, ship) in [("first", first), ("second", second)] {
      ship.make(name)
      _ = succeed("inventory --tree {name} --ship {name} --out {name}.inv")
    }

    _ = succeed("build target first.inv second.inv --out update")
    expect pieces_in("update") == texts_of(sent)
    for name in ["first", "second"] {
      _ = succeed("apply update --tree {name} --work {name}-work")
      expect show_tree(name) == show_tree("target")
    }

    stranger.make("stranger")
    command = "apply update --tree stranger --work work"
    if requested.is_empty() {
      _ = succeed(command)
    } else {
      before = show_tree("stranger")
      expect run_command(command).exit_code == 3 and show_tree("stranger") == before
      _ = succeed("supply target work/request.json --out parcel")
      expect pieces_in("parcel") == texts_of(requested)
      _ = succeed("{command} --also parcel")
    }

    expect show_tree("stranger") == show_tree("target")
  })
}

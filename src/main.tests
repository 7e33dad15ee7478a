// These tests run the real main on a simulated machine.
import server/scenarios { CommandResult, main_host, read_file, run_command, write_file }
import ./listing { Listing }
import ./machine { details_of, make_tree, pieces_in, refusal, set_mode, show_tree, succeed }
import ./samples { content_of, file_entry }

fn with_tool(scene: fn()) { scenarios.run(main, autostart: false, scene) }

fn saved_inventory() -> documents.Inventory {
  main_host().run_function(() => documents.read_inventory("ship.inv"))
}

test "an inventory has each content once" with scenarios {
  with_tool(() => {
    make_tree("ship", "a=one b/c=one b/d=three e->a f/")
    expect succeed("inventory --tree ship --ship Aurora --out ship.inv")
      == "The tree holds 2 contents (8 B).\n"
    expect saved_inventory().ship == "Aurora"
    expect saved_inventory().contents == [content_of("one"), content_of("three")]
  })
}

test "an inventory leaves out a file that can't be read, and says so" with scenarios {
  with_tool(() => {
    make_tree("ship", "a=one b=two")
    set_mode("ship/a", 0)
    expect run_command("inventory --tree ship --ship Aurora --out ship.inv") == CommandResult {
      stdout: "The tree holds 1 content (3 B).\n",
      stderr: "warning: can't use \"ship/a\": access is denied\n",
    }

    expect saved_inventory().contents == [content_of("two")]
  })
}

test "an inventory can't be written into its own tree" with scenarios {
  with_tool(() => {
    make_tree("ship", "a=one")
    expect refusal("inventory --tree ship --ship Aurora --out ship/a").contains("inside the tree")
    expect read_file("ship/a") == "one"
  })
}

test "a wrong command line exits with 2" with scenarios {
  with_tool(() => {
    expect run_command(each("", "sail", "inventory --tree ship")).exit_code == 2
  })
}

// Aurora and Borealis hold different old editions. Between them they lack "map" and "new".
fn build_for_fleet() -> Text {
  make_tree("aurora", "films/a=film map=oldmap news=stale")
  make_tree("borealis", "attic/b=film deck/plan=map")
  make_tree("target", "empty/ films/a=film films/b=film map=map news=new signs/1=new today->news")
  _ = succeed("inventory --tree aurora --ship Aurora --out aurora.inv")
  _ = succeed("inventory --tree borealis --ship Borealis --out borealis.inv")
  succeed("build target aurora.inv borealis.inv --out update")
}

test "an update carries each content that some ship lacks, once" with scenarios {
  with_tool(() => {
    expect build_for_fleet()
      == "The target holds 3 contents (10 B).\nThe update carries 2 contents (6 B).\n"
    expect pieces_in("update") == ["map", "new"]
  })
}

test "an update replaces nothing, and stays out of the target" with scenarios {
  with_tool(() => {
    _ = build_for_fleet()
    expect refusal("build target aurora.inv --out update").contains("already exists")
    expect refusal("build target aurora.inv --out target/update").contains("inside the target")
    expect run_command("build target --out other").exit_code == 2
  })
}

test "no update is built from a damaged inventory or an unreadable target" with scenarios {
  with_tool(() => {
    _ = build_for_fleet()
    whole = scenarios.read_file_bytes("aurora.inv") else panic("it was just written")
    write_file("cut.inv", whole[..whole.size - 1])
    expect refusal("build target cut.inv --out other").contains("\"cut.inv\" is damaged")
    expect refusal("build target update/manifest.json.gz --out other")
      .contains("isn't an inventory")

    set_mode("target/films/a", 0)
    expect refusal("build target aurora.inv --out other").contains("target/films/a")
    expect read_file("other/manifest.json.gz") is none
  })
}

fn request_for(texts: [Str]) -> Text {
  documents.Request { missing: texts.map(text => content_of(text)) }.encode()
}

test "each ship's starting state is identified" with scenarios {
  with_tool(() => {
    _ = build_for_fleet()
    expect succeed("check update --tree aurora --work work")
      == "The tree is the edition reported by Aurora.\nEvery file has a verified source.\n"
    expect succeed("check update --tree borealis --work work").contains("reported by Borealis.")
    expect succeed("check update --tree target --work work") == "The tree is already up to date.\n"
  })
}

test "a file that was altered aboard is requested, though its size is the same" with scenarios {
  with_tool(() => {
    _ = build_for_fleet()
    write_file("aurora/films/a", "FILM")
    report = """
      The tree has been altered, or isn't one that this update knows.
      No source for films/a
      No source for films/b
      Nothing was changed. Send work/request.json ashore for 1 content (4 B).

      """
    expect run_command("check update --tree aurora --work work")
      == CommandResult { exit_code: 3, stdout: report }
    expect read_file("work/request.json") == request_for(["film"])

    // Once it turns up, under any name, the request is withdrawn.
    write_file("aurora/lost/found", "film")
    expect succeed("check update --tree aurora --work work").contains("verified source")
    expect read_file("work/request.json") is none
  })
}

test "a piece that was damaged or lost in transit is requested, if this ship needs it"
    with scenarios {
  with_tool(() => {
    _ = build_for_fleet()
    piece = "update/contents/{content_of("map").sha256}"
    if each(true, false) { write_file(piece, "nap") } else { scenarios.remove_file(piece) }
    expect run_command("check update --tree aurora --work work").exit_code == 3
    expect read_file("work/request.json") == request_for(["map"])
    expect succeed("check update --tree borealis --work work").contains("verified source")
  })
}

test "a damaged or hostile manifest is refused" with scenarios {
  with_tool(() => {
    _ = build_for_fleet()
    command = "check update --tree aurora --work work"
    write_file("update/manifest.json.gz", "nonsense")
    expect refusal(command).contains("is damaged, or isn't a manifest")

    escaping = documents.Manifest.of(Listing { entries: [file_entry("../a", "map")] }, [])
    write_file("update/manifest.json.gz", escaping.encode())
    expect refusal(command).contains("has an entry that can't be made: ../a")

    emptied = documents.Manifest { ..escaping, target: Listing { entries: [] } }
    write_file("update/manifest.json.gz", emptied.encode())
    expect refusal(command).contains("doesn't match its fingerprint")
  })
}

test "places that overlap, or belong to someone else, are refused" with scenarios {
  with_tool(() => {
    _ = build_for_fleet()
    make_tree("other", "deck/ shortcut->deck")
    expect refusal("check update --tree aurora --work aurora/w").contains("inside each other")
    expect refusal("check update --tree aurora/films --work aurora").contains("inside each other")
    expect refusal("check other/deck --tree other --work work").contains("is inside the tree")
    expect refusal("check update --tree aurora --work borealis").contains("isn't a work folder")
    expect refusal("check update --tree other/shortcut/ --work work").contains("is a link")
    expect refusal("check update --tree nowhere --work work").contains("no such file")
  })
}

test "one update brings every ship to the target, and keeps its old tree" with scenarios {
  with_tool(() => {
    _ = build_for_fleet()
    for ship in ["aurora", "borealis"] {
      before = show_tree(ship)
      command = "apply update --tree {ship} --work {ship}-work"
      expect succeed(command).ends_with("updated. The old one is in {ship}-work/previous.\n")
      expect show_tree(ship) == show_tree("target")
      expect succeed(command) == "The tree is already up to date.\n"
      expect show_tree("{ship}-work/previous") == before
    }
  })
}

test "the tree is untouched by a check, or while a piece is missing" with scenarios {
  with_tool(() => {
    _ = build_for_fleet()
    before = show_tree("aurora")
    _ = succeed("check update --tree aurora --work work")
    scenarios.remove_file("update/contents/{content_of("new").sha256}")
    expect run_command("apply update --tree aurora --work work").exit_code == 3
    expect show_tree("aurora") == before
  })
}

test "an altered tree that lacks nothing is updated, and its alterations are kept aside"
    with scenarios {
  with_tool(() => {
    _ = build_for_fleet()
    make_tree("aurora", "crew/rota=mine")
    expect succeed("apply update --tree aurora --work work")
      .starts_with("The tree has been altered")
    expect show_tree("aurora") == show_tree("target")
    expect read_file("work/previous/crew/rota") == "mine"
    expect refusal("apply work/previous/crew --tree aurora --work work").contains("gets removed")
  })
}

// Takes the ship's inventory, builds an update from it, and applies that.
fn bring_to_target(ship: Str, update: Str) {
  _ = succeed("inventory --tree {ship} --ship Ship --out ship.inv")
  _ = succeed("build target ship.inv --out {update}")
  _ = succeed("apply {update} --tree {ship} --work work")
  expect show_tree(ship) == show_tree("target")
}

test "contents can trade places, and a path can change its kind" with scenarios {
  with_tool(() => {
    make_tree("ship", "a=one b=two c/d=three e=four f->c")
    make_tree("target", "a=two b=one c=three e/e=four f/d=four")
    bring_to_target("ship", "update")
    expect pieces_in("update").is_empty()
  })
}

test "modes travel, the top keeps its own, and read-only folders can be replaced" with scenarios {
  with_tool(() => {
    make_tree("ship", "run=script")
    set_mode("ship", 0o2750)
    make_tree("target", "run=script locked/key=secret drop/")
    set_mode("target/run", 0o755)
    set_mode("target/locked/key", 0o400)
    set_mode("target/locked", 0o555)
    set_mode("target/drop", 0o1777)
    for round in 0..3 {
      write_file("target/round", "{round}")
      bring_to_target("ship", "update{round}")
    }

    expect details_of("ship")?.mode == 0o2750
    expect read_file("work/previous/round") == "1"
    expect details_of("work/new") is none
  })
}

test "a full disk, or one that can't swap, leaves the tree as it was" with scenarios {
  with_tool(() => {
    _ = build_for_fleet()
    _ = succeed("check update --tree aurora --work work")
    before = show_tree("aurora")
    is_full = each(true, false)
    main_host().edit_disk(disk => {
      if is_full { disk.free_bytes = 2 } else { disk.supports_swaps = false }
    })

    message = refusal("apply update --tree aurora --work work")
    expect message.contains(if is_full { "full" } else { "can't swap" })
    expect show_tree("aurora") == before
    expect details_of("work/new") is none and details_of("work/previous") is none
  })
}

test "an update that can't go live keeps the previous tree too" with scenarios {
  with_tool(() => {
    make_tree("deck", "ship/a=one")
    make_tree("target", "a=two")
    _ = succeed("inventory --tree deck/ship --ship Ship --out ship.inv")
    _ = succeed("build target ship.inv --out update")
    _ = succeed("apply update --tree deck/ship --work work")
    write_file("deck/ship/a", "three")
    set_mode("deck", 0o555)
    expect refusal("apply update --tree deck/ship --work work").contains("denied")
    expect read_file("deck/ship/a") == "three" and read_file("work/previous/a") == "one"
  })
}

// These tests run the real main on a simulated machine.
import server/scenarios { CommandResult, main_host, read_file, run_command, write_file }
import ./machine { make_tree, pieces_in, refusal, set_mode, succeed }
import ./samples { content_of }

fn with_tool(scene: fn()) { scenarios.run(main, autostart: false, scene) }

fn saved_inventory() -> documents.Inventory {
  main_host().run_function(() => documents.read_inventory("ship.inv"))
}

test "an inventory has each content once" with scenarios {
  with_tool(() => {
    make_tree("ship", "a=one b/c=one b/d=three e->a f/")
    expect succeed("inventory ship --ship Aurora --out ship.inv")
      == "The tree holds 2 contents (8 B).\n"
    expect saved_inventory().ship == "Aurora"
    expect saved_inventory().contents == [content_of("one"), content_of("three")]
  })
}

test "an inventory leaves out a file that can't be read, and says so" with scenarios {
  with_tool(() => {
    make_tree("ship", "a=one b=two")
    set_mode("ship/a", 0)
    expect run_command("inventory ship --ship Aurora --out ship.inv") == CommandResult {
      stdout: "The tree holds 1 content (3 B).\n",
      stderr: "warning: can't use \"ship/a\": access is denied\n",
    }

    expect saved_inventory().contents == [content_of("two")]
  })
}

test "an inventory can't be written into its own tree" with scenarios {
  with_tool(() => {
    make_tree("ship", "a=one")
    expect refusal("inventory ship --ship Aurora --out ship/a").contains("inside the tree")
    expect read_file("ship/a") == "one"
  })
}

test "a wrong command line exits with 2" with scenarios {
  with_tool(() => {
    expect run_command(each("", "sail", "inventory ship")).exit_code == 2
  })
}

// Aurora and Borealis hold different old editions. Between them they lack "map" and "new".
fn build_for_fleet() -> Text {
  make_tree("aurora", "films/a=film map=oldmap news=stale")
  make_tree("borealis", "attic/b=film deck/plan=map")
  make_tree("target", "empty/ films/a=film films/b=film map=map news=new signs/1=new today->news")
  _ = succeed("inventory aurora --ship Aurora --out aurora.inv")
  _ = succeed("inventory borealis --ship Borealis --out borealis.inv")
  succeed("build target aurora.inv borealis.inv --out update")
}

test "an update carries each content that some ship lacks, once" with scenarios {
  with_tool(() => {
    expect build_for_fleet()
      == "The target holds 3 contents (10 B).\nThe update carries 2 contents (6 B).\n"
    expect pieces_in("update") == ["map", "new"]
  })
}

test "an update replaces nothing, and stays out of the target" with scenarios {
  with_tool(() => {
    _ = build_for_fleet()
    expect refusal("build target aurora.inv --out update").contains("already exists")
    expect refusal("build target aurora.inv --out target/update").contains("inside the target")
    expect run_command("build target --out other").exit_code == 2
  })
}

test "no update is built from a damaged inventory or an unreadable target" with scenarios {
  with_tool(() => {
    _ = build_for_fleet()
    whole = scenarios.read_file_bytes("aurora.inv") else panic("it was just written")
    write_file("cut.inv", whole[..whole.size - 1])
    expect refusal("build target cut.inv --out other").contains("\"cut.inv\" is damaged")
    expect refusal("build target update/manifest.json.gz --out other")
      .contains("isn't an inventory")

    set_mode("target/films/a", 0)
    expect refusal("build target aurora.inv --out other").contains("target/films/a")
    expect read_file("other/manifest.json.gz") is none
  })
}

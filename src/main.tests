// These tests run the real main on a simulated machine.
import server/scenarios { CommandResult, main_host, read_file, run_command, write_file }
import ./machine { make_tree, refusal, set_mode, succeed }
import ./samples { content_of }

fn with_tool(scene: fn()) { scenarios.run(main, autostart: false, scene) }

fn saved_inventory() -> documents.Inventory {
  main_host().run_function(() => documents.read_inventory("ship.inv"))
}

test "an inventory has each content once" with scenarios {
  with_tool(() => {
    make_tree("ship", "a=one b/c=one b/d=three e->a f/")
    expect succeed("inventory ship --ship Aurora --out ship.inv")
      == "The tree holds 2 contents (8 B).\n"
    expect saved_inventory().ship == "Aurora"
    expect saved_inventory().contents == [content_of("one"), content_of("three")]
  })
}

test "an inventory leaves out a file that can't be read, and says so" with scenarios {
  with_tool(() => {
    make_tree("ship", "a=one b=two")
    set_mode("ship/a", 0)
    expect run_command("inventory ship --ship Aurora --out ship.inv") == CommandResult {
      stdout: "The tree holds 1 content (3 B).\n",
      stderr: "warning: can't use \"ship/a\": access is denied\n",
    }

    expect saved_inventory().contents == [content_of("two")]
  })
}

test "an inventory can't be written into its own tree" with scenarios {
  with_tool(() => {
    make_tree("ship", "a=one")
    expect refusal("inventory ship --ship Aurora --out ship/a").contains("inside the tree")
    expect read_file("ship/a") == "one"
  })
}

test "a wrong command line exits with 2" with scenarios {
  with_tool(() => {
    expect run_command(each("", "sail", "inventory ship")).exit_code == 2
  })
}

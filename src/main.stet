// The command line. README.md says how the commands fit together.
import cli
import ./aboard
import ./ashore
import ./documents { ShipName }

// Builds one small update that brings every ship's tree to the same target.
data Options { command: Command }

type Command =
  | inventory(tree: cli.File, InventoryOptions)  // aboard: record what a tree holds
  | build(target: cli.File, inventories: Files, BuildOptions)  // ashore: build the update
  | check(update: cli.File, AboardOptions)  // aboard: see if an update has all that's needed

type Files = List<cli.File> where it.size > 0

data InventoryOptions {
  ship: ShipName,  // the name of this ship
  out: cli.File,   // the inventory to write
}

data BuildOptions {
  out: cli.File,  // the update folder to create
}

data AboardOptions {
  tree: cli.File,  // the live tree
  work: cli.File,  // a folder for this program alone, on the same disk as the tree
}

Options is cli.Cli { command as "COMMAND" }
InventoryOptions is cli.Cli { ship as "--ship NAME" }

const pieces_are_missing: u8 = 3

fn main() -> u8 {
  options = cli.read<Options>("shipshape") catch e { return cli.report(e) }
  match options.command {
    :inventory(tree, given) => aboard.take_inventory(tree.path(), given.ship, given.out.path())
    :build(target, inventories, given) => {
      fleet = inventories.map(file => documents.read_inventory(file.path()))
      ashore.build_update(target.path(), fleet, given.out.path())
    }
    :check(update, given) => {
      outcome = aboard.check_update(update.path(), given.tree.path(), given.work.path())
      if outcome is :requested { return pieces_are_missing }
    }
  }

  0
}

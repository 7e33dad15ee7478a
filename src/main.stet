// The command line. README.md says how the commands fit together.
must only panic explicitly

import cli
import ./aboard
import ./ashore
import ./documents { ShipName }

// Builds one small update that brings every ship's tree to the same target.
data Options { command: Command }

type Command =
  | inventory(InventoryOptions)                                // aboard: record what a tree holds
  | build(target: cli.File, inventories: Files, BuildOptions)  // ashore: build the update
  | check(update: cli.File, AboardOptions)                     // aboard: see if it has all it needs
  | apply(update: cli.File, AboardOptions)                     // aboard: bring a tree to the target
  | supply(target: cli.File, requests: Files, SupplyOptions)   // ashore: answer ships' requests

type Files = List<cli.File> where it.size > 0

data InventoryOptions {
  tree: cli.File,  // the live tree
  ship: ShipName,  // the name of this ship
  out: cli.File,   // the inventory to write
}

data BuildOptions {
  out: cli.File,  // the update folder to create
}

data AboardOptions {
  tree: cli.File,        // the live tree
  work: cli.File,        // a folder for this program alone, on the same disk as the tree
  also: List<cli.File>,  // a parcel, or any other folder to look in
}

data SupplyOptions {
  out: cli.File,  // the parcel folder to create
}

Options is cli.Cli { command as "COMMAND" }
InventoryOptions is cli.Cli { ship as "--ship NAME" }

const pieces_are_missing: u8 = 3

fn main() -> u8 {
  options = cli.read<Options>("shipshape") catch e { return cli.report(e) }
  match options.command {
    :inventory(given) => aboard.take_inventory(given.tree.path(), given.ship, given.out.path())
    :build(target, inventories, given) => {
      fleet = inventories.map(file => documents.read_inventory(file.path()))
      ashore.build_update(target.path(), fleet, given.out.path())
    }
    :check(update, given) => return run_aboard(update, given, is_dry_run: true)
    :apply(update, given) => return run_aboard(update, given, is_dry_run: false)
    :supply(target, files, given) => {
      requests = files.map(file => documents.read_request(file.path()))
      ashore.supply_pieces(target.path(), requests, given.out.path())
    }
  }

  0
}

fn run_aboard(update: cli.File, given: AboardOptions, is_dry_run: Bool) -> u8 {
  places = aboard.Places {
    update: update.path(),
    extras: given.also.map(folder => folder.path()),
    tree: given.tree.path(),
    work: given.work.path(),
  }

  match aboard.update_tree(places, is_dry_run) {
    :current | :ready | :updated => 0
    :requested => pieces_are_missing
  }
}

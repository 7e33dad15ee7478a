// Sets up and inspects trees on the simulated machine of a scenario test.
import file_details
import io
import tasks
import unix
import server/scenarios { CommandResult, main_host, run_command, write_file }

// Makes a tree from words such as "a/b=text" for a file, "a/" for a folder and "c->a/b" for a link.
pub fn make_tree(top: Str, words: Str) {
  main_host().run_function(() => io.make_folders("./{top}"))
  for word in words.words() {
    if word.cut_text("->") is (path, some(target)) {
      main_host().run_function(() => {
        file_details.make_symlink_below(io.Folder.open_to_edit("./{top}"), path, target)
      })
    } else if word.cut('=') is (path, some(text)) {
      write_file("{top}/{path}", text)
    } else {
      main_host().run_function(() => {
        io.Folder.open_to_edit("./{top}").make_folders(word.trim_suffix("/"))
      })
    }
  }

  main_host().run_function(() => io.sync_tree("./{top}"))  // Or a power cut could lose a link.
}

pub fn set_mode(path: Str, mode: Int) {
  main_host().run_function(() => {
    file_details.set_metadata(io.Folder.open_to_edit("."), path, mode: mode)
  })
}

// Overwrites the start of a file in place, and then puts its time back, as `touch -r` can. It first
// waits for a tick of the disk's clock, since two changes in one tick leave the same details.
pub fn overwrite_unseen(path: Str, text: Str) {
  _ = tasks.sleep(11ms)
  main_host().run_function(() => {
    file = io.Folder.open_to_edit(".").open_to_write(path, create: false)
    modified = file_details.metadata_of(file).modified
    file.write_at(0, text)
    file_details.set_metadata(file, modified: modified)
  })
}

// Returns the texts that an update or a parcel carries, sorted.
pub fn pieces_in(top: Str) -> List<Text> {
  main_host().run_function(() => {
    folder = io.Folder.open_to_read("./{top}")
    folder.list_names("contents").map(name => folder.read_text("contents/{name}")).sorted()
  })
}

// Runs a command that has to succeed without a warning, and returns its output.
pub fn succeed(command: Str) -> Text {
  outcome = run_command(command)
  expect outcome == CommandResult { stdout: outcome.stdout }
  outcome.stdout
}

// Runs a command that has to fail, and returns its message.
pub fn refusal(command: Str) -> Text {
  outcome = run_command(command)
  expect outcome.exit_code == 1
  outcome.stderr
}

// Describes a tree, with each entry's mode, without any help from the program's own scan.
pub fn show_tree(top: Str) -> Text {
  main_host().run_function(() => {
    folder = io.Folder.open_to_read(".").subfolder(top)
    folder.walk("", _ => true).map(entry => show_entry(folder, entry.name)).join(" ")
  })
}

fn show_entry(folder: io.Folder, path: Str) -> Text {
  details = file_details.metadata_in(folder, path) else panic("it was just listed")
  match details.kind {
    :folder => "{path}/:{details.mode.to_radix(8, 3)}"
    :file => "{path}={folder.read_text(path)}:{details.mode.to_radix(8, 3)}"
    else => "{path}->{file_details.link_target_in(folder, path).utf8_lossy()}"
  }
}

pub fn details_of(path: Str) -> unix.Metadata? {
  main_host().run_function(() => file_details.metadata_in(io.Folder.open_to_read("."), path))
}

pub fn set_owner(path: Str, id: Int) {
  main_host().run_function(() => {
    file_details.set_metadata(io.Folder.open_to_edit("."), path, user: id, group: id)
  })
}

// Reads a folder into a Tree, without following any link.
import file_details
import io
import system
import unix { Metadata }
import ./attributes { Attributes }
import ./exclusions { Pattern }
import ./trees { Entry, Kind, Tree }

// Whatever couldn't be listed or looked at is recorded as unreadable.
spec fn has_marked_failures(tree: Tree) -> Bool {
  (every io.Folder.list_names(_, path) failed _ { tree.entries.get(path) is some(:unreadable(_)) })
    and (every read_entry(_, path, _) failed _ { tree.entries.get(path) is some(:unreadable(_)) })
}

spec fn was_listed(path: Str) -> Bool {
  any io.Folder.list_names(_, listed) returned _ { listed == path }
}

spec fn has_listed_each_folder(tree: Tree) -> Bool {
  was_listed("")
    and every path, entry in tree.entries { entry is not :folder(_) or was_listed(path) }
}

spec fn was_found_as(path: Str, kind: Kind) -> Bool {
  any file_details.metadata_in(_, seen) returned some(found) {
    seen == path and kind_of(found.kind) == kind
  }
}

// Nothing is passed off as another kind of entry, which would have its copy deleted.
spec fn has_true_kinds(tree: Tree) -> Bool {
  (every path, entry in tree.entries {
    entry is :unreadable(_) or was_found_as(path, entry.kind())
  }) and (every path in tree.drafts { was_found_as(path, :file) })
}

spec fn has_recorded(tree: Tree, patterns: [Pattern], folder: Str, names: [Text]) -> Bool {
  every name in names {
    tree.has_seen(trees.join(folder, name))
      or trees.is_in_history(trees.join(folder, name))
      or exclusions.is_excluded(patterns, trees.join(folder, name))
  }
}

// Why a scan passes over a path, and all that's below it, without looking at it.
pub type Omission = excluded | history

// Exclusion comes first, so that a pattern also drops the line that says that a history is skipped.
pub fn omission_of(patterns: [Pattern], path: Str) -> Omission? {
  claim (result is none)
    == not (exclusions.is_excluded(patterns, path) or trees.is_in_history(path))

  if exclusions.leaves_out(patterns, path) { return :excluded }
  if trees.stands_apart(path) { return :history }
  none
}

// Fails if the top itself can't be listed. Any other failure becomes an unreadable entry.
pub fn read_tree(top: io.Folder, patterns: [Pattern]) -> Tree {
  claim never uses files except [files.read]
  claim if succeeds {
    has_marked_failures(result) and has_listed_each_folder(result)
  }

  claim if succeeds { has_true_kinds(result) }
  claim if succeeds { result.leaves_out_history() }
  claim if succeeds { exclusions.has_nothing_excluded(result, patterns) }
  claim before read_entry(_, path, _) { not exclusions.is_excluded(patterns, path) }

  // No name is left out unless it's the history's or excluded, so no folder looks emptier than it
  // is.
  claim if succeeds {
    every io.Folder.list_names(_, folder) returned names {
      has_recorded(result, patterns, folder, names)
    }
  }

  var tree = Tree { folder_ids: Set.of([id_of(file_details.metadata_of(top))]) }
  var waiting: List<(Text, List<Text>)> = [("", top.list_names())]
  while waiting.pop() is some((folder, names)) {
    invariant tree.leaves_out_history() and exclusions.has_nothing_excluded(tree, patterns)
    invariant has_marked_failures(tree) and has_listed_each_folder(tree) and has_true_kinds(tree)
    invariant every io.Folder.list_names(_, listed) returned found {
      has_recorded(tree, patterns, listed, found) or waiting.has((listed, found))
    }

    for at, name in names {
      invariant tree.leaves_out_history() and exclusions.has_nothing_excluded(tree, patterns)
      invariant has_marked_failures(tree) and has_listed_each_folder(tree) and has_true_kinds(tree)
      invariant has_recorded(tree, patterns, folder, names[..at])
      invariant every io.Folder.list_names(_, listed) returned found {
        has_recorded(tree, patterns, listed, found)
          or waiting.has((listed, found))
          or (listed == folder and found == names)
      }

      path = trees.join(folder, name)
      if omission_of(patterns, path) is some(omission) {
        match omission {
          :excluded => tree.note_excluded(path)
          :history => tree.has_history = true
        }

        continue
      }

      // A folder that's changing may list a name twice.
      if tree.entries.has(path) { continue }

      (entry, inside) = read_entry(top, path, edit tree.folder_ids) catch e {
        (Entry.unreadable("{e.reason}"), [])
      }

      if not inside.is_empty() { waiting.push((path, inside)) }
      if entry is :file(_, _) and trees.is_draft_name(name) {
        tree.drafts.push(path)
      } else {
        tree.entries[path] = entry
      }
    }
  }

  tree
}

// A scan misses what's moved from a folder that it hasn't reached to one that it has passed. So
// this lists each folder again, and describes each name that's new and each listing that fails. It
// goes by names, since a folder's time also moves when something excluded comes or goes.
pub fn find_doubts(top: io.Folder, tree: Tree, patterns: [Pattern]) -> List<Text> {
  claim never uses files except [files.read]
  claim if result.is_empty() {
    has_listed_each_folder(tree) and has_found_nothing_new(tree, patterns)
  }

  var folders: List<Text> = [""]
  for path, entry in tree.entries {
    if entry is :folder(_) { folders.push(path) }
  }

  prove every path, entry in tree.entries { entry is not :folder(_) or folders.has(path) }

  var doubts = List<Text>()
  for done, folder in folders {
    invariant if doubts.is_empty() {
      every earlier in folders[..done] { was_listed(earlier) }
    }

    names = top.list_names(folder) catch e {
      doubts.push("can't read {e.unquoted()}")
      continue
    }

    for path in find_new(tree, patterns, folder, names) {
      doubts.push("{top.name_of(path)} has appeared during the scan")
    }
  }

  doubts
}

spec fn has_found_nothing_new(tree: Tree, patterns: [Pattern]) -> Bool {
  every io.Folder.list_names(_, folder) returned names {
    has_recorded(tree, patterns, folder, names)
  }
}

fn find_new(tree: Tree, patterns: [Pattern], folder: Str, names: [Text]) -> List<Text> {
  claim if result.is_empty() { has_recorded(tree, patterns, folder, names) }

  var paths = List<Text>()
  for name in names {
    path = trees.join(folder, name)
    if tree.entries.has(path) or omission_of(patterns, path) is not none { continue }
    if not tree.drafts.has(path) { paths.push(path) }
  }

  paths
}

// Returns the entry, and the names in it if it's a folder.
fn read_entry(top: io.Folder, path: Str, edit folder_ids: Set<(Int, Int)>) -> (Entry, List<Text>) {
  // A folder is only recorded with the names from a listing that worked.
  claim if succeeds and result.0 is :folder(_) {
    any io.Folder.list_names(_, listed) returned names { listed == path and names == result.1 }
  }

  // A name that's listed and then missing may have moved to a folder that was scanned earlier, so
  // it doesn't count as removed.
  found = file_details.metadata_in(top, path) else fail top.error(path, :missing)
  match found.kind {
    :folder => {
      folder_ids.add(id_of(found))
      (:folder(Attributes.of(found)), top.list_names(path))
    }
    :file => {
      _ = top.open(path)  // This finds an unreadable file before anything is planned for it.
      (:file(found.size, Attributes.of(found)), [])
    }
    :link => (:link(system.decode_file_name(file_details.link_target_in(top, path))), [])
    :pipe | :socket | :char_device | :block_device | :unknown => (:special, [])
  }
}

// What an open file is now. By the time that its bytes are read, it may not be what the scan saw,
// and the old permissions could then show them to the wrong people.
pub fn entry_of(file: io.File) -> Entry {
  found = file_details.metadata_of(file)
  :file(found.size, Attributes.of(found))
}

// A path that can't be looked at doesn't count, and is reported when it's written to.
pub fn leads_to_unscanned_folder(top: io.Folder, tree: Tree, path: Str) -> Bool {
  found = (file_details.metadata_in(top, path) catch _ { none }) else return false
  found.kind is :folder and not tree.folder_ids.has(id_of(found))
}

fn id_of(found: Metadata) -> (Int, Int) { (found.device, found.inode) }

pub table kind_of(kind: system.FileKind) -> Kind {
  :file   => :file
  :folder => :folder
  :link   => :link
  else    => :special
}

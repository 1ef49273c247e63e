// Reads a folder into a Tree, without following any link.
import file_details
import file_trees
import io
import system
import unix { Metadata }
import ./attributes { Attributes }
import ./trees { Entry, Kind, Tree }

// Fails if the top itself can't be listed. Any other failure becomes an unreadable entry.
pub fn read_tree(top: io.Folder) -> Tree {
  var tree = Tree { folder_ids: Set.of([id_of(file_details.metadata_of(top))]) }
  var waiting: List<(Text, List<Text>)> = [("", top.list_names())]
  while waiting.pop() is some((folder, names)) {
    for name in names {
      path = trees.join(folder, name)
      (entry, inside) = read_entry(top, path, edit tree.folder_ids) catch e {
        (Entry.unreadable("{e.reason}"), [])
      }

      if not inside.is_empty() { waiting.push((path, inside)) }
      if entry is :file(_, _) and file_trees.is_unfinished(name) {
        tree.drafts.push(path)
      } else {
        tree.entries[path] = entry
      }
    }
  }

  tree
}

// Returns the entry, and the names in it if it's a folder.
fn read_entry(top: io.Folder, path: Str, edit folder_ids: Set<(Int, Int)>) -> (Entry, List<Text>) {
  // A folder is only recorded with the names from a listing that worked.
  claim if succeeds and result.0 is :folder(_) {
    any io.Folder.list_names(_, listed) returned names { listed == path and names == result.1 }
  }

  // A name that's listed and then missing may have moved to a folder that was scanned earlier, so
  // it doesn't count as removed.
  found = file_details.metadata_in(top, path) else fail top.error(path, :missing)
  match found.kind {
    :folder => {
      folder_ids.add(id_of(found))
      (:folder(Attributes.of(found)), top.list_names(path))
    }
    :file => {
      _ = top.open(path)  // This finds an unreadable file before anything is planned for it.
      (:file(found.size, Attributes.of(found)), [])
    }
    :link => (:link(system.decode_file_name(file_details.link_target_in(top, path))), [])
    :pipe | :socket | :char_device | :block_device | :unknown => (:special, [])
  }
}

fn id_of(found: Metadata) -> (Int, Int) { (found.device, found.inode) }

pub table kind_of(kind: system.FileKind) -> Kind {
  :file   => :file
  :folder => :folder
  :link   => :link
  else    => :special
}

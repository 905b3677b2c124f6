// The list of what a run writes, which is saved with it. A later run goes by it to tell the
// command's files from the editor's.
import codec
import file_trees
import json { Json }
import sha256

pub const file_name = "written.json"
pub const pictures_folder = "pictures"

// A file is known by its contents, so one that's been corrected no longer matches.
pub type Item = folder | file(digest: Text)

// By their paths in the folder. A folder comes before what's in it.
pub type Items = Map<Text, Item>

pub data Inventory { paper: Text, date: Text, items: Items }

pub Inventory is Json { is_saved = true }

pub fn file_with(contents: [u8]) -> Item { :file(codec.hex(sha256.sha256(contents))) }

// The folder itself counts.
pub fn is_in_pictures(path: Str) -> Bool { path.cut('/').0 == pictures_folder }

// Whether it's named like the hidden file that a save leaves if it's stopped.
pub fn is_unfinished(path: Str) -> Bool { file_trees.is_unfinished(path.cut_last('/').1 else path) }

// The folders that a path leads through, from the top down.
pub fn folders_over(path: Str) -> List<Text> {
  var folders = List<Text>()
  for at, byte in path.bytes {
    if byte == '/' { folders.push(path[..at]) }
  }

  folders
}

expect folders_over("pictures/1987/old.jpg") == ["pictures", "pictures/1987"]
expect folders_over("index.html").is_empty()

// Copies the articles' pictures to go with the web pages. An export chooses their names, so they're
// read through a Folder, which no name or link can lead out of.
import io
import ./article { Article, Warning }
import ./edition { Edition }
import ./inventory { Items, pictures_folder }

// `names` has the pictures to copy, and `exported` all that the export names.
pub data Originals { folder: io.Folder, names: Set<Text>, exported: Set<Text> }

fn path_of(name: Str) -> Text { "{pictures_folder}/{name}" }

fn names_in(article: Article) -> List<Text> { article.figures.flat_map(figure => figure.pictures) }

fn is_there(source: io.Folder, name: Str) -> Bool {
  stat = source.stat(name) catch io.Error { reason: :invalid | :link | :not_folder, .. } { none }
  stat?.kind is some(:file)
}

// Returns the pictures that can be copied, and adds a warning to its article for each of the
// others.
pub fn look_for(edit edition: Edition, source: io.Folder) -> Set<Text> {
  var found = Set<Text>()
  for edit article in edition.articles {
    for name in names_in(article) {
      if is_there(source, name) {
        _ = found.add(name)
      } else {
        box = article.picture_boxes.get(name) else panic("each picture is a box's")
        warning = Warning { text: "the picture \"{name}\" isn't in the pictures folder", box }
        _ = article.warnings.push_unique(warning)
      }
    }
  }

  found
}

pub fn all_in(edition: Edition) -> Set<Text> {
  Set.of(edition.articles.flat_map(names_in) + edition.unplaced.filter_map(entry => entry.picture))
}

// A file as one folder has it, whatever path leads there. Removing a hard link that's in another
// folder doesn't remove this one.
data Entry { device: Int, folder: Int, file: Int }

fn entry_at(top: io.Folder, path: Str) -> Entry? {
  if not is_there(top, path) { return none }
  folder = try top.stat(if path.cut_last('/') is (over, some(_)) { over } else { "" })
  Entry { device: folder.device, folder: folder.inode, file: (try top.stat(path)).inode }
}

// The export's pictures that would be gone from their source if `paths` were removed from `out`.
pub fn Originals.lost_with(self, paths: [Text], out: io.Folder) -> List<Text> {
  removed = Set.of(paths.filter_map(path => entry_at(out, path)))
  @exported.keys().filter(name => {
    // No run needs to read a picture that's in no article.
    found = entry_at(@folder, name) catch io.Error { reason: :denied, .. } { none }
    found is some(entry) and removed.has(entry)
  })
}

// Those of `paths` that are in the pictures' folder, but in no article. A hidden file, such as a
// Mac leaves in any folder, isn't a picture.
pub fn unused_among(paths: [Text], edition: Edition) -> List<Text> {
  used = Set.of(edition.articles.flat_map(names_in).map(name => path_of(name)))
  paths.filter(
    path => path.starts_with("{pictures_folder}/")
      and not path.contains("/.")
      and not used.has(path)
  )
}

// What `copy_into` makes.
pub fn Originals.copies(self) -> Items {
  var items = Items()
  items[pictures_folder] = :folder
  for name in @names {
    for folder in inventory.folders_over(path_of(name)) { items[folder] = :folder }
    items[path_of(name)] = inventory.file_with(@folder.read(name))
  }

  items
}

// `kept` has the paths that are already as they should be.
pub fn Originals.copy_into(self, out: io.Folder, kept: Set<Text>) {
  out.make_folders(pictures_folder)
  for name in @names {
    if kept.has(path_of(name)) { continue }
    if name.cut_last('/') is (folder, some(_)) { out.make_folders(path_of(folder)) }
    out.save_new(path_of(name), @folder.read(name))
  }
}

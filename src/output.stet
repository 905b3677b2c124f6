// Writes an edition into its folder.
import io
import json
import ./edition { Edition }
import ./inventory { Inventory, Item, Items }
import ./pictures { Originals }
import ./renewal { Found, Renewal }
import ./report
import ./site

const index_name = "index.html"

data Document { name: Text, text: Text }

// All that a run writes, which `listed` names.
pub type Output { documents: List<Document>, index: Text, listed: Inventory }

fn documents_of(edition: Edition) -> List<Document> {
  reports: List<Document> = [
    Document { name: "articles.json", text: report.as_json(edition) },
    Document { name: "report.txt", text: report.as_text(edition) },
  ]

  reports + List.filled_by(edition.articles.size, at => Document {
    name: site.file_name(at, edition.articles[at]),
    text: site.article_page(edition, edition.articles[at]),
  })
}

pub spec fn Output.has_text(self, text: Text) -> Bool {
  any document in @documents { document.text == text }
}

pub spec fn Output.is_saved(self) -> Bool {
  every document in @documents {
    any io.Folder.save_new(_, _, bytes) returned _ { bytes == document.text }
  }
}

pub fn Output.new(edition: Edition, originals: Originals?) -> Output {
  claim if succeeds { result.has_text(report.as_text(edition)) }
  claim if succeeds {
    every article in edition.articles { result.has_text(site.article_page(edition, article)) }
  }

  (documents, index) = (documents_of(edition), site.index_page(edition))
  var items: Items = if originals is some(found) { found.copies() } else { Map() }
  for document in documents { items[document.name] = inventory.file_with(document.text) }
  items[index_name] = inventory.file_with(index)
  Output { documents, index, listed: Inventory { paper: edition.paper, date: edition.date, items } }
}

fn as_json(listed: Inventory) -> Text { json.pretty(json.encode(listed)) + "\n" }

fn Output.fill(self, originals: Originals?, out: io.Folder, kept: Set<Text>) {
  claim if succeeds { @is_saved() }

  for document in @documents { out.save_new(document.name, document.text) }
  if originals is some(found) { found.copy_into(out, kept) }

  // This comes last, so that a folder with an index is complete.
  out.save_new(index_name, @index)
}

pub fn Output.write(self, originals: Originals?, out: io.Folder) {
  claim if succeeds { @is_saved() }

  // Nothing is overwritten or removed, since these calls can't do either.
  claim never uses files except [files.read, io.Folder.make_folders, io.Folder.save_new]

  // This comes first, so that all that an unfinished run leaves is listed.
  out.save_new(inventory.file_name, as_json(@listed))
  @fill(originals, out, Set())
}

// A run writes in no other folder than pictures/, so the editor's others aren't entered.
fn survey(out: io.Folder, earlier: Items, wanted: Items) -> Found {
  var found = Found()
  for entry in out.walk(enter: path => inventory.is_in_pictures(path)) {
    path = entry.name
    found[path] = match entry.stat.kind {
      :folder => Item.folder
      :file if earlier.has(path) or wanted.has(path) or inventory.is_unfinished(path) =>
        inventory.file_with(out.read(path))
      else => none
    }
  }

  found
}

pub fn Output.plan_over(self, earlier: Inventory, out: io.Folder) -> Renewal {
  claim if succeeds {
    every entry in result.removed {
      renewal.is_expendable(entry.0, entry.1, earlier.items, @listed.items)
    }
  }

  renewal.plan(survey(out, earlier.items, @listed.items), earlier.items, @listed.items)
}

fn remove(out: io.Folder, path: Text, item: Item) {
  if item is :folder {
    _ = out.remove_folder_if_empty(path)
    return
  }

  // The editor may have saved it since the survey.
  if inventory.file_with(out.read(path)) != item { fail out.error(path, :changed) }
  out.remove(path)
}

// Wherever this is stopped, the folder's inventory lists all of the command's files that are there.
pub fn Output.write_again(self, originals: Originals?, out: io.Folder, plan: Renewal) {
  claim if succeeds { @is_saved() }

  // A file is only removed if it's just been read, and has the contents that the plan gives.
  claim before io.Folder.remove(_, path) {
    last io.Folder.read(_, path) returned contents
      and plan.removed.any(entry => entry.0 == path and entry.1 == inventory.file_with(contents))
  }

  // Only the inventory is overwritten, since the other calls can't do that.
  claim before io.Folder.save(_, path, _) { path == inventory.file_name }
  claim never uses files except [
    files.read,
    io.Folder.make_folders,
    io.Folder.save_new,
    io.Folder.save,
    io.Folder.remove,
    io.Folder.remove_folder_if_empty,
  ]

  // The index goes first, so that a folder that still has one is complete.
  for (path, item) in plan.removed.sorted_by(entry => entry.0 != index_name) {
    remove(out, path, item)
  }

  out.save(inventory.file_name, as_json(Inventory { ..@listed, items: plan.items }))
  @fill(originals, out, plan.kept)
}

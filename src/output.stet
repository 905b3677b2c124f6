// Writes an edition into its folder.
import io
import json
import ./edition { Edition }
import ./inventory { Inventory, Items }
import ./pictures { Originals }
import ./report
import ./site

const index_name = "index.html"

data Document { name: Text, text: Text }

// All that a run writes, which `listed` names.
pub type Output { documents: List<Document>, index: Text, listed: Inventory }

fn documents_of(edition: Edition) -> List<Document> {
  reports: List<Document> = [
    Document { name: "articles.json", text: report.as_json(edition) },
    Document { name: "report.txt", text: report.as_text(edition) },
  ]

  reports + List.filled_by(edition.articles.size, at => Document {
    name: site.file_name(at, edition.articles[at]),
    text: site.article_page(edition, edition.articles[at]),
  })
}

pub fn Output.new(edition: Edition, originals: Originals?) -> Output {
  (documents, index) = (documents_of(edition), site.index_page(edition))
  var items: Items = if originals is some(found) { found.copies() } else { Map() }
  for document in documents { items[document.name] = inventory.file_with(document.text) }
  items[index_name] = inventory.file_with(index)
  Output { documents, index, listed: Inventory { paper: edition.paper, date: edition.date, items } }
}

fn as_json(listed: Inventory) -> Text { json.pretty(json.encode(listed)) + "\n" }

pub fn Output.write(self, originals: Originals?, out: io.Folder) {
  // This comes first, so that all that an unfinished run leaves is listed.
  out.save_new(inventory.file_name, as_json(@listed))
  for document in @documents { out.save_new(document.name, document.text) }
  if originals is some(found) { found.copy_into(out) }

  // This comes last, so that a folder with an index is complete.
  out.save_new(index_name, @index)
}

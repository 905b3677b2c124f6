// Decides what `--again` does with each thing that's in the folder.
import ./inventory { Item, Items, folders_over, is_in_pictures, is_unfinished }

// What's in the folder, with each folder before what's in it. It's none for a link, or for anything
// else that can't be an item of either run.
pub type Found = Map<Text, Item?>

pub data Renewal {
  removed: List<(Text, Item)>,  // with each folder after what's in it
  kept: Set<Text>,              // the pictures and their folders that are already as they should be
  left_alone: List<Text>,       // the editor's other files
  items: Items,                 // what will be the command's afterward
}

// The editor's files that would have to be overwritten or removed.
pub data InTheWay { paths: List<Text> }

type Verdict = remove(Item) | keep | leave_alone | in_the_way

fn judge(path: Text, found: Item?, earlier: Items, wanted: Items) -> Verdict {
  if found is some(item) {
    is_right = wanted.get(path) == item
    if is_right and is_in_pictures(path) { return :keep }

    // A page that's right is written again, so that the index can be removed first and saved last.
    if is_right or earlier.get(path) == item { return :remove(item) }
    if item is :file(_) and is_unfinished(path) { return :remove(item) }
  }

  is_in_place_of_file = folders_over(path).any(folder => wanted.get(folder) is some(:file(_)))
  if wanted.has(path) or earlier.has(path) or is_in_place_of_file {
    :in_the_way
  } else {
    :leave_alone
  }
}

// Whether nothing of the editor's is lost if it's removed.
pub spec fn is_expendable(path: Text, item: Item, earlier: Items, wanted: Items) -> Bool {
  earlier.get(path) == item
    or wanted.get(path) == item and not is_in_pictures(path)
    or is_unfinished(path)
}

pub fn plan(found: Found, earlier: Items, wanted: Items) -> Renewal {
  claim if succeeds {
    every entry in result.removed { is_expendable(entry.0, entry.1, earlier, wanted) }
  }

  // Nothing lingers under a name of either run's, unless it's just what this one would write.
  claim if succeeds {
    every path, item in found {
      if earlier.has(path) or wanted.has(path) {
        item is some(there)
          and (result.removed.has((path, there))
            or result.kept.has(path) and wanted.get(path) == there)
      }
    }
  }

  // A picture of the editor's is never listed as the command's, or a later run could remove it.
  claim if succeeds {
    every path, item in result.items {
      if result.kept.has(path) and item is :file(_) { earlier.get(path) == item }
    }
  }

  // A folder that the editor hasn't touched is never refused.
  claim if (every path, item in found { item is some(there) and earlier.get(path) == there }) {
    succeeds
  }

  var removed = List<(Text, Item)>(), kept = Set<Text>()
  var left_alone = List<Text>(), in_the_way = List<Text>()
  for path, item in found {
    invariant every done, was in found {
      if not _rest.has(done) and in_the_way.is_empty() and (earlier.has(done) or wanted.has(done)) {
        was is some(there)
          and (removed.has((done, there)) or kept.has(done) and wanted.get(done) == there)
      }
    }

    match judge(path, item, earlier, wanted) {
      :remove(own) => removed.push((path, own))
      :keep => _ = kept.add(path)
      :leave_alone => if item != :folder { left_alone.push(path) }
      :in_the_way => in_the_way.push(path)
    }
  }

  if not in_the_way.is_empty() { fail InTheWay { paths: in_the_way } }

  // A picture that the editor put there may be the only copy, so it stays the editor's. A folder
  // needn't, since it's only ever removed when it's empty.
  var items = copy wanted
  items.retain((path, item) => item is :folder or not kept.has(path) or earlier.get(path) == item)
  Renewal { removed: removed.reversed(), kept, left_alone, items }
}

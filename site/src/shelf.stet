// Keeps the scrapbook in the browser. Each cutting has a key of its own, so that tabs don't
// overwrite each other's, and damage to one spares the rest.
import ./rules/keepsake { cutting_from, key_of, text_of }
import ./rules/scrapbook { Cutting, Scrapbook }
import ./rules/verdicts { Tale }

// The cuttings that the browser wouldn't take, which last for this visit.
var unsaved = List<Cutting>()

pub live has_failed = not @unsaved.is_empty()

pub fn read_book() -> Scrapbook {
  var book = Scrapbook()
  for cutting in @unsaved + Tale.all.filter_map(saved) { _ = book.paste(cutting) }
  book
}

fn saved(tale: Tale) -> Cutting? { cutting_from(tale, try Storage.get(:local, key_of(tale))) }

// Returns false if another tab earned this cutting first.
pub fn keep(cutting: Cutting) -> Bool {
  if saved(cutting.tale) is not none { return false }

  // There may be room by now for those that were refused.
  @unsaved = (@unsaved + [cutting]).filter(waiting => not save(waiting))
  true
}

fn save(cutting: Cutting) -> Bool {
  saved(cutting.tale) is none and Storage.set(:local, key_of(cutting.tale), text_of(cutting.fling))
}

pub fn erase() {
  @unsaved.clear()

  // A browser that refuses this has refused to store anything.
  for tale in Tale.all { _ = Storage.set(:local, key_of(tale), none) }
}

// The book of his bad reviews, with a place for each of the crows' tales.
import ./fling { Fling }
import ./manner { Manner }
import ./verdicts { Tale, tales_of }

// This is all that's kept of a rumor, since the same two always make the same impressions.
pub data Cutting { tale: Tale, fling: Fling }

pub type Scrapbook { flings: Map<Tale, Fling> = Map() }

pub fn Scrapbook.new() -> Scrapbook {
  claim every tale: Tale { not result.has(tale) }

  Scrapbook {}
}

pub fn Scrapbook.count(self) -> Int { @flings.size }

pub fn Scrapbook.has(self, tale: Tale) -> Bool { @flings.has(tale) }

pub fn Scrapbook.is_full(self) -> Bool {
  claim result == every tale: Tale { @has(tale) }

  Tale.all.all(tale => @has(tale))
}

pub fn Scrapbook.fling_of(self, tale: Tale) -> read Fling? { @flings.get(tale) }

// A cutting keeps the first fling that earned it, so this returns false if the place is taken.
pub fn Scrapbook.paste(edit self, cutting: Cutting) -> Bool {
  claim result == not old @has(cutting.tale)
  claim if result { @fling_of(cutting.tale) == cutting.fling } else { identical(self, old self) }
  claim every other: Tale {
    other == cutting.tale or @fling_of(other) == old @fling_of(other)
  }

  if @has(cutting.tale) { return false }
  @flings[cutting.tale] = cutting.fling
  true
}

// A manner that has an empty place. One that a rumor on its way will fill is the last resort.
pub fn Scrapbook.suggestion(self, coming: [Tale]) -> Manner? {
  claim if result is some(manner) {
    any tale: Tale { tale.manner == manner and not @has(tale) }
  } else {
    every tale: Tale { @has(tale) }
  }

  empty = Tale.all.filter(tale => not @has(tale))
  (empty.first_where(tale => not coming.has(tale)) else try empty.first()).manner
}

// The tale for a new fling. `coming` are those on their way, and `latest` is the one that the last
// fling of this manner got.
pub fn Scrapbook.next_tale(self, manner: Manner, coming: [Tale], latest: Tale?) -> Tale {
  claim result.manner == manner
  claim every tale: Tale {
    if tale.manner == manner and not @has(tale) and not coming.has(tale) {
      not @has(result) and not coming.has(result) and result.place <= tale.place
    }
  }

  tales = tales_of(manner)
  if tales.first_where(tale => not @has(tale) and not coming.has(tale)) is some(fresh) {
    return fresh
  }

  tales[(latest.map(told => told.place + 1) else 0) % tales.size]
}

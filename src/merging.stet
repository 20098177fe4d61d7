// The editions of one series can each list some pages of an issue or a supplement. This makes what
// their rows would have made if they named no edition. Each keeps the edition of its first part.
import ./label { Number }
import ./listing { Issue, Supplement, distinct, sort_issues, sort_supplements }
import ./rows { Page }

// What's pooled from the parts of an issue or a supplement.
data Extent { volume: Number?, pages: List<Page>, line: Int }

trait Mergeable: Copy + Owned {
  extent(self) -> Extent
  with_extent(self, all: Extent) -> Self
}

Issue is Mergeable {
  fn extent(self) -> Extent { Extent { volume: @volume, pages: @pages, line: @line } }

  fn with_extent(self, all: Extent) -> Issue {
    Issue { ..self, volume: all.volume, pages: all.pages, line: all.line }
  }
}

Supplement is Mergeable {
  fn extent(self) -> Extent { Extent { volume: @volume, pages: @pages, line: @line } }

  fn with_extent(self, all: Extent) -> Supplement {
    Supplement { ..self, volume: all.volume, pages: all.pages, line: all.line }
  }
}

// The whole has the lowest volume, every page and the first line.
fn merge<T: Mergeable>(parts: [T]) -> T {
  if parts is [only] { return only }
  extents = parts.map(part => part.extent())
  parts[0].with_extent(Extent {
    volume: extents.filter_map(it => it.volume).min(),
    pages: distinct(extents.flat_map(it => it.pages)),
    line: extents.map(it => it.line).min() else panic("a group isn't empty"),
  })
}

pub fn issues(listed: [Issue]) -> List<Issue> {
  var merged = listed.group_by(it => (it.date, it.label)).map((_, parts) => merge(parts))
  sort_issues(edit merged)
  merged
}

pub fn supplements(listed: [Supplement]) -> List<Supplement> {
  var merged = listed.group_by(it => (it.date, it.name)).map((_, parts) => merge(parts))
  sort_supplements(edit merged)
  merged
}

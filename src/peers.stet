// How long an issue should be, going by the nearest similar ones.
import ./days { weekday }
import ./finding { Confidence }
import ./listing { last_page, page_span }
import ./rows { Page }
import ./sequence { Entry }

// An issue is compared with this many on each side, from among the nearest `peer_reach`.
pub const peers_each_side = 4
const peer_reach = 35
const fewest_peers = 3

// Whether pages are numbered within each issue, or run on from one to the next.
pub type Paging = own | running

pub type Peers { paging: Paging, lengths: List<Int>, most_end_on_backs: Bool }

// The page that a short issue should end at.
pub data Ending { page: Page, confidence: Confidence, reasons: List<Text> }

pub fn of(entries: [Entry], at: Int, paging: Paging) -> Peers {
  var lengths = List<Int>(), backs = 0
  for peer in positions(entries, at) {
    pages = entries[peer].issue.pages[..]
    lengths.push(if paging is :own { last_page(pages) } else { page_span(pages) })
    if last_page(pages) % 2 == 0 { backs += 1 }
  }

  Peers { paging, most_end_on_backs: 2 * backs > lengths.size, lengths }
}

pub fn Peers.usual(self) -> Int? {
  if @lengths.size < fewest_peers { return none }
  @lengths.first_where(length => 4 * @count(length) >= 3 * @lengths.size)
}

fn Peers.count(self, length: Int) -> Int { @lengths.count(it => it == length) }

pub fn Peers.evidence(self, length: Int) -> Text {
  likeness = match @paging {
    :own => "end at page {length}"
    :running => "have {length} pages"
  }

  "{@count(length)} of the {@lengths.size} nearest similar issues {likeness}"
}

// Where an issue that goes from page `first` to `last` should end, if that's later.
pub fn Peers.ending(self, first: Int, last: Page) -> Ending? {
  // The back of the last leaf is expected too, unless blank backs seem not to have been scanned.
  lacks_back = last % 2 == 1 and @most_end_on_backs
  usual_end = @usual().map(length => first + length - 1)
  page = try Page.of(max(usual_end else last, if lacks_back { last + 1 } else { last }))
  if page == last { return none }

  var reasons = List<Text>()
  if usual_end == page { reasons.push(@evidence(page - first + 1)) }
  if lacks_back { reasons.push("it ends on the front of a leaf") }
  Ending {
    page,
    confidence: if lacks_back and usual_end == page { :likely } else { :possible },
    reasons,
  }
}

// The positions of the nearest issues of the same weekday, since a Saturday's is often thicker. If
// there are too few of those, any weekday will do.
fn positions(entries: [Entry], at: Int) -> List<Int> {
  alike = nearest(entries, at, entry => weekday(entry.mark.day) == weekday(entries[at].mark.day))
  if alike.size >= fewest_peers { alike } else { nearest(entries, at, _ => true) }
}

fn nearest(entries: [Entry], at: Int, is_peer: fn(Entry) -> Bool) -> List<Int> {
  var found = List<Int>()
  for direction in [-1, 1] {
    limit = found.size + peers_each_side
    for distance in 1..=peer_reach {
      other = entries.get(at + direction * distance) else break
      if found.size < limit and is_peer(other) { found.push(at + direction * distance) }
    }
  }

  found
}

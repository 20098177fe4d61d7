import ./papers { Paper, listing_of, run_of }

// Nos. 1 to 13 of a weekly.
fn quarter() -> List<Entry> {
  paper = Paper(run_of("Sat", "1900-01-01", "1900-03-31"))
  listing_of(paper.rows()).issues.filter_map(issue => sequence.as_listed(issue))
}

test "runs cover the entries, and end just where they're cut" {
  expect cut(quarter(), slot => slot.at == 4 or slot.is_at_an_end())
    == [Run { start: 0, end: 4 }, Run { start: 4, end: 13 }]
}

// How many leave a run of the first `size` issues, if those from no. `first_fit` on fit elsewhere.
fn count_leaving(size: Int, first_fit: Int) -> Int {
  majority(quarter()[..size], entry => entry.mark.label.number >= first_fit).size
}

test "a run is believed unless over half of it fits elsewhere" {
  expect count_leaving(4, first_fit: 3) == 0
  expect count_leaving(5, first_fit: 3) == 3
}

test "a run is believed once four more have fitted nowhere than have fitted" {
  expect count_leaving(13, first_fit: 4) == 10
  expect count_leaving(13, first_fit: 5) == 0
}

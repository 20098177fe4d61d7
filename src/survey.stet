// The whole check, from a listing to what was learned and found.
import ./calendar
import ./listing { Listing }
import ./rhythm { Period }

pub data Survey { issue_count: Size, supplement_count: Size, periods: List<Period> }

pub fn of(listing: Listing) -> Survey {
  learned = calendar.learn(listing.issues.filter_map(issue => issue.mark()))
  Survey {
    issue_count: listing.issues.size,
    supplement_count: listing.supplements.size,
    periods: learned.schedule.periods,
  }
}

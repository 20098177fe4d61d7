// The regular issues in the order in which they were published.
import ./calendar { Calendar }
import ./days { show_day }
import ./label { Mark }
import ./listing { Issue }
import ./steps { Step }

// `mark` is where the issue is taken to belong, which may not be where the listing puts it.
pub data Entry { issue: Issue, mark: Mark }

pub fn as_listed(issue: Issue) -> Entry? { Entry { issue, mark: try issue.mark() } }

// Names an issue in evidence.
Entry is Shown {
  fn text(self) -> Text {
    "{@mark.label} of {show_day(@mark.day)} (line {@issue.line})"
  }
}

// The step from one entry to the next.
pub fn step(calendar: Calendar, before: Entry, after: Entry) -> Step {
  claim if after.mark.label.number == before.mark.label.last + 1 {
    result.lost == 0 and result.is_conclusive
  }

  calendar.step(before.mark, after.mark)
}

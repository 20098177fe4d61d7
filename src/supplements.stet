// What supplements have to say. They're witnesses to a date, and never a part of the numbering.
import ./days { Day, show_day }
import ./finding { Finding }
import ./listing { Supplement }
import ./sequence { Entry }

const most_named = 3

// Evidence from the supplements that survive from between two neighboring issues. `dated` has only
// supplements with real dates, in order.
pub fn between(dated: [Supplement], before: Entry, after: Entry) -> List<Text> {
  later = dated[dated.partition_point(it => day_of(it) <= before.mark.day)..]
  inside = later[..later.partition_point(it => day_of(it) < after.mark.day)]
  inside.first_items(most_named).map(it => {
    "{it.title()} of {show_day(day_of(it))} (line {it.line}) was scanned, but no regular issue of that day"
  })
}

fn day_of(supplement: Supplement) -> Day {
  supplement.day else panic("only dated supplements are passed")
}

pub fn undated(supplements: [Supplement]) -> List<Finding> {
  claim every found in result { found.kind is :doubtful_date and found.lost == 0 }

  supplements.filter(it => it.day is none).map(it => Finding {
    kind: :doubtful_date,
    date: it.date,
    confidence: :likely,
    summary: "{it.title()} has an impossible date",
    evidence: ["\"{it.date}\" (line {it.line}) isn't a date"],
  })
}

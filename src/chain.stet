// Picks the issues whose dates and numbers agree with each other. The rest are strays, which are
// then judged against that chain, so that one bad masthead can't cast doubt on its neighbors.
import ./calendar { Calendar }
import ./label { Mark }

// One stray costs less than the two slips that it would take to keep it, and more than any gap.
const slip_cost = 40
const stray_cost = 30
const odd_restart_cost = 25
const loss_cost = 10
const carry_on_cost = 10
const off_day_cost = 8
const skip_cost = 5

// After this many strays in a row, the chain has to take a slip instead.
const most_strays_in_a_row = 8

// The cheapest chain that ends at some mark.
data Link { cost: Int, previous: Int? }

// Says of each mark whether it's in the cheapest chain. `marks` are in order of date.
pub fn select(calendar: Calendar, marks: [Mark]) -> List<Bool> {
  var links = List<Link>()
  for index, mark in marks {
    var best = Link { cost: index * stray_cost, previous: none }
    for previous in reverse max(index - 1 - most_strays_in_a_row, 0)..index {
      so_far = links[previous].cost + (index - previous - 1) * stray_cost
      if so_far >= best.cost { continue }
      cost = so_far + step_cost(calendar, marks[previous], mark)
      if cost < best.cost { best = Link { cost, previous } }
    }

    if not calendar.schedule.is_due(mark.day) { best.cost += off_day_cost }
    links.push(best)
  }

  totals = List.filled_by(links.size, end => links[end].cost + (links.size - 1 - end) * stray_cost)
  var is_chained = List.filled(marks.size, false), at = totals.find_min_by(total => total)
  while at is some(index) {
    is_chained[index] = true
    at = links[index].previous
  }

  is_chained
}

fn step_cost(calendar: Calendar, before: Mark, after: Mark) -> Int {
  step = calendar.step(before, after)
  if step.slip is not none { return slip_cost }
  var cost = match step.turn {
    some(:restart_in_volume) if after.label.volume is not none => odd_restart_cost
    some(:carry_on) => carry_on_cost
    else => 0
  }

  if before.day == after.day { cost += off_day_cost }
  if step.lost > 0 {
    cost += loss_cost
  } else if calendar.room_between(before.day, after.day) > 0 {
    cost += skip_cost
  }

  cost
}

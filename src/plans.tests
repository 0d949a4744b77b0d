import ./samples { day }

// Which of the first 20 days the calendar calls for a weekly fill on.
fn Plan.days_called(self, position: Size) -> List<Int> {
  List.filled_by(20, at => at).filter(at => @calls_for_fill(day(0), day(at), position, 7))
}

const together = Plan { name: "together", orders: [] }
const staggered = Plan { ..together, first_fill: day(2), stagger_days: 3 }

expect together.days_called(each(0..3)) == [0, 7, 14]
expect staggered.days_called(0) == [2, 9, 16]
expect staggered.days_called(1) == [5, 12, 19]
expect staggered.days_called(3) == [4, 11, 18]

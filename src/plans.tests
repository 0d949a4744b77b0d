import ./samples { day }

fn Plan.fill_days(self, position: Size) -> List<Int> {
  List.filled_by(20, at => at).filter(at => @calls_for_fill(day(0), day(at), position, 7))
}

const together = Plan { name: "together", orders: [] }
const staggered = Plan { ..together, first_fill: day(2), stagger_days: 3 }

expect together.fill_days(each(0..3)) == [0, 7, 14]
expect staggered.fill_days(0) == [2, 9, 16]
expect staggered.fill_days(1) == [5, 12, 19]
expect staggered.fill_days(3) == [4, 11, 18]

fn parts_of(sacks: [SomeSacks]) -> List<Part> {
  List.filled_by(sacks.size, i => Part { run_id: i + 1, sacks: sacks[i] })
}

test "a load is shared by its sack counts" {
  expect share_out(350, 875, parts_of([6, 4])) == [
    Share { run_id: 1, sacks: 6, pounds: 210, revenue: 525 },
    Share { run_id: 2, sacks: 4, pounds: 140, revenue: 350 },
  ]
}

test "what doesn't divide evenly still goes to someone" {
  shares = share_out(100, 0.02, parts_of([1, 1, 1]))
  expect shares.map(share => share.pounds) == [33.34, 33.33, 33.33]
  expect shares.map(share => share.revenue) == [0.01, 0.01, 0]
}

test "one sack among the most that there can be" {
  shares = share_out(500_000, 500_000_000, parts_of([10_000, 1]))
  expect shares[1] == Share { run_id: 2, sacks: 1, pounds: 50, revenue: 49_995 }
}

test "a ticket's lines are each rounded to the cent" {
  lines = [
    Line { grade: :large, pounds: 100.5, price: 2.75 },
    Line { grade: :peeler, pounds: 20.5, price: 0.85 },
  ]
  expect total_pounds(lines) == 121
  expect total_revenue(lines) == 293.81  // 276.38 + 17.43
}

fn graded(large: Weight, peeler: Weight) -> List<Line> {
  [
    Line { grade: :large, pounds: large, price: 3 },
    Line { grade: :peeler, pounds: peeler, price: 1 },
  ]
}

test "a part of a load has its grades in proportion, at their own prices" {
  expect cut_down(graded(250, 100), 140) == graded(100, 40)
  expect cut_down(graded(100, 200), 100) == graded(33.33, 66.67)
  expect cut_down(graded(100, 100), 0.03) == graded(0.02, 0.01)
  expect cut_down(graded(100_000, 100_000), 200_000) == graded(100_000, 100_000)
}

test "a grade that comes to nothing is left out" {
  expect cut_down(graded(0.01, 999.99), 35) == [Line { grade: :peeler, pounds: 35, price: 1 }]
  expect cut_down(graded(0.01, 0.01), 0) == []
}

// A hundred of these still fit on a ticket's line.
type SmallWeight = Weight where it <= 1_000
type Times = Int where 1 <= it <= 100

test "a part doesn't show how large its load was" (
  large: SmallWeight,
  peeler: SmallWeight,
  times: Times,
) {
  larger = graded(Weight.units(large.units * times), Weight.units(peeler.units * times))
  pounds = Pounds.units(each(large.units, peeler.units, large.units + peeler.units))
  expect cut_down(larger, pounds) == cut_down(graded(large, peeler), pounds)
}

fn parts_of(sacks: [SomeSacks]) -> List<Part> {
  List.filled_by(sacks.size, i => Part { run_id: i + 1, sacks: sacks[i] })
}

test "a load is shared by its sack counts" {
  expect share_out(350, 875, parts_of([6, 4])) == [
    Share { run_id: 1, sacks: 6, pounds: 210, revenue: 525 },
    Share { run_id: 2, sacks: 4, pounds: 140, revenue: 350 },
  ]
}

test "what doesn't divide evenly still goes to someone" {
  shares = share_out(100, 0.02, parts_of([1, 1, 1]))
  expect shares.map(share => share.pounds) == [33.34, 33.33, 33.33]
  expect shares.map(share => share.revenue) == [0.01, 0.01, 0]
}

test "one sack among the most that there can be" {
  shares = share_out(500_000, 500_000_000, parts_of([10_000, 1]))
  expect shares[1] == Share { run_id: 2, sacks: 1, pounds: 50, revenue: 49_995 }
}

test "a ticket's lines are each rounded to the cent" {
  lines = [
    Line { grade: :large, pounds: 100.5, price: 2.75 },
    Line { grade: :peeler, pounds: 20.5, price: 0.85 },
  ]
  expect total_pounds(lines) == 121
  expect total_revenue(lines) == 293.81  // 276.38 + 17.43
}

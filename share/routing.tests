test "a lab sends no more than it runs, however much it's offered" {
  limits = Limits { daily: [30], room: [20, 25], promised: [[20], [25]] }
  expect sent_by(limits.best_from([[20], [25]]), 0) == 30
}

test "shares that are all needed stay as they are" {
  limits = Limits { daily: [30, 30], room: [30], promised: [[30, 30]] }
  expect limits.best_from([[14, 16]]) == [[14, 16]]
}

test "a lab only moves as many samples as its other promise and that backup's room allow" {
  (promise, room) = each((7, 9), (9, 7))
  limits = Limits { daily: [10, 10], room: [10, room], promised: [[10, 10], [promise, 0]] }
  expect limits.best_from([[10, 0], [0, 0]]) == [[3, 7], [7, 0]]
}

test "there may be no closed labs, or no backups" {
  expect Limits { daily: [], room: [5], promised: [[]] }.best_from([[]]) == [[]]
  expect Limits { daily: [5], room: [], promised: [] }.best_from([]).is_empty()
}

test "49 labs each move a million samples along, to make room for one more" {
  (size, most) = (50, 1_000_000)
  full: List<Samples> = List.filled(size, most)
  promised = grid(size, (backup, lab) => if backup <= lab <= backup + 1 { most } else { 0 })
  shares = grid(size, (backup, lab) => if lab == backup + 1 { most } else { 0 })
  expect Limits { daily: full, room: full, promised }.best_from(shares)
    == grid(size, (backup, lab) => if lab == backup { most } else { 0 })
}

test "a backup gives all that it can before the next, even by moving a lab to that one" {
  var limits = Limits { daily: [10], room: [10, 12], promised: [[10], [7]] }
  var sent: Grid = [[10], [0]]
  expect limits.set_aside(edit sent, [0, 1], 9) == 9
  expect limits.room == [3, 10] and sent == [[3], [7]]
  expect limits.set_aside(edit sent, [0], 9) == 0
  expect limits.set_aside(edit sent, [0, 1], 9) == 3
}

test "49 labs each move a million samples along, to free the first backup" {
  (size, most) = (50, 1_000_000)
  full: List<Samples> = List.filled(size, most)
  promised = grid(size, (backup, lab) => if lab <= backup <= lab + 1 { most } else { 0 })
  var limits = Limits { daily: full, room: full, promised }
  var sent = grid(size, (backup, lab) => if lab == backup < size - 1 { most } else { 0 })
  expect limits.set_aside(edit sent, [0], 50 * most) == most
  expect sent == grid(size, (backup, lab) => if backup == lab + 1 { most } else { 0 })
}

fn grid(size: Int, cell: fn(Int, Int) -> Samples) -> Grid {
  List.filled_by(size, backup => List.filled_by(size, lab => cell(backup, lab)))
}

// With so few values, random steps often meet.
type Few = u8 where it < 2
type Near = u16 where it < 6
type End = one_byte | half | whole
type Step = place(Few, Near, Few) | forget(Few) | shorten(Few, Near, End)

table bytes_to(end: End) -> Kept {
  :one_byte => 1
  :half     => 4096
  :whole    => 8192
}

test "it agrees with a plain Map, in as few runs as possible" (steps: List<Step>, is_high: Bool) {
  base = if is_high { u16(0xffff - 5) } else { u16(0) }
  var map = PieceMap.new(), model = Map<(u8, u16), u8>(), kept = Map<(u8, u16), u16>()
  for step in steps {
    match step {
      :place(file, piece, disk) => {
        map.place(file, base + piece, disk)
        model[(file, piece)] = disk
        kept[(file, piece)] = 8192
      }
      :forget(file) => {
        map.forget_file(file)
        model.retain((key, _) => key.0 != file)
      }
      :shorten(file, piece, end) => {
        map.shorten(file, Int(base + piece) * 8192 + bytes_to(end))
        model.retain((key, _) => key.0 != file or key.1 <= piece)
        if edit kept.get((file, piece)) is some(bytes) { bytes = min(bytes, bytes_to(end)) }
      }
    }

    kept.retain((key, _) => model.has(key))
    for file in u8(0)..2 {
      for piece in u16(0)..6 {
        expect map.disk_of(file, base + piece) == model.get((file, piece))
        expect map.kept_of(file, base + piece) == (kept.get((file, piece)) else 8192)
      }
    }

    expect map.pieces_on(1) == model.count((_, disk) => disk == 1)
    expect map.runs().size == model.count(((file, piece), disk) => {
      piece == 0 or model.get((file, piece - 1)) != disk or kept[(file, piece - 1)] < 8192
    })
  }
}

test "moving a piece splits a run, and moving it back mends it" {
  var map = PieceMap.new()
  for piece in u16(0)..5 { map.place(3, piece, 1) }
  map.place(3, 2, 0)
  expect map.runs().map(run => (run.disk, run.first, run.last)) == [(1, 0, 1), (0, 2, 2), (1, 3, 4)]
  map.place(3, 2, 1)
  expect map.runs() == [Run { file: 3, disk: 1, first: 0, last: 4 }]
}

test "a piece whose end was cut off ends its run, until it's placed again" {
  var map = PieceMap.new()
  for piece in u16(0)..5 { map.place(3, piece, 1) }
  map.shorten(3, 2 * 8192 + 100)
  map.place(3, 3, 1)
  expect map.runs().map(run => (run.first, run.last, run.kept)) == [(0, 2, 100), (3, 3, 8192)]
  map.place(3, 2, 1)
  expect map.runs() == [Run { file: 3, disk: 1, first: 0, last: 3 }]
  map.shorten(3, 0)
  expect map.runs() == []
}

test "a full map can still lengthen a run, or shorten one" {
  var map = PieceMap.new()
  for run in 0..max_runs { map.place(0, u16(run * 3), 0) }
  expect map.place(1, 0, 0) fails MapFull {}
  map.place(0, 1, 0)
  expect map.disk_of(0, 1) == 0

  map.place(0, 598, 0)
  map.shorten(0, 598 * 8192 + 1)
  expect map.runs().size == max_runs and map.kept_of(0, 598) == 1
}

test "runs that overlap or run backward aren't restored" {
  var map = PieceMap.new()
  expect map.restore(Run { file: 1, disk: 0, first: 2, last: 4 })
  expect not map.restore(Run { file: 1, disk: 0, first: 4, last: 5 })
  expect not map.restore(Run { file: 0, disk: 0, first: 9, last: 9 })
  expect not map.restore(Run { file: 1, disk: 0, first: 9, last: 8 })
  expect map.restore(Run { file: 1, disk: 1, first: 5, last: 5 })
}

import ./simulator { Desk, Floppy }
import ./test/helpers { named, small_label }

with Drive, Operator = Desk.new([])

fn labeled(sticker: Str, label: Label) -> Floppy {
  var floppy = Floppy.blank(sticker, label.blocks)
  floppy.bytes[..block_size].copy_from(label.encode())
  floppy
}

fn obtain_a() -> Mounted { obtain(named("A"), () => mount(small_label("A"))) }

test "a disk is asked for only if it isn't in the drive" {
  Drive.floppies = [labeled("A", small_label("A"))]
  expect obtain_a().label == small_label("A")
  expect obtain_a().label == small_label("A")
  expect Drive.requests == ["A"] and Drive.rejections == []
}

test "each wrong disk is rejected, with the reason" {
  Drive.floppies = [
    Floppy.blank("A", 64),
    labeled("A", small_label("B")),
    labeled("A", Label { ..small_label("A"), serial: 88 }),
    Floppy { ..labeled("A", small_label("A")), bad_blocks: [0] },
    labeled("A", small_label("A")),
  ]

  _ = obtain_a()
  expect Drive.inserted == 4 and Drive.requests == ["A"]
  expect Drive.rejections
    == [:unlabeled, :other_disk(named("B")), :other_set(named("A")), :drive_error]
}

test "when the operator gives up, the failure says what was wrong" {
  expect obtain_a() fails DiskError { reason: :unavailable, .. }
  Drive.floppies = [Floppy.blank("A", 64)]
  expect obtain_a() fails DiskError { reason: :unlabeled, .. }
  Operator.ask_for.answer_next(each(:timed_out, :canceled, :malformed))
  expect obtain_a() fails DiskError { reason: :interrupted, .. }
}

test "nothing is written after the disk has been taken out, even if it's put back" {
  Drive.floppies = [labeled("A", small_label("A")), Floppy.blank("B", 64)]
  before = copy Drive.floppies
  disk = obtain_a()
  Drive.insert(each(0, 1))
  expect disk.write(20, [7; block_size]) fails :swapped
  expect Drive.floppies == before
}

test "only a disk that's blank all the way through is formatted" {
  var foreign = Floppy.blank("A", 64)
  foreign.bytes[64 * block_size - 1] = 0
  unfit = [
    foreign,
    labeled("A", small_label("B")),
    Floppy.blank("A", 63),
    Floppy { ..Floppy.blank("A", 64), is_protected: true },
  ]

  Drive.floppies = copy unfit
  Drive.floppies.push(Floppy.blank("A", 64))
  _ = format(small_label("A"))
  expect Drive.rejections == [:not_blank, :not_blank, :drive_error, :protected]
  expect Drive.floppies[..4] == unfit and Drive.floppies[4] == labeled("A", small_label("A"))
}

test "a blank disk that happens to be in the drive isn't formatted" {
  Drive.floppies = [Floppy.blank("B", 64)]
  Drive.insert(0)
  expect format(small_label("A")) fails DiskError { reason: :unavailable, .. }
  expect Drive.floppies == [Floppy.blank("B", 64)]
}

test "formatting can be repeated wherever its write broke off, once the label reads as its own" {
  label = small_label("A")
  written = each(1..=block_size)
  Drive.floppies = [Floppy.blank("A", 64)]
  Drive.floppies[0].bytes[..written].copy_from(label.encode()[..written])
  before = copy Drive.floppies
  expect format(Label { ..label, serial: 88 }) fails DiskError { reason: :not_blank, .. }

  // FORMAT.md gives a label 39 bytes. Less than that could be the start of anyone's disk.
  if written < 39 {
    expect format(label) fails DiskError { reason: :not_blank, .. }
    expect Drive.floppies == before
  } else {
    _ = format(label)
    expect Drive.floppies == [labeled("A", label)]
  }
}

test "formatting can be repeated, until the disk has been used" {
  Drive.floppies = [labeled("A", small_label("A"))]
  format(small_label("A")).write(1, small_label("A").encode())
  expect format(small_label("A")) fails DiskError { reason: :not_blank, .. }
}

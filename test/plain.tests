// The plainest model of a set's files, and random changes to try on both.

import random { Rng }
import ../floppyset { Change }

// A byte that was never written is 0, and no other is.
pub type Model = Map<Text, List<u8>>

// Often lands on or beside the edge of a block or a piece, where mistakes are likely.
fn amount(edit rng: Rng) -> Size {
  unit = rng.choice([1, 100, 1024, 8192]) else panic("there's a choice")
  max(unit * rng.below(min(30, 32_768 / unit)) + rng.below(3) - 1, 0)
}

// `files` are as they were before the batch, and only guide the choice of a new size.
pub fn random_change(edit rng: Rng, data: [u8], files: Model) -> Change {
  name = "abc"[rng.below(3)..][..1]
  bytes = data[rng.below(251)..][..amount(edit rng)]
  match rng.below(10) {
    0 => :remove(name)
    1 | 2 => :append(name, bytes)
    3 | 4 if files.get(name) is some(file) => {
      some_bytes = amount(edit rng) % (file.size + 2)
      :shorten(name, if rng.chance(0.5) { some_bytes } else { max(file.size - some_bytes, 0) })
    }
    else => :write(name, amount(edit rng), bytes)
  }
}

// Returns none if the batch removes or shortens a file that isn't there, or shortens one to a
// larger size.
pub fn after(before: Model, changes: [Change]) -> Model? {
  var model = before
  for change in changes {
    match change {
      :remove(name) => _ = try model.swap_remove(name)
      :shorten(name, size) => {
        if size > (try model.get(name)).size { return none }
        model[name].truncate(size)
      }
      :append(name, bytes) => model.get_or_insert(name, []).extend(bytes)
      :write(name, offset, bytes) => {
        edit file = model.get_or_insert(name, [])
        if not bytes.is_empty() {
          file.grow_to(offset + bytes.size, 0)
          file[offset..offset + bytes.size].copy_from(bytes)
        }
      }
    }
  }

  model
}

// The pieces that take up room, each as a file's name and a number. A Model can't say which they
// are, since shortening may leave a piece with none of its written bytes.
pub type Pieces = Set<(Text, Int)>

// The batch has to be one that isn't refused.
pub fn pieces_after(before: Pieces, files: Model, changes: [Change]) -> Pieces {
  var pieces = before, model = files
  for change in changes {
    model = after(model, [change]) else panic("it isn't refused")
    pieces.retain(((name, number)) => number * 8192 < (model.get(name)?.size else 0))
    for name, file in model {
      for number, piece in file.chunks(8192).list() {
        if piece.any(byte => byte != 0) { pieces.add((name, number)) }
      }
    }
  }

  pieces
}

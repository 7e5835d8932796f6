// Keeps a radio amateur's contact log on three simulated floppies, and shows what the operator
// sees.

import floppyset { DiskSet, Read }
import floppyset/drive { Drive, Operator, Reason, Request }
import floppyset/simulator { Desk, Floppy }

const blocks = 250  // That's an 8-inch floppy.
const record_size = 32

// Prints each prompt, and leaves the fetching to the simulated operator.
type Prompts {}

Prompts is Operator {
  fn ask_for(self, request: Request) -> Operator.ask_for {
    Console.print("  Please insert {request}.")
    Operator.ask_for(request)
  }

  fn reject(self, request: Request, reason: Reason) -> Operator.reject {
    Console.print("  That won't do as {request}: {reason}.")
    Operator.reject(request, reason)
  }
}

fn contact(number: Size) -> Text {
  call = ["PA3", "G4", "W1", "JA7"][number % 4] + "{Char(u8(65 + number % 26))}X"
  "{number.zero_pad(5)} {call.pad_end(6)} 14.{(number % 350).zero_pad(3)} MHz RST 599\n"
}

fn log_contacts(edit set: DiskSet, first: Size, count: Size) {
  Console.print("Logging contacts {first} to {first + count - 1}")
  records = List.filled_by(count, n => contact(first + n)).join("")
  set.apply([:append("CONTACTS.LOG", records)])
}

fn look_up(set: DiskSet, numbers: [Size]) {
  Console.print("Looking up contacts {numbers}")
  reads =
    numbers.map(n => Read { name: "CONTACTS.LOG", offset: n * record_size, size: record_size })

  // No record here crosses the edge of a block, so each comes as one part.
  set.read_batch(reads, part => {
    answer = match part.content {
      :bytes(record) => record.trim_end().utf8_lossy()
      :empty(_) => "{numbers[part.read]} was never logged"
      :missing(_, piece) => "{numbers[part.read]} can't be read: {piece}"
    }

    Console.print("    {answer}")
  })
}

fn main() {
  var desk = Desk.new(["LOG-1", "LOG-2", "LOG-3"].map(sticker => Floppy.blank(sticker, blocks)))
  var set = with Drive, Operator = edit desk, Operator = Prompts {} {
    Console.print("Starting a set")
    var created = DiskSet.create("LOG-1", blocks, serial: u64(Random.below(1 << 62)))
    created.add_disk("LOG-2", blocks)
    created.add_disk("LOG-3", blocks)
    log_contacts(edit created, 0, 18_000)
    look_up(created, [17_000, 12, 9000, 17_999, 5000, 9001])
    created
  }

  // A backup of the last disk is made, and later gets to the front of the box.
  backup = desk.floppies[2]
  with Drive, Operator = edit desk, Operator = Prompts {} { log_contacts(edit set, 18_000, 10) }
  desk.floppies.insert(1, backup)

  // And the second disk is lost.
  desk.floppies.retain(floppy => floppy.sticker != "LOG-2")
  with Drive, Operator = edit desk, Operator = Prompts {} { look_up(set, [18_009, 9000, 12]) }
}

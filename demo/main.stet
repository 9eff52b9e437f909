// Sorts a radio's outbox by priority, where it lies. Each message is a two-byte length, a priority
// and some text.
import recordsort

fn put_message(edit outbox: List<u8>, priority: u8, text: Str) {
  outbox.put_be16(u16(1 + text.size))
  outbox.push(priority)
  outbox.extend(text)
}

fn print_messages(outbox: [u8]) {
  for message in recordsort.walk(outbox, :be16) {
    Console.print("{message.payload[0]} {message.payload[1..].utf8_lossy()}")
  }
}

fn main() {
  var outbox = List<u8>()
  put_message(edit outbox, 3, "wind 12 knots")
  put_message(edit outbox, 1, "water in the bilge")
  put_message(edit outbox, 3, "wind 15 knots")
  put_message(edit outbox, 2, "battery low")
  put_message(edit outbox, 1, "pump started")

  // Messages of equal priority stay in the order that they were written.
  var scratch = [u8(0); 1024]
  moved = recordsort.sort_by(edit outbox, :be16, edit scratch, payload => payload.first() else 0)
  print_messages(outbox)
  Console.print("sorted {outbox.size} bytes by moving {moved}")

  // A buffer that was cut short is refused, and left as it was.
  outbox.truncate(outbox.size - 1)
  _ = recordsort.sort(edit outbox, :be16, edit scratch) catch problem {
    Console.print("without its last byte, {problem}")
  }
}

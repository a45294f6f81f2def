// Packs a table as a build would, and then unpacks it as a device would, with two 16-byte buffers.

import tinywindow { Decoder, Settings }

const buffer_size = 16

// A fan's speed for each of 1,024 temperatures and 64 loads.
fn fan_table() -> List<u8> {
  List.filled_by(1024 * 64, i => {
    (temperature, load) = (i / 64, i % 64)
    u8((temperature / 4 + load / 4 - 40).clamp(0, 255))
  })
}

// Passes each piece of the table to `on_piece`, and never holds more than one.
fn unpack(flash: [u8], settings: Settings, on_piece: fn([u8])) {
  var decoder = Decoder(settings), output = [u8(0); buffer_size], offset = 0
  loop {
    input = flash[offset..].first_items(buffer_size)
    progress = decoder.decode(input, edit output)
    offset += progress.consumed
    on_piece(output[..progress.produced])
    match progress.status {
      :needs_input => if offset == flash.size { fail tinywindow.DecodeError.truncated }
      :needs_output => {}
      :finished => return
    }
  }
}

fn main() {
  speeds = fan_table()
  Console.print("The table has {speeds.size} bytes.")

  // A limit leaves out what an allocator adds. README.md shows how to tune for a hard budget.
  for limit in [64, 300, 4096] {
    tuning = tinywindow.tune(speeds, memory_limit: limit)
    Console.print(
      "Within {limit} bytes of memory, it packs into {tuning.encoded_size} and needs {tuning.memory}."
    )
  }

  settings = tinywindow.tune(speeds, memory_limit: 300).settings
  flash = tinywindow.encode(speeds, settings)

  var total = 0
  unpack(flash, settings, piece => { total += piece.sum(speed => Int(speed)) })
  Console.print(
    "The speeds add up to {speeds.sum(speed => Int(speed))} before packing, and {total} after."
  )
}

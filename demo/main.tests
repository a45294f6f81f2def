test "the table is unpacked whole, and a stream that's cut short is refused" {
  flash = tinywindow.encode(fan_table())
  var speeds = List<u8>()
  unpack(flash, Settings {}, piece => speeds.extend(piece))
  expect speeds == fan_table()
  expect unpack(
    flash[..flash.size - 1],
    Settings {},
    _ => {},
  ) fails tinywindow.DecodeError.truncated
}

test "a frame, worked by hand" {
  var gif = Gif(3, 1, [0; 256])
  gif.add_line([1, 1, 1])
  gif.end_frame(4)
  file = gif.finish()
  expect file.starts_with("GIF89a")

  // The codes are 256, 1, 258 and 257, of nine bits each.
  expect file.ends_with([8, 5, 0x00, 0x03, 0x08, 0x0c, 0x08, 0, 0x3b])
}

// The claims suppose that the decoder has the encoder's bytes. This shows that real runs meet that.
test "a ring's pixel comes back from the bytes that its encoder wrote" (pixel: i32, blank: i32) {
  var tables = noise.Tables(8)
  forecast = tables.forecast(each(0, 320, 32_000), 0)
  table = tables.all[forecast.table]

  var first = Encoder(), model = rings.Model(1)
  _ = model.code_pixel(edit first, 0, forecast, table, pixel)
  bytes = first.finish()

  var encoder = Encoder(), decoder = Decoder(bytes)
  fresh = rings.Model(1)
  expect ring_pixel_comes_back(edit encoder, edit decoder, fresh, 0, forecast, table, pixel, blank)
  expect decoder.is_at_end()
}

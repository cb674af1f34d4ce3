// The mask holds the pixels that counted nothing, such as panel gaps and dead pixels. It's stored
// as segments of one value, and the models of counts only see the spans between them.
import ./adaptive { Flag, Number }
import ./image { Image, Side }
import ./range_coder { Decoder, Encoder }

// Some masked pixels that are side by side in a row, and hold one value.
pub data Segment { start: Int, end: Int, value: i32 }

pub type Row { pub readonly width: Side, pub readonly segments: List<Segment> }
  claim every segment in @segments { 0 <= segment.start < segment.end <= @width }
  claim @segments.size <= if @segments.last() is some(last) { last.end } else { 0 }
  claim every j in 0..@segments.size {
    every i in 0..j { @segments[i].end <= @segments[j].start }
  }

pub spec fn Row.covers(self, x: Int) -> Bool {
  any segment in @segments { segment.start <= x < segment.end }
}

// Whether each segment has the value of the pixels that it covers.
pub spec fn Row.matches(self, pixels: [i32]) -> Bool {
  pixels.size == @width and every segment in @segments {
    every x in segment.start..segment.end { pixels[x] == segment.value }
  }
}

// Whether there's a row for each of the image's, whose segments have its pixels' values.
pub spec fn is_mask_of(rows: [Row], image: Image) -> Bool {
  rows.size == image.height and every y, row in rows {
    row.matches(image.pixels[y * image.width..(y + 1) * image.width])
  }
}

// Whether every pixel that holds this value is masked.
pub spec fn takes_all(rows: [Row], image: Image, value: i32) -> Bool {
  rows.size == image.height and every y, row in rows {
    every x in 0..image.width {
      if image.pixels[y * image.width + x] == value { row.covers(x) }
    }
  }
}

// Whether every pixel that `rows` masks is in `wider` too.
pub spec fn is_within(rows: [Row], wider: [Row]) -> Bool {
  rows.size == wider.size and every y, row in rows {
    every x in 0..row.width {
      if row.covers(x) { wider[y].covers(x) }
    }
  }
}

pub fn Row.new(width: Side) -> Row { Row { width, segments: [] } }

// Returns false unless the segment is inside the row, and after those that it has.
pub fn Row.add(edit self, segment: Segment) -> Bool {
  if not (0 <= segment.start < segment.end <= @width) { return false }
  if @segments.last() is some(last) and segment.start < last.end { return false }
  @segments.push(segment)
  true
}

// Returns none if the segments overlap or leave the row.
pub fn Row.of_segments(width: Side, take segments: List<Segment>) -> Row? {
  claim never panics
  claim if result is some(row) { row.width == width }

  segments.sort_by(segment => segment.start)
  var row = Row(width)
  for segment in segments {
    if not row.add(segment) { return none }
  }

  row
}

// Masks the pixels for which `is_masked(x)` is true.
pub inline fn Row.of(width: Side, pixels: [i32], is_masked: fn(Int) -> Bool) -> Row {
  require pixels.size == width
  claim result.matches(pixels)
  claim every x in 0..width { result.covers(x) == is_masked(x) }

  var row = Row(width), x = 0
  while x < width {
    invariant 0 <= x <= width
      and row.matches(pixels)
      and every segment in row.segments { segment.end <= x }

    start = x
    x += 1
    if not is_masked(start) { continue }
    while x < width and pixels[x] == pixels[start] and is_masked(x) {
      invariant every done in start..x { pixels[done] == pixels[start] and is_masked(done) }

      x += 1
    }

    if not row.add(Segment { start, end: x, value: pixels[start] }) {
      panic("segments are found in order")
    }
  }

  row
}

// Some unmasked pixels in a row.
pub data Span { start: Size, end: Size }

// Every pixel is in exactly one segment or exactly one span.
pub fn Row.spans(self) -> List<Span> {
  claim never panics
  claim every span in result { span.start < span.end <= @width }
  claim every j in 0..result.size {
    every i in 0..j { result[i].end <= result[j].start }
  }

  claim every x in 0..@width {
    @covers(x) != any span in result { span.start <= x < span.end }
  }

  var spans = List<Span>(), start = 0
  for i, segment in @segments {
    invariant start == if i == 0 { 0 } else { @segments[i - 1].end }
    invariant every span in spans { span.start < span.end <= start }

    invariant every x in 0..start {
      @covers(x) != any span in spans { span.start <= x < span.end }
    }

    if start < segment.start { spans.push(Span { start, end: segment.start }) }
    start = segment.end
  }

  if start < @width { spans.push(Span { start, end: @width }) }
  spans
}

// Sets the masked pixels to their values, and leaves the others.
pub fn Row.paint(self, edit pixels: [i32]) {
  require pixels.size == @width
  claim never panics
  claim @matches(pixels)
  claim every x in 0..@width { @covers(x) or pixels[x] == (old pixels)[x] }

  for segment in @segments { pixels[segment.start..segment.end].fill(segment.value) }
}

pub fn Row.masked_pixels(self) -> Int {
  claim never panics
  claim 0 <= result <= @width

  var count = 0
  for i, segment in @segments {
    invariant 0 <= count <= if i == 0 { 0 } else { @segments[i - 1].end }

    count += segment.end - segment.start
  }

  count
}

pub fn Row.has(self, segment: Segment) -> Bool {
  @segments.get(@segments.partition_point(other => other.start < segment.start)) == segment
}

pub fn Row.has_pixel(self, x: Int) -> Bool {
  @segments.get(@segments.partition_point(segment => segment.end <= x)) is some(next)
    and next.start <= x
}

// A row is coded as which of the segments above it go on, and then its new segments.
type Model {
  goes_on: [Flag; 2] = [Flag(), Flag()],  // A gap has gone on before, and a dead pixel hasn't.
  count: Number = Number(),
  distance: Number = Number(),
  length: Number = Number(),
  value: Number = Number(),
}

fn was_already_there(two_above: Row, segment: Segment) -> Int { Int(two_above.has(segment)) }

pub fn write(edit encoder: Encoder, rows: [Row]) {
  var writer = Writer()
  for y in 0..rows.size { writer.write_row(edit encoder, rows, y) }
}

pub type Writer { model: Model = Model {}, last_value: i32 = 0 }

pub fn Writer.new() -> Writer { Writer {} }

// The rows have to be written in order.
pub fn Writer.write_row(edit self, edit encoder: Encoder, rows: [Row], y: Int) {
  row = rows[y]
  if y > 0 {
    for segment in rows[y - 1].segments {
      context = if y >= 2 { was_already_there(rows[y - 2], segment) } else { 0 }
      _ = @model.goes_on[context].code(edit encoder, row.has(segment))
    }
  }

  new_segments = row.segments.filter(segment => y == 0 or not rows[y - 1].has(segment))
  _ = @model.count.code(edit encoder, u32(new_segments.size))
  var x = 0
  for segment in new_segments {
    _ = @model.distance.code(edit encoder, u32(segment.start - x))
    _ = @model.length.code(edit encoder, u32(segment.end - segment.start))
    _ = @model.value.code_signed(edit encoder, segment.value -% @last_value)
    (x, @last_value) = (segment.end, segment.value)
  }
}

// Reads a row at a time, since a few kilobytes can stand for more segments than fit in memory.
pub type Reader {
  pub readonly width: Side,
  above: Row,
  two_above: Row,
  model: Model = Model {},
  last_value: i32 = 0,
}

pub fn Reader.new(width: Side) -> Reader {
  Reader { width, above: Row(width), two_above: Row(width) }
}

// Returns none if the segments overlap or leave the image.
pub fn Reader.next(edit self, edit decoder: Decoder) -> Row? {
  claim never panics
  claim @width == old @width and if result is some(row) { row.width == @width }

  var segments = List<Segment>()
  for segment in @above.segments {
    if @model.goes_on[was_already_there(@two_above, segment)].code(edit decoder, false) {
      segments.push(segment)
    }
  }

  count = @model.count.code(edit decoder, 0)
  if count > @width { return none }
  var x = 0
  for i in 0..count {
    invariant 0 <= x <= i << 33

    start = x + @model.distance.code(edit decoder, 0)
    x = start + @model.length.code(edit decoder, 0)
    @last_value = @last_value +% @model.value.code_signed(edit decoder, 0)
    segments.push(Segment { start, end: x, value: @last_value })
  }

  row = try Row.of_segments(@width, segments)
  @two_above = replace(edit @above, row)
  row
}

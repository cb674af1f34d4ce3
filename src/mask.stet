// The mask holds the pixels that counted nothing, such as panel gaps and dead pixels. It's stored
// as runs of one value, and the models of counts only see the spans between them.
import ./adaptive { Flag, Number }
import ./image { Side }
import ./range_coder { Decoder, Encoder }

pub data Run { start: Int, end: Int, value: i32 }

pub type Row { pub readonly width: Side, pub readonly runs: List<Run> }
  claim every run in @runs { 0 <= run.start < run.end <= @width }
  claim every j in 0..@runs.size {
    every i in 0..j { @runs[i].end <= @runs[j].start }
  }

pub fn Row.new(width: Side) -> Row { Row { width, runs: [] } }

// Returns false unless the run is inside the row, and after those that it has.
pub fn Row.add(edit self, run: Run) -> Bool {
  if not (0 <= run.start < run.end <= @width) { return false }
  if @runs.last() is some(last) and run.start < last.end { return false }
  @runs.push(run)
  true
}

// Masks the pixels for which `is_masked(x)` is true.
pub inline fn Row.of(width: Side, pixels: [i32], is_masked: fn(Int) -> Bool) -> Row {
  require pixels.size == width

  var row = Row(width), x = 0
  while x < width {
    start = x
    x += 1
    if not is_masked(start) { continue }
    while x < width and pixels[x] == pixels[start] and is_masked(x) { x += 1 }
    if not row.add(Run { start, end: x, value: pixels[start] }) { panic("runs are found in order") }
  }

  row
}

// Returns the start and end of the unmasked pixels before run i, or after the last run.
pub fn Row.span(self, i: Int) -> (Int, Int) {
  require 0 <= i <= @runs.size

  (if i == 0 { 0 } else { @runs[i - 1].end }, if i == @runs.size { @width } else { @runs[i].start })
}

pub inline fn Row.each_span(self, visit: fn(Int, Int)) {
  for i in 0..=@runs.size {
    (start, end) = @span(i)
    if start < end { visit(start, end) }
  }
}

// Every pixel is in exactly one run or exactly one span.
pub proof fn runs_and_spans_share_out_a_row(row: Row, x: Int) {
  require 0 <= x < row.width

  claim (any run in row.runs { run.start <= x < run.end })
    != (any i in 0..=row.runs.size { is_in_span(row, i, x) })
  claim every j in 0..=row.runs.size {
    every i in 0..j { not (is_in_span(row, i, x) and is_in_span(row, j, x)) }
  }
}

spec fn is_in_span(row: Row, i: Int, x: Int) -> Bool {
  0 <= i <= row.runs.size and row.span(i).0 <= x < row.span(i).1
}

// Sets the masked pixels to their values.
pub fn Row.paint(self, edit pixels: [i32]) {
  for run in @runs { pixels[run.start..run.end].fill(run.value) }
}

pub fn Row.masked_pixels(self) -> Int { @runs.sum(run => run.end - run.start) }

fn Row.has(self, run: Run) -> Bool {
  @runs.get(@runs.partition_point(other => other.start < run.start)) == run
}

// A row is coded as which of the runs above it go on, and then its new runs.
type Model {
  goes_on: [Flag; 2] = [Flag(), Flag()],  // A gap has gone on before, and a dead pixel hasn't.
  count: Number = Number(),
  distance: Number = Number(),
  length: Number = Number(),
  value: Number = Number(),
}

fn was_already_there(two_above: Row, run: Run) -> Int { Int(two_above.has(run)) }

pub fn write(edit encoder: Encoder, rows: [Row]) {
  var model = Model {}, last_value = i32(0)
  for y, row in rows {
    if y > 0 {
      for run in rows[y - 1].runs {
        context = if y >= 2 { was_already_there(rows[y - 2], run) } else { 0 }
        _ = model.goes_on[context].code(edit encoder, row.has(run))
      }
    }

    new_runs = row.runs.filter(run => y == 0 or not rows[y - 1].has(run))
    _ = model.count.code(edit encoder, u32(new_runs.size))
    var x = 0
    for run in new_runs {
      _ = model.distance.code(edit encoder, u32(run.start - x))
      _ = model.length.code(edit encoder, u32(run.end - run.start))
      _ = model.value.code_signed(edit encoder, run.value -% last_value)
      (x, last_value) = (run.end, run.value)
    }
  }
}

// Reads a row at a time, since a few kilobytes can stand for more runs than fit in memory.
pub type Reader {
  pub readonly width: Side,
  above: Row,
  two_above: Row,
  model: Model = Model {},
  last_value: i32 = 0,
}

pub fn Reader.new(width: Side) -> Reader {
  Reader { width, above: Row(width), two_above: Row(width) }
}

// Returns none if the runs overlap or leave the image.
pub fn Reader.next(edit self, edit decoder: Decoder) -> Row? {
  var runs = List<Run>()
  for run in @above.runs {
    if @model.goes_on[was_already_there(@two_above, run)].code(edit decoder, false) {
      runs.push(run)
    }
  }

  count = @model.count.code(edit decoder, 0)
  if count > @width { return none }
  var x = 0
  for _ in 0..count {
    start = x + @model.distance.code(edit decoder, 0)
    x = start + @model.length.code(edit decoder, 0)
    @last_value = @last_value +% @model.value.code_signed(edit decoder, 0)
    runs.push(Run { start, end: x, value: @last_value })
  }

  runs.sort_by(run => run.start)
  var row = Row(@width)
  for run in runs {
    if not row.add(run) { return none }
  }

  @two_above = replace(edit @above, row)
  row
}

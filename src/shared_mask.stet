// The frames of a run have much the same gaps, so the run stores one mask for them to share. Each
// row of a frame's mask is then coded as which of the shared runs it has, and then its other runs.
import ./adaptive { Flag }
import ./image { Side }
import ./mask { Row, Run }
import ./range_coder { Decoder, Encoder }

// Saying that a frame lacks a shared run is far cheaper than storing a run of its own.
const frames_per_shared_run = 4

// Returns the runs that are worth sharing among these masks. Where two overlap, the commoner wins.
pub fn common_to(masks: [List<Row>]) -> List<Row> {
  least = max(masks.size / frames_per_shared_run, 2)
  List.filled_by(masks[0].size, y => {
    var counts = Map<Run, Int>()
    for rows in masks {
      for run in rows[y].runs { counts.increment(run) }
    }

    var is_taken = List.filled(masks[0][y].width, false), runs = List<Run>()
    for entry in counts.entry_list().sorted_by(entry => -entry.value) {
      Run { start, end, .. } = entry.key
      if entry.value < least or is_taken[start..end].has(true) { continue }
      is_taken[start..end].fill(true)
      runs.push(entry.key)
    }

    Row.of_runs(masks[0][y].width, runs) else panic("they don't overlap")
  })
}

// Whether a frame has a shared run is judged by whether it had the last one.
type Model { has_run: [Flag; 2] = [Flag(), Flag()], had_last: Bool = true }

pub fn write(edit encoder: Encoder, rows: [Row], shared: [Row]) {
  own = List.filled_by(rows.size, y => {
    Row.of_runs(rows[y].width, rows[y].runs.filter(run => not shared[y].has(run)))
      else panic("they were a row's")
  })

  var model = Model {}, writer = mask.Writer()
  for y, row in rows {
    for run in shared[y].runs {
      model.had_last = model.has_run[Int(model.had_last)].code(edit encoder, row.has(run))
    }

    writer.write_row(edit encoder, own, y)
  }
}

// Reads a row at a time, of the frame's mask and of the shared one.
pub type Reader {
  pub readonly width: Side,
  own: mask.Reader,
  shared: mask.Reader,
  shared_decoder: Decoder?,
  model: Model = Model {},
}
  claim @own.width == @width

// With no shared mask, this reads what `mask.write` wrote.
pub fn Reader.new(width: Side, coded_shared: [u8]) -> Reader {
  shared_decoder = if coded_shared.is_empty() { none } else { some(Decoder(coded_shared)) }
  Reader { width, own: mask.Reader(width), shared: mask.Reader(width), shared_decoder }
}

// Returns none if the runs overlap or leave the image.
pub fn Reader.next(edit self, edit decoder: Decoder) -> Row? {
  claim never panics
  claim @width == old @width and if result is some(row) { row.width == @width }

  edit shared_decoder = @shared_decoder else return @own.next(edit decoder)
  var runs = List<Run>()
  for run in (try @shared.next(edit shared_decoder)).runs {
    @model.had_last = @model.has_run[Int(@model.had_last)].code(edit decoder, false)
    if @model.had_last { runs.push(run) }
  }

  runs.extend((try @own.next(edit decoder)).runs)
  Row.of_runs(@width, runs)
}

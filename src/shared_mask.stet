// The frames of a run have much the same gaps, so the run stores one mask for them to share. Each
// row of a frame's mask is then coded as which of the shared segments it has, and then its others.
import ./adaptive { Flag }
import ./image { Side }
import ./mask { Row, Segment }
import ./range_coder { Decoder, Encoder }

// Saying that a frame lacks a shared segment is far cheaper than storing a segment of its own.
const frames_per_shared_segment = 4

// Returns the segments that are worth sharing among these masks. If two overlap, the commoner wins.
pub fn common_to(masks: [List<Row>]) -> List<Row> {
  least = max(masks.size / frames_per_shared_segment, 2)
  List.filled_by(masks[0].size, y => {
    var counts = Map<Segment, Int>()
    for rows in masks {
      for segment in rows[y].segments { counts.increment(segment) }
    }

    var is_taken = List.filled(masks[0][y].width, false), segments = List<Segment>()
    for entry in counts.entry_list().sorted_by(entry => -entry.value) {
      Segment { start, end, .. } = entry.key
      if entry.value < least or is_taken[start..end].has(true) { continue }
      is_taken[start..end].fill(true)
      segments.push(entry.key)
    }

    Row.of_segments(masks[0][y].width, segments) else panic("they don't overlap")
  })
}

// Whether a frame has a shared segment is judged by whether it had the last one.
type Model { has_segment: [Flag; 2] = [Flag(), Flag()], had_last: Bool = true }

pub fn write(edit encoder: Encoder, rows: [Row], shared: [Row]) {
  own = List.filled_by(rows.size, y => {
    Row.of_segments(rows[y].width, rows[y].segments.filter(segment => not shared[y].has(segment)))
      else panic("they were a row's")
  })

  var model = Model {}, writer = mask.Writer()
  for y, row in rows {
    for segment in shared[y].segments {
      model.had_last = model.has_segment[Int(model.had_last)].code(edit encoder, row.has(segment))
    }

    writer.write_row(edit encoder, own, y)
  }
}

// Reads a row at a time, of the frame's mask and of the shared one.
pub type Reader {
  pub readonly width: Side,
  own: mask.Reader,
  shared: mask.Reader,
  shared_decoder: Decoder?,
  model: Model = Model {},
}
  claim @own.width == @width

// With no shared mask, this reads what `mask.write` wrote.
pub fn Reader.new(width: Side, coded_shared: [u8]) -> Reader {
  shared_decoder = if coded_shared.is_empty() { none } else { some(Decoder(coded_shared)) }
  Reader { width, own: mask.Reader(width), shared: mask.Reader(width), shared_decoder }
}

// Returns none if the segments overlap or leave the image.
pub fn Reader.next(edit self, edit decoder: Decoder) -> Row? {
  claim never panics
  claim @width == old @width and if result is some(row) { row.width == @width }

  edit shared_decoder = @shared_decoder else return @own.next(edit decoder)
  var segments = List<Segment>()
  for segment in (try @shared.next(edit shared_decoder)).segments {
    @model.had_last = @model.has_segment[Int(@model.had_last)].code(edit decoder, false)
    if @model.had_last { segments.push(segment) }
  }

  segments.extend((try @own.next(edit decoder)).segments)
  Row.of_segments(@width, segments)
}

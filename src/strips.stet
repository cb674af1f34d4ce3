// An image is coded in strips of rows that don't depend on each other, so that every core can work.
import parallel
import ./bands { Pattern }
import ./image { Image, Layout, Side }
import ./mask
import ./neighbors { Predictor }
import ./range_coder { Coder, Decoder, Encoder }
import ./rings

pub type Method = neighbors(Predictor) | rings(Pattern)

// A method, with the tables that its strips share.
type Plan = neighbors(Predictor) | rings(rings.Lookup)

fn Method.plan(self) -> Plan {
  match self {
    :neighbors(predictor) => :neighbors(predictor)
    :rings(pattern) => :rings(rings.Lookup(pattern))
  }
}

// A strip is large enough that its models' learning costs about a thousandth of its size.
fn rows_per_strip(width: Side) -> Int { max((1 << 18) / width, 64) }

pub fn count(width: Side, height: Side) -> Int { height.ceil_div(rows_per_strip(width)) }

// Codes the rows from `top` up to `bottom`. `load` sets a row's pixels first, and `store` gets them
// afterward.
inline fn code<C: Coder>(
  edit coder: C,
  plan: Plan,
  masks: [mask.Row],
  top: Int,
  bottom: Int,
  load: fn(Int, edit [i32]),
  store: fn(Int, [i32]),
) {
  width = masks[top].width
  var pixels = List.filled(width, i32(0))
  match plan {
    :neighbors(predictor) => {
      var model = neighbors.Model(predictor, width)
      for y in top..bottom {
        load(y, edit pixels)
        model.code_row(edit coder, masks[y], edit pixels)
        store(y, pixels)
      }
    }
    :rings(lookup) => {
      var model = rings.Model(width)
      for y in top..bottom {
        load(y, edit pixels)
        model.code_row(edit coder, lookup, y, masks[y], edit pixels)
        store(y, pixels)
      }
    }
  }
}

fn encode_rows(image: Image, masks: [mask.Row], plan: Plan, top: Int, bottom: Int) -> List<u8> {
  var encoder = Encoder()
  code(
    edit encoder,
    plan,
    masks,
    top,
    bottom,
    (y, edit row) => row.copy_from(image.row(y)),
    (_, _) => {},
  )
  encoder.finish()
}

pub fn encode(image: Image, masks: [mask.Row], method: Method) -> List<List<u8>> {
  plan = method.plan()
  rows = rows_per_strip(image.width)
  parallel.filled_by(count(image.width, image.height), i => {
    encode_rows(image, masks, plan, i * rows, min((i + 1) * rows, image.height))
  })
}

// A strip's decoder didn't stop where its bytes do.
pub type Misfit {}

// Writes the pixels to `out`, as the layout stores them.
pub fn decode(
  strips: [List<u8>],
  masks: [mask.Row],
  method: Method,
  layout: Layout,
  edit out: [u8],
) {
  require out.size == layout.height * layout.row_size()

  plan = method.plan()
  row_size = layout.row_size()
  rows = rows_per_strip(layout.width)
  out.parallel_chunks(rows * row_size, (start, edit chunk) => {
    top = start / row_size
    var decoder = Decoder(strips[top / rows])
    code(
      edit decoder,
      plan,
      masks,
      top,
      top + chunk.size / row_size,
      (y, edit row) => masks[y].paint(edit row),
      (y, row) => layout.pixel_type.write(row, edit chunk[(y - top) * row_size..][..row_size]),
    )

    if not decoder.is_at_end() { fail Misfit {} }
  })
}

const trial_rows = 48
const trial_places = 3

// Tries each predictor on a few rows, from places that are spread down the image.
pub fn best_predictor(image: Image, masks: [mask.Row]) -> Predictor {
  places = min(trial_places, image.height.ceil_div(trial_rows))
  sizes = parallel.map(Predictor.all, predictor => {
    var size = 0
    for place in 0..places {
      top = max(image.height * (2 * place + 1) / (2 * places) - trial_rows / 2, 0)
      bottom = min(top + trial_rows, image.height)
      size += encode_rows(image, masks, :neighbors(predictor), top, bottom).size
    }

    size
  })

  Predictor.all[sizes.find_min_by(size => size) else panic("there are predictors")]
}

// An image is coded in strips of rows that don't depend on each other, so that every core can work.
import parallel
import ./bands { Pattern }
import ./image { Image, Layout, Side }
import ./mask
import ./neighbors { Predictor }
import ./noise
import ./range_coder { Coder, Decoder, Encoder }
import ./rings
import ./sensitivity { Sensitivity }

// Only a run's frames have uneven rings.
pub type Method = neighbors(Predictor) | rings(Pattern) | uneven_rings(Pattern, Frozen<Sensitivity>)

// A method, with the tables that its strips share.
pub type Plan = neighbors(Predictor) | rings(rings.Lookup) | uneven_rings(rings.UnevenLookup)

pub spec fn Method.suits(self, width: Side, height: Side) -> Bool {
  match self {
    :neighbors(_) => true
    :rings(pattern) => pattern.width == width and pattern.height == height
    :uneven_rings(pattern, sensitivity) => pattern.width == width
      and pattern.height == height
      and sensitivity.roots.width == width
      and sensitivity.roots.height == height
  }
}

pub spec fn Plan.suits(self, width: Side, height: Side) -> Bool {
  match self {
    :neighbors(_) => true
    :rings(lookup) => lookup.width == width and lookup.height == height
    :uneven_rings(lookup) => lookup.pattern.width == width and lookup.pattern.height == height
  }
}

pub fn Method.plan(self) -> Plan {
  require if self is :uneven_rings(pattern, sensitivity) {
    sensitivity.roots.width == pattern.width and sensitivity.roots.height == pattern.height
  }

  claim every width: Side {
    every height: Side { result.suits(width, height) == @suits(width, height) }
  }

  match self {
    :neighbors(predictor) => :neighbors(predictor)
    :rings(pattern) => :rings(rings.Lookup(pattern))
    :uneven_rings(pattern, sensitivity) => :uneven_rings(rings.UnevenLookup(pattern, sensitivity))
  }
}

// A strip is large enough that its models' learning costs about a thousandth of its size.
pub fn rows_per_strip(width: Side) -> Int { max((1 << 18) / width, 64) }

pub fn count(width: Side, height: Side) -> Int { height.ceil_div(rows_per_strip(width)) }

// Codes a row for each mask, from the image's row `top` down. `load` sets a row's pixels first, and
// `store` gets them afterward. Both count the rows from `top`.
inline fn code<C: Coder>(
  edit coder: C,
  plan: Plan,
  masks: [mask.Row],
  top: Int,
  load: fn(Int, edit [i32]),
  store: fn(Int, [i32]),
) {
  width = masks[0].width
  var pixels = List.filled(width, i32(0))
  match plan {
    :neighbors(predictor) => {
      var model = neighbors.Model(predictor, width)
      for i, masked in masks {
        invariant model.width() == width and model.rows() <= i

        load(i, edit pixels)
        model.code_row(edit coder, masked, edit pixels)
        store(i, pixels)
      }
    }
    :rings(lookup) => {
      var model = rings.Model(width)
      for i, masked in masks {
        load(i, edit pixels)
        model.code_row(edit coder, lookup, top + i, masked, edit pixels)
        store(i, pixels)
      }
    }
    :uneven_rings(lookup) => {
      var model = rings.Model(width), tables = noise.Tables(lookup.pattern.rarity)
      for i, masked in masks {
        load(i, edit pixels)
        model.code_uneven_row(edit coder, lookup, edit tables, top + i, masked, edit pixels)
        store(i, pixels)
      }
    }
  }
}

fn encode_rows(image: Image, masks: [mask.Row], plan: Plan, top: Int, bottom: Int) -> List<u8> {
  var encoder = Encoder()
  code(
    edit encoder,
    plan,
    masks[top..bottom],
    top,
    (i, edit row) => row.copy_from(image.row(top + i)),
    (_, _) => {},
  )
  encoder.finish()
}

pub fn encode(image: Image, masks: [mask.Row], method: Method) -> List<List<u8>> {
  plan = method.plan()
  rows = rows_per_strip(image.width)
  parallel.filled_by(count(image.width, image.height), i => {
    encode_rows(image, masks, plan, i * rows, min((i + 1) * rows, image.height))
  })
}

// A strip's decoder didn't stop where its bytes do.
pub type Misfit {}

// Decodes a row for each mask, from the image's row `top`, where the first of the strips begins.
// Returns their bytes as the layout stores them.
pub fn decode(
  strips: [List<u8>],
  masks: [mask.Row],
  top: Size,
  plan: Plan,
  layout: Layout,
) -> List<u8> fails Misfit {
  proved require plan.suits(layout.width, layout.height), top + masks.size <= layout.height
  proved require every masked in masks { masked.width == layout.width }
  proved require masks.size <= strips.size * rows_per_strip(layout.width)
  claim never panics

  row_size = layout.row_size()
  rows = rows_per_strip(layout.width)
  var out = List.filled(masks.size * row_size, u8(0))
  out.parallel_chunks(rows * row_size, (start, edit chunk) => {
    index = start / (rows * row_size)
    first = index * rows
    own_masks = masks[first..min(first + rows, masks.size)]
    prove start == first * row_size
    prove chunk.size == own_masks.size * row_size
    decode_strip(strips[index], own_masks, top + first, plan, layout, edit chunk)
  })

  out
}

fn decode_strip(
  strip: [u8],
  masks: [mask.Row],
  top: Size,
  plan: Plan,
  layout: Layout,
  edit out: [u8],
) fails Misfit {
  proved require plan.suits(layout.width, layout.height), top + masks.size <= layout.height
  proved require masks.size > 0, every masked in masks { masked.width == layout.width }
  proved require out.size == masks.size * layout.row_size()
  claim never panics

  row_size = layout.row_size()
  var decoder = Decoder(strip)
  code(
    edit decoder,
    plan,
    masks,
    top,
    (i, edit row) => masks[i].paint(edit row),
    (i, row) => layout.coded_type().write(row, edit out[i * row_size..][..row_size]),
  )

  if not decoder.is_at_end() { fail Misfit {} }
}

const trial_rows = 48
const trial_places = 3

// Tries each predictor on a few rows, from places that are spread down the image.
pub fn best_predictor(image: Image, masks: [mask.Row]) -> Predictor {
  places = min(trial_places, image.height.ceil_div(trial_rows))
  sizes = parallel.map(Predictor.all, predictor => {
    var size = 0
    for place in 0..places {
      top = max(image.height * (2 * place + 1) / (2 * places) - trial_rows / 2, 0)
      bottom = min(top + trial_rows, image.height)
      size += encode_rows(image, masks, :neighbors(predictor), top, bottom).size
    }

    size
  })

  Predictor.all[sizes.find_min_by(size => size) else panic("there are predictors")]
}

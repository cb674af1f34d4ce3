// Turns a run of frames into one packed file.
import parallel
import ./archive
import ./image { TooWide }
import ./packer { FailedCheck, restores }
import ./run_archive
import ./runs { Run }

// `gap` is masked in every frame.
pub fn pack(file: [u8], run: Run, gap: i128? = none) -> List<u8> fails TooWide | FailedCheck {
  require run.end() <= file.size
  claim if succeeds { restores(result, file) }

  fitted = run.fitted_to(file)
  alone = parallel.filled_by(run.count(), k => packer.pack(run.pixels(file, k), run.layout, gap))
  packed = run_archive.write(file, fitted, alone.map(image => copy archive.as_frame(image)))
  if not restores(packed, file) { fail FailedCheck {} }
  packed
}

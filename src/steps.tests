// The steps of a rebuild, for tests that look at what one step gives, or that write between two.
// A whole `rebuild` only prints, and has no place to stop.
import io
import ./inputs { Inputs }
import ./output
import ./salvage { Plan, Tally }

// Saves these as "damaged" and "backup", and opens them as a real rebuild does, pinned.
pub fn open(file: [u8], backup: [u8]? = none) -> Inputs {
  io.save("damaged", file, durable: false)
  backup_bytes = backup else return inputs.open_to_rebuild("damaged")
  io.save("backup", backup_bytes, durable: false)
  inputs.open_to_rebuild("damaged", "backup")
}

// Saves the rebuilt file as "fresh".
pub fn save(plan: Plan) -> Tally {
  var tally = Tally { records: 0, from_backup: 0 }
  output.save("fresh", :owner_only, :replace, (edit out) => { tally = plan.write(edit out) })
  tally
}

// Runs the test both with a rebuild's pins and without. Pins notice nearly any write first, so only
// without them does a test reach the checks behind them, of checksums and of the file's time.
pub fn with_and_without_pins() -> Bool { each(true, false) }

// How a command tells its caller how it went.
import io

// The exit codes.
pub const success: u8 = 0
pub const damage_found: u8 = 1
pub const trouble: u8 = 2

// Fails if anything that has been printed so far was lost.
pub fn confirm_printed() {
  if Stdout.flush() is :failed(reason) { fail io.Error { path: "standard output", reason } }
}

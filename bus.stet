// The connection to the chip, which the program that uses the driver provides.

pub module

// Each operation is one transfer, of consecutive registers from `first` on. It returns once the
// transfer is over. See DATASHEET.md.
//
// Neither has a `within`, so a provider may not wait. That's on purpose: if it could, another task
// could get between the transfers of a call, and an alarm could fire twice.
pub port Bus {
  read(first: u8, edit bytes: [u8]) -> done | failed

  // A write that fails may have stored its first few bytes, or even all of them.
  write(first: u8, bytes: [u8]) -> done | failed
}

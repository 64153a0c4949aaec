// The drift record: what's known of the crystal, as bytes in the chip's memory.
//
// It has the estimate's ppb and weight, and then the run's start and gain. A weight or a start of 0
// stands for none. The gain has a signed byte, and the 256s that don't fit there are a signed carry
// of 5 bits, above the weight's 25. FORMATS.md says why it's split.

import ./calendar { Time }
import ./drift { DriftPpb, Estimate, Gain, Knowledge, Run, Weight }
import ./records { Record }
import ./transfers { drift_record }

const carry_unit = 1 << 25

pub fn load() -> Record<13> { Record<13>.load(drift_record) }

// The claims in corrections.stet name this function, since they can't read a generic method's
// arguments. It takes bytes so that they're about what's really saved.
pub fn save(take record: Record<13>, value: [u8; 13]) { record.save(value) }

pub fn encode(known: Knowledge) -> [u8; 13] {
  claim decode(result) == known

  var bytes = [u8(0); 13]
  var weight = 0, carry = 0
  if known.estimate is some(estimate) {
    bytes.store_le32(0, u32.wrap(estimate.ppb))
    weight = estimate.weight
  }

  if known.run is some(run) {
    bytes.store_le32(8, u32(run.since))
    bytes[12] = u8.wrap(run.gained)
    carry = (run.gained + 128).floor_div(256).floor_mod(32)
  }

  bytes.store_le32(4, u32(carry * carry_unit + weight))
  bytes
}

// A part that's out of range counts as none too. It can be learned again, whereas refusing it would
// leave no way to set the clock.
pub fn decode(bytes: [u8; 13]) -> Knowledge {
  estimate = decode_estimate(bytes)
  run = decode_run(bytes)

  // A run can't be used without the estimate that set its trim.
  is_blank = bytes.load_le32(0) == 0 and bytes.load_le32(4) % carry_unit == 0
  if estimate is none and not is_blank { return Knowledge {} }

  // A carry that's no part of a run is damage to the weight.
  if run is none and bytes.load_le32(4) >= carry_unit { return Knowledge {} }
  Knowledge { estimate, run }
}

fn decode_estimate(bytes: [u8; 13]) -> Estimate? {
  Estimate {
    ppb: try DriftPpb.of(i32.wrap(bytes.load_le32(0))),
    weight: try Weight.of(bytes.load_le32(4) % carry_unit),
  }
}

fn decode_run(bytes: [u8; 13]) -> Run? {
  carry = Int(bytes.load_le32(4)) / carry_unit
  if carry >= 32 { return none }

  signed_carry = if carry < 16 { carry } else { carry - 32 }
  Run {
    since: try Time.of(bytes.load_le32(8)),
    gained: try Gain.of(signed_carry * 256 + i8.wrap(bytes[12])),
  }
}

// Whatever the memory holds, a run is only read from a record that the driver could have written.
pub proof fn only_a_sound_record_has_a_run(bytes: [u8; 13]) {
  claim if decode(bytes).run is not none { encode(decode(bytes)) == bytes }
}

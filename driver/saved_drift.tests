const since: Time = 1_800_000_000
const estimate = Estimate { ppb: -19_675, weight: 365 * 86_400 }

// The record as formats 1 and 2 have it, with a gain of one byte.
fn earlier_bytes(known: Estimate?, gained: i8) -> [u8; 13] {
  var bytes = [u8(0); 13]
  bytes.store_le32(0, u32.wrap(known?.ppb else 0))
  bytes.store_le32(4, u32(known?.weight else 0))
  bytes.store_le32(8, u32(since))
  bytes[12] = u8.wrap(gained)
  bytes
}

test "every gain is read back, with or without an estimate" {
  known = each(none, some(estimate))
  for gained in -3600..=3600 {
    knowledge = Knowledge { estimate: known, run: Run { since, gained } }
    expect decode(encode(knowledge)) == knowledge
  }
}

test "a record in format 1 or 2 has the same bytes and meaning" {
  known = each(none, some(estimate))
  for gained in -128..=127 {
    knowledge = Knowledge { estimate: known, run: Run { since, gained } }
    bytes = earlier_bytes(known, i8(gained))
    expect decode(bytes) == knowledge and encode(knowledge) == bytes
  }
}

test "a damaged weight isn't taken for a carry that's out of range, or has no run" {
  has_run = each(true, false)
  var bytes = encode(Knowledge { estimate, run: if has_run { Run { since } } else { none } })
  bytes[7] = if has_run { each(0x1e, 0x20, 0x22, 0x40, 0x80, 0xfe, 0xff) } else { u8(each(2..256)) }
  expect decode(bytes) == Knowledge {}
}

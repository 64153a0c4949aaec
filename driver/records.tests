import ../bus { Bus }
import ../simulator { Chip }

data Save { value: [u8; 3], tag: Tag, cut: Cut? }
type Cut = Int where 0 <= it <= 4

test "a record holds the last value and tag that were written in full" (saves: List<Save>)
    with Bus = Chip() {
  var expected = Save { value: [0; 3], tag: 0, cut: none }
  for save in saves {
    record = Record<3>.load(20)
    if save.cut is some(bytes) {
      Bus.plan(:cut(bytes))
      expect record.save(save.value, save.tag) fails :bus_failed
    } else {
      record.save(save.value, save.tag)
    }

    if save.cut is none or save.cut == 4 { expected = save }
    loaded = Record<3>.load(20)
    expect loaded.value() == expected.value and loaded.tag() == expected.tag
    expect Bus.peek(19) == 0 and Bus.peek(28) == 0
  }
}

// After a save, a format 1 driver's marks were equal or differed in their lowest bit.
test "a record in format 1 has the same value" (mark: u8) with Bus = Chip() {
  Bus.poke(20, [1, 1, 1, mark, 2, 2, 2, mark])
  expect Record<3>.load(20).value() == [1, 1, 1]
  Bus.poke(27, [mark ^ 1])
  expect Record<3>.load(20).value() == [2, 2, 2]
}

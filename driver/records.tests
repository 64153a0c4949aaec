import ../bus { Bus }
import ../simulator { Chip }

data Save { value: [u8; 3], cut: Cut? }
type Cut = Int where 0 <= it <= 4

test "a record holds the last value that was written in full" (saves: List<Save>)
    with Bus = Chip() {
  var expected = [u8(0); 3]
  for save in saves {
    record = Record<3>.load(20)
    if save.cut is some(bytes) {
      Bus.plan(:cut(bytes))
      expect record.save(save.value) fails :bus_failed
    } else {
      record.save(save.value)
    }

    if save.cut is none or save.cut == 4 { expected = save.value }
    expect Record<3>.load(20).value() == expected
    expect Bus.peek(19) == 0 and Bus.peek(28) == 0
  }
}

# What the driver keeps in the chip
## The memory
| Registers | Contents | Code |
|-|-|-|
| 16 to 25 | The alarm record | driver/saved_alarm.stet |
| 26 to 53 | The drift record | driver/saved_drift.stet |
| 54 to 57, and 58 to 61 | Slots 1 and 2, for a repeating alarm's interval | driver/saved_alarm.stet |

A record has two *halves*, each a value and then a *mark* (driver/records.stet). The marks' lowest
bits say which half is current. The rest of a mark is its *tag*.

## The formats in the field
Chips in the field hold three formats, and nothing in a chip says which. A product may also be rolled
back to an earlier driver, and then upgraded again. tests/formats.tests has real bytes of each.

| Format | Written by | Tags | A measurement's gain |
|-|-|-|-|
| 1 | Drivers that have no repeating alarms | None | One signed byte |
| 2 | Drivers that have them, but whose `set_time` ends a measurement | The alarm's names its interval's slot | One signed byte |
| 3 | Every later driver, including today's | The same | That byte and a carry |

### What format 1 needs of today's driver
A format 1 driver compares whole marks, and takes the second half if they differ. Its save copies the
other half's mark, and at most flips the lowest bit. So it leaves the two tags equal, but they can be
anything: what a later driver left before a rollback, or damage.
- Only the marks' lowest bits may decide which half is current.
- An alarm whose two tags are equal is a one-off, whatever they are. So each save of a repeating alarm
  has to change the tag.
- Erasing an alarm whose tags are equal has to keep them so. Otherwise, after a second rollback, a
  format 1 driver could find its own alarm in the second half, and fire it again.
- The drift record's tag can't be given a meaning.

### What formats 1 and 2 both need
- A gain from -128 to 127 has to have the same bytes as it did, so the carry is in bits of the weight
  that these formats left at 0. Their drivers take any other carry for damage, and learn the drift afresh.
- A measurement that they saved carries on as it is.

### What formats 2 and 3 both need
- An alarm whose tag is 1 or 2, and differs from the other half's, goes on repeating. A format 1 save
  that's cut short before its mark can leave a chip that looks just like that. So its one-off alarm is
  only sure to stay one once the save has got through in full.

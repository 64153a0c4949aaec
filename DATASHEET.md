# The chip
The chip is invented, and this page is all that the driver may assume of it.

## The bus
A transfer reads or writes consecutive registers, one byte at a time. Nothing is latched, so the
clock can tick between any two bytes, though never inside one. Any amount of time can pass between
two transfers.

A transfer can fail, and the bus then says so. A write that fails has stored its first few bytes,
which may be none or all of them. The same goes for a write during which the product loses power.
The chip fails any transfer that lasts more than a second.

## Registers
| Address | Name | Contents |
|-|-|-|
| 0 to 5 | time | Second, minute, hour, day, month and year, each as two decimal digits (BCD) |
| 6 | second again | The same as register 0. Read-only |
| 7 | status | Bit 0: stopped. Bit 1: battery failed. Bit 2: held. Writing a 1 clears bit 0 or 1 |
| 8 | hold | 1 holds the time registers still, and 0 releases them |
| 9 | trim | A signed byte. Each step makes the clock 1 part per million (ppm) faster |
| 10 | wake | 1 forces the wake line on, and 0 leaves it to the alarm |
| 11 to 13 | alarm time | Second, minute and hour, in BCD |
| 14 | alarm state | 0: off. 1: armed. 2: rang |
| 16 to 63 | memory | 48 bytes that the battery keeps |

## Counting
The calendar runs from 2000-01-01 00:00:00 to 2099-12-31 23:59:59, with a leap day in every fourth
year. At the end it stays on its last second, and sets *stopped*. The crystal is within 200 ppm.

*Stopped* is set whenever the oscillator isn't running, and stays set until it's cleared.

The time may only be written during a hold, and must be a real date by the release. A hold doesn't
disturb the fraction of the second. One tick can wait for the release. Any more are lost, and set
*stopped*. Writing 1 to the hold register again forgets a tick that's waiting.

## The alarm
When a tick brings the time of day to the alarm time, an armed alarm changes to *rang*. It doesn't
see the date, so it reaches 24 hours at most, and it has to be armed again after each ring. Writing
the time never rings it. The wake line is on while the state is *rang* or the wake register is 1.

## The battery
*Battery failed* is set when the battery goes flat, and stays set until it's cleared. If the product
is on at the time, nothing else is lost. If it's off, the chip starts again like a new one: at
2000-01-01 00:00:00, with *stopped* and *battery failed* set, and zero in every other register.

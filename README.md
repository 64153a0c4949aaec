# rtc
A driver for a battery-backed calendar clock, as a Stet package. DATASHEET.md describes the chip.

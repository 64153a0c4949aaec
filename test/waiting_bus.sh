#!/bin/sh
# README.md's promise about tasks only holds while the compiler refuses a bus that waits.
set -eu
mkdir -p tmp
program=tmp/waiting_bus.stet
trap 'rm -f "$program"' EXIT

# Checks a program whose bus makes each transfer through an operation that's declared as $1.
check_with() {
  cat > "$program" <<END
import rtc
import rtc/bus { Bus }

pub port Firmware {
  $1
}

type Board {}

Board is Bus {
  fn read(self, _first: u8, edit _bytes: [u8]) -> Bus.read { _ = Firmware.transfer(); :done }
  fn write(self, _first: u8, _bytes: [u8]) -> Bus.write { _ = Firmware.transfer(); :done }
}

pub fn time() -> rtc.Time { with Bus = Board {} { rtc.Driver().now().time } }
END
  stet check "$program" 2>&1
}

check_with 'transfer() -> Bool'

if report=$(check_with 'transfer() within 1s -> Bool'); then
  echo "a bus that waits was accepted"
  exit 1
fi

echo "$report"
echo "$report" | grep -q 'error: waits: .*Bus.read'
echo "$report" | grep -q 'error: waits: .*Bus.write'

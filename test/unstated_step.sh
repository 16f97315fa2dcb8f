#!/bin/sh
# A caller's own type of point has to say how long its step is, or their program doesn't build.
set -eu

folder=tmp/unstated_step
mkdir -p "$folder"
trap 'rm -r "$folder"' EXIT

# Checks a program whose Point line has the first argument in it.
check_with() {
  cat > "$folder/main.stet" <<END
import spanjoin { Point, Span }

type Year = distinct Int

Year is Point {
  Length = Int
  $1
  fn position(self) -> Int { Int(self) }
  fn at(position: Int) -> Year { Year(position) }
}

fn main() { Console.print("{Span { start: Year(2022), end: Year(2025) }.length()}") }
END
  stet check "$folder/main.stet" > "$folder/report" 2>&1
}

fail() {
  cat "$folder/report"
  echo "$1"
  exit 1
}

check_with "step = 1" || fail "a point that states its step was rejected"
if check_with ""; then fail "a point that doesn't state its step was accepted"; fi
grep -q 'error: .*`step`' "$folder/report" || fail "the error doesn't name the step"

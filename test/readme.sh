#!/bin/sh
# README.md's example has to print what README.md says that it does. Its run takes hours, so that
# is tried in a test, where time is simulated.

set -e
folder=tmp/readme
mkdir -p "$folder"
trap 'rm -rf "$folder"' EXIT

blocks() { sed -n "/^\`\`\`$1\$/,/^\`\`\`\$/p" README.md | grep -v '^```'; }

blocks stet | sed 's|gas/peakshave|peakshave|' >"$folder/main.stet"
blocks text >"$folder/printed.txt"
cat >"$folder/main.tests" <<'END'
import system { FakeEnv, FakeStdout }

const printed: [u8] = embed "printed.txt"

test "the example prints its plan, and then fires it"
    with Env = FakeEnv { arguments: ["run"], trusts_arguments: true } {
  var stdout = FakeStdout.new()
  with Console = edit stdout { expect main() == 0 }
  expect stdout.out.utf8_lossy() == printed.utf8_lossy()
}
END

stet test "$folder/main.tests"

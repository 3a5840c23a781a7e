#!/bin/sh
# Follows README.md in a new project: adds the package, and runs the examples as they're written.
# What they should print is taken from their own comments.
set -eu

package=$PWD
readme=$package/README.md
work=$(mktemp -d)
trap 'rm -rf "$work"' EXIT

# Prints the part of README.md that the pattern's group matches, and fails if there's none. A second
# argument names the example's function to look in.
from_readme() {
  sed -n "${2:+/^fn $2(/,/^\}/}s|.*$1.*|\\1|p" "$readme" | grep . || { echo "README.md no longer has $1" >&2; exit 1; }
}

name=$(from_readme '`stet add PATH/TO/THIS/FOLDER \([^`]*\)`')
printed=$(from_readme 'Console\.print(minimise(.*)  // \(.*\)')
logged=$(from_readme 'Log\.line(.*)  // Such as "\(.*\)"')
edits=$(from_readme 'edits: List<Text> = \(\[.*\]\)')
explained=$(from_readme 'Console\.print(.*)  // Prints \(".*"\)' explain_failure | paste -sd,)
followed=$(from_readme 'Console\.print(.*)  // Prints \(".*"\)' follow_hunch | paste -sd,)

stet new "$work/reader" tool empty
cd "$work/reader"
stet add "$package" "$name"

# Every example goes into the one file, so a new one has to compile too.
awk '/^```/ { if (inside) print ""; inside = ($0 == "```stet"); next } inside' "$readme" >src/main.stet

cat >src/main.tests <<END
import system { FakeLog, FakeStdout }

test "the first example prints what its comment says" {
  var stdout = FakeStdout.new()
  with Console = edit stdout, Log = FakeLog.new() { main() }
  expect stdout.out.utf8_lossy() == "$printed\n"
}

test "the second example logs what its comment says, and can stop early" with Log = FakeLog.new() {
  left = narrow_down($edits, 6)
  expect Log.lines.size == 6 and Log.lines.last() == "$logged"
  expect left.size == 5 and try_edits(left) is :failed
}

test "the second example finishes with the first one's answer" with Log = FakeLog.new() {
  expect narrow_down($edits, 100).join(", ") == "$printed"
}

test "the example with needs prints what its comments say" {
  var stdout = FakeStdout.new()
  with Console = edit stdout { explain_failure() }
  expect stdout.out.utf8_lossy().lines() == [$explained]
}

test "the example with a hunch prints what its comments say" {
  var stdout = FakeStdout.new()
  with Console = edit stdout { follow_hunch() }
  expect stdout.out.utf8_lossy().lines() == [$followed]
}
END

stet test

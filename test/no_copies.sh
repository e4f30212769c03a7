#!/bin/sh
# Checks that a program can't duplicate a heap, except by `snapshot`.

set -eu

folder=tmp/no_copies
mkdir -p $folder
trap 'rm -r $folder' EXIT

# Checks a program that gets a second heap from this expression, and then uses both.
check_with() {
  cat > $folder/main.stet <<END
import olderfirst { Options, WindowHeap }

fn main() {
  var heap = WindowHeap.new(Options { block_count: 1 })
  var second = $1
  second.collect_all()
  heap.collect_all()
}
END
  stet check $folder/main.stet > $folder/output 2>&1
}

expect_error() {
  if check_with "$2" || ! grep -q "error: $1" $folder/output; then
    cat $folder/output
    echo "failed: \`$2\` should be refused as $1"
    exit 1
  fi
}

check_with 'heap.snapshot()' || { cat $folder/output; exit 1; }
expect_error unmet-trait 'copy heap'
expect_error use-after-move 'heap'
expect_error private-field 'WindowHeap { ..heap }'
expect_error unmet-trait 'List.filled(2, heap).remove(0)'

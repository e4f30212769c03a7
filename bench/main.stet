// Compares window widths on several workloads. The optional argument is their heap's size in MiB.
// Then it compares the ways for a scan to refer back to its parcel.

import olderfirst { Options, WindowHeap }
import ./scans { BackReference }
import ./workload { Workload, parcel_size, workloads }

const block_size = 32 * 1024
const turnover = 40

// Returns the bytes copied per byte freed, and the time for each parcel, with the workload's own.
fn measure(workload: Workload, options: Options) -> Text {
  capacity = options.block_count * options.block_size
  var heap = WindowHeap.new(options)
  start = Clock.monotonic()
  workload.run(edit heap, capacity, turnover)
  describe(heap, Clock.monotonic() - start, turnover * capacity / parcel_size)
}

fn measure_scans(back: BackReference) -> Text {
  var heap = WindowHeap.new(scans.options)
  start = Clock.monotonic()
  _ = scans.stream(edit heap, back)
  costs = describe(heap, Clock.monotonic() - start, scans.parcel_count)
  "{costs.pad_start(16)}, with {heap.stats.full_collections} full collections"
}

fn describe(heap: WindowHeap, time: Duration, parcel_count: Int) -> Text {
  nanoseconds = time.micros() * 1000 / parcel_count
  cost = heap.stats.copied_per_freed() else panic("the heap has filled many times")
  "{cost.to_fixed(3)} {"{nanoseconds}".pad_start(4)} ns"
}

fn print_row(title: Str, cells: [Text]) {
  Console.print(title.pad_end(20) + cells.map(cell => cell.pad_start(16)).join(""))
}

fn main() -> u8 {
  size = if Env.args().first() is some(argument) { argument.to_int() } else { 16 }
  if size is not some(mebibytes) or not 1 <= mebibytes < 32 * 1024 {
    Log.line("the heap's size has to be from 1 to 32767 MiB")
    return 2
  }

  block_count = mebibytes * 1024 * 1024 / block_size
  widths: List<Int?> = [none, 1, block_count / 32, block_count / 4, block_count]
  print_row("copied per freed", ["tuned", "1 block", "1/32 of heap", "1/4 of heap", "whole heap"])
  for workload in workloads {
    print_row(workload.name, widths.map(window_width => {
      measure(workload, Options { block_count, block_size, window_width })
    }))
  }

  for back in BackReference.all { print_row("{back.name} scan slots", [measure_scans(back)]) }

  0
}

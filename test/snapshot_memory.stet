// Measures the memory that snapshots take, by what's resident.

import io
import olderfirst { Options, WindowHeap }
import settings

const mebibyte = 1024 * 1024

// Only Linux has this.
const memory_report = "/proc/self/smaps_rollup"

fn check(is_true: Bool, what: Str) {
  if not is_true {
    Log.line("failed: {what}")
    panic("a check failed")
  }
}

fn resident_bytes() -> Int {
  report = io.read(memory_report).utf8_lossy()
  line = report.lines().first_where(it => it.starts_with("Rss:")) else panic("it has that line")
  1024 * (line.words().get(1)?.to_int() else panic("the line gives KiB"))
}

fn check_memory_is_under(mebibytes: Int) {
  taken = resident_bytes() / mebibyte
  check(taken < mebibytes, "the program has {taken} MiB, and should have under {mebibytes}")
}

fn snapshot_one_record() {
  var heap = WindowHeap.new(Options { block_count: 131_072 })
  record = heap.allocate(2, 104)
  heap.bytes(record)[..12].copy_from("at the depot")
  heap.set_weak(record, 1, record)
  root = heap.hold(record)

  saved = heap.snapshot()
  check_memory_is_under(100)
  found = saved.object(root)
  check(saved.bytes(found) == heap.bytes(record), "the record has its bytes")
  check(saved.is_weak(found, 1) and saved.get(found, 1) == found, "its weak slot finds it")
}

fn snapshot_a_chain() {
  var heap = WindowHeap.new(Options { block_count: 131_072 })
  var last = heap.hold(heap.allocate(2, 104))
  heap.bytes(heap.object(last)).fill(7)
  _ = heap.hold(heap.object(last))
  for _ in 1..819_200 {
    record = heap.allocate(2, 104)
    heap.bytes(record).fill(7)
    heap.set(heap.object(last), 0, record)
    heap.release(last)
    last = heap.hold(record)
  }

  saved = heap.snapshot()
  check_memory_is_under(300)
  records = saved.objects()
  check(records.size == 819_200, "the snapshot has every record")
  for at, record in records {
    check(saved.bytes(record) == [u8(7); 104], "a record has its bytes")
    check(saved.get(record, 0) == records.get(at + 1), "a record refers to the next")
  }
}

fn main() {
  if not io.exists(memory_report) {
    skip_file = settings.path("SKIP_FILE") else panic("`stet test --scripts` sets it")
    io.save(skip_file, "this system doesn't report resident memory")
    return
  }

  snapshot_one_record()
  snapshot_a_chain()
}

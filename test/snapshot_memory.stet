// Measures the memory that snapshots take, by what's resident.

import exec
import io
import olderfirst { Options, WindowHeap }
import random { Rng }
import settings
import ../bench/queue { Queue }
import ./support/checks { check }

const mebibyte = 1024 * 1024

// Only Linux has this.
const memory_report = "/proc/self/smaps_rollup"

fn resident_bytes() -> Int {
  report = io.read(memory_report).utf8_lossy()
  line = report.lines().first_where(it => it.starts_with("Rss:")) else panic("it has that line")
  1024 * (line.words().get(1)?.to_int() else panic("the line gives KiB"))
}

fn check_memory_is_under(mebibytes: Int) {
  taken = resident_bytes() / mebibyte
  check(taken < mebibytes, "the program has {taken} MiB, and should have under {mebibytes}")
}

fn snapshot_one_record() {
  var heap = WindowHeap.new(Options { block_count: 131_072 })
  record = heap.allocate(2, 104)
  heap.bytes(record)[..12].copy_from("at the depot")
  heap.set_weak(record, 1, record)
  root = heap.hold(record)

  saved = heap.snapshot()
  check_memory_is_under(100)
  found = saved.object(root)
  check(saved.bytes(found) == heap.bytes(record), "the record has its bytes")
  check(saved.is_weak(found, 1) and saved.get(found, 1) == found, "its weak slot finds it")
}

fn snapshot_a_chain() {
  var heap = WindowHeap.new(Options { block_count: 131_072 })
  var last = heap.hold(heap.allocate(2, 104))
  heap.bytes(heap.object(last)).fill(7)
  _ = heap.hold(heap.object(last))
  for _ in 1..819_200 {
    record = heap.allocate(2, 104)
    heap.bytes(record).fill(7)
    heap.set(heap.object(last), 0, record)
    heap.release(last)
    last = heap.hold(record)
  }

  saved = heap.snapshot()
  check_memory_is_under(300)
  records = saved.objects()
  check(records.size == 819_200, "the snapshot has every record")
  for at, record in records {
    check(saved.bytes(record) == [u8(7); 104], "a record has its bytes")
    check(saved.get(record, 0) == records.get(at + 1), "a record refers to the next")
  }
}

// Makes a heap of 64 MiB to 4 GiB, in four to a million blocks, and streams from one parcel to
// 192 MiB of them through it.
fn random_heap(edit rng: Rng) -> WindowHeap {
  block_size = 512 << rng.below(20)
  capacity = ((64 * mebibyte) << rng.below(7)).clamp(4 * block_size, block_size << 20)
  var heap = WindowHeap.new(Options { block_count: capacity / block_size, block_size })

  // Objects of just over half a block leave nearly half of each block unused.
  size = [128, block_size / 2 + 8, block_size][rng.below(3)]
  count = max(1, [0, rng.below(64 * mebibyte), 192 * mebibyte][rng.below(3)] / size)
  life = rng.between(1, max(1, min(count, capacity / size / 4)))
  (has_weak_slots, has_watches) = (rng.chance(0.5), rng.chance(0.25))
  var parcels = Queue { life }
  for number in 0..count {
    parcel = heap.allocate(1, size - 16)
    if has_weak_slots { heap.set_weak(parcel, 0, parcel) }
    if has_watches { _ = heap.watch(parcel, number) }
    parcels.add(edit heap, parcel)
  }

  if rng.chance(0.3) { heap.collect_all() }
  heap
}

// Takes a snapshot, and one of that. Each may add about as much as the original took. The margin is
// for lists that get pages of 2 MiB.
fn snapshot_a_random_heap(seed: Int) {
  var rng = random.new(seed)
  at_start = resident_bytes()
  var heaps: List<WindowHeap> = [random_heap(edit rng)]
  original = resident_bytes() - at_start
  for parent in 0..2 {
    before = resident_bytes()
    heaps.push(heaps[parent].snapshot())
    added = resident_bytes() - before
    check(
      added <= original * 5 / 4 + 8 * mebibyte,
      "heap {seed} took {original / mebibyte} MiB, and a snapshot added {added / mebibyte}",
    )
  }
}

fn main() {
  if Env.args().first()?.to_int() is some(seed) { return snapshot_a_random_heap(seed) }

  if not io.exists(memory_report) {
    skip_file = settings.path("SKIP_FILE") else panic("`stet test --scripts` sets it")
    io.save(skip_file, "this system doesn't report resident memory")
    return
  }

  snapshot_one_record()
  snapshot_a_chain()

  // Each heap gets a process of its own, so that it can't use memory that another has left.
  for seed in 0..100 {
    child = exec.run("/proc/self/exe {seed}", exec.Start { error: :inherit })
    check(child.code() == 0, "a snapshot takes about as much memory as its original")
  }
}

// Fills a heap with objects of one size, and panics unless the process's peak is within a tenth of
// what the README's list gives. Its arguments are the numbers of slots and of objects. It needs
// Linux.

import generations { Collector, Value }
import io

const page_bytes = 16 << 10
const table_bytes = 850
const huge_page_bytes = 2 << 20

// These three are the README's list, which has to change whenever they do.
fn listed_bytes(slot_count: Size, count: Size) -> Int {
  if slot_count >= 512 { return count * (large_bytes(slot_count) + table_bytes) }

  per_page = page_bytes / (8 + 8 * slot_count).round_up(16)
  count.ceil_div(per_page) * (page_bytes + table_bytes)
}

table large_bytes(slot_count: Size) -> Int {
  512..=519   => 4370
  520..=639   => 5460
  640..=767   => 6550
  768..=895   => 7280
  896..=1031  => 9360
  1032..=1279 => 10_920
  1280..=1535 => 13_110
  1536..=2047 => 16_380
  else        => in_system_pages(8 + 8 * slot_count)
}

fn in_system_pages(bytes: Int) -> Int {
  huge = bytes.round_up(huge_page_bytes)
  if bytes > 2 * huge_page_bytes and huge - bytes < 964 << 10 {
    huge
  } else {
    bytes.round_up(4 << 10)
  }
}

fn peak_bytes() -> Int {
  status = io.read("/proc/self/status").utf8_lossy()
  for line in status.lines() {
    if line.strip_prefix("VmHWM:") is some(rest)
        and rest.trim_suffix("kB").trim().to_int() is some(size) {
      return size * 1024
    }
  }

  panic("the status has no peak")
}

fn measure(slot_count: Size, count: Size) {
  var heap = Collector.new()
  node = heap.declare_type("Node")
  for _ in 0..count {
    object = heap.allocate(node, slot_count)
    for slot in 0..slot_count by 64 { heap.write(object, slot, Value.int(slot)) }
  }

  (peak, listed) = (peak_bytes(), listed_bytes(slot_count, count))
  Log.line("{count} objects of {slot_count} slots: {peak >> 20} MiB, and {listed >> 20} MiB listed")
  if (peak - listed).abs() * 10 > min(peak, listed) { panic("the list is over a tenth off") }

  // A program that never collects has no threads, and is built with another allocator.
  if heap.collect_young([]).objects_reclaimed != count { panic("garbage survived") }
}

fn requested_load() -> (Size, Size)? {
  [slots, objects] = Env.args() else return none
  (try Size.of(try slots.to_int()), try Size.of(try objects.to_int()))
}

fn main() -> u8 {
  (slot_count, count) = requested_load() else {
    Log.line("usage: memory SLOTS OBJECTS")
    return 2
  }

  measure(slot_count, count)
  0
}

// Fills a heap with objects of one size, and panics unless the process's peak is within a tenth of
// what the README's list gives. Its arguments are the numbers of slots and of objects. It needs
// Linux.

import generations { Collector, Value }
import io

const page_bytes = 16 << 10
const table_bytes = 700

// The README's list, which has to change whenever this does.
fn listed_bytes(slot_count: Size, count: Size) -> Int {
  bytes = (8 + 8 * slot_count).round_up(16)
  pages = if slot_count < 512 { (count * bytes).ceil_div(page_bytes) } else { count }
  count * bytes + pages * table_bytes
}

fn peak_bytes() -> Int {
  status = io.read("/proc/self/status").utf8_lossy()
  for line in status.lines() {
    if line.strip_prefix("VmHWM:") is some(rest)
        and rest.trim_suffix("kB").trim().to_int() is some(size) {
      return size * 1024
    }
  }

  panic("the status has no peak")
}

fn measure(slot_count: Size, count: Size) {
  var heap = Collector.new()
  node = heap.declare_type("Node")
  for _ in 0..count {
    object = heap.allocate(node, slot_count)
    for slot in 0..slot_count by 64 { heap.write(object, slot, Value.int(slot)) }
  }

  (peak, listed) = (peak_bytes(), listed_bytes(slot_count, count))
  Log.line("{count} objects of {slot_count} slots: {peak >> 20} MiB, and {listed >> 20} MiB listed")
  if (peak - listed).abs() * 10 > min(peak, listed) { panic("the list is over a tenth off") }

  // A program that never collects has no threads, and is built with another allocator.
  if heap.collect_young([]).objects_reclaimed != count { panic("garbage survived") }
}

fn requested_load() -> (Size, Size)? {
  [slots, objects] = Env.args() else return none
  (try Size.of(try slots.to_int()), try Size.of(try objects.to_int()))
}

fn main() -> u8 {
  (slot_count, count) = requested_load() else {
    Log.line("usage: memory SLOTS OBJECTS")
    return 2
  }

  measure(slot_count, count)
  0
}

// Times loans on large heaps. It prints what the collector answered, and logs the times.

import generations { Collector, Loan, Object, ObjectType, Report, Value }

const table_size = 2_000_000
const rounds = 500
const calls_per_round = 400

// An old, protected table, which is the only root.
type Bench { heap: Collector, table: Object, entry: ObjectType }

fn Bench.new() -> Bench {
  var heap = Collector.new()
  table = heap.allocate(heap.declare_type("Table"), table_size)
  entry = heap.declare_type("Entry")
  var bench = Bench { heap, table, entry }
  _ = bench.collect_young()
  bench
}

fn Bench.collect_young(edit self) -> Report { @heap.collect_young([Value.link(@table)]) }

// Fills the table with old, protected records.
fn Bench.add_records(edit self) -> List<Object> {
  record_type = @heap.declare_type("Record")
  records = List.filled_by(table_size, _ => @heap.allocate(record_type, 3))
  for at, record in records { @heap.write(@table, at, Value.link(record)) }
  _ = @collect_young()
  records
}

fn Bench.print_costs(self) {
  for cost in @heap.exposure_costs() {
    rescans = "{cost.rescans} rescans, {cost.words_rescanned} words"
    Console.print("{cost.name}: {cost.objects_exposed} exposed, {rescans}, {cost.open_loans} open")
  }
}

fn store(edit heap: Collector, loan: Loan, value: Value) { heap.loan_slots(loan)[0] = value }

fn call_extension(edit heap: Collector, object: Object, value: Value) {
  loan = heap.lend(object)
  store(edit heap, loan, value)
  heap.return_loan(loan)
}

fn Bench.time_table_calls(edit self, title: Str) {
  start = Clock.monotonic()
  for number in 0..1_000_000 { call_extension(edit @heap, @table, Value.int(number)) }
  time = Clock.monotonic() - start
  Log.line("a million loans of the table, {title}: {time}")
  if time >= 10s { panic("a million loans took 10 seconds") }
}

fn Bench.time_young(edit self, title: Str) {
  start = Clock.monotonic()
  report = @collect_young()
  Log.line("young collection, {title}: {Clock.monotonic() - start}")
  Console.print("{title}: {report.objects_reclaimed} reclaimed, {report.words_scanned} scanned")
}

fn lend_the_table() {
  var bench = Bench.new()
  bench.time_table_calls("one at a time")
  bench.time_young("after the table's loans")
  bench.time_young("with the table protected")
  bench.print_costs()
}

fn lend_records_in_rounds() {
  var bench = Bench.new(), collecting = 0s, as_expected = 0
  records = bench.add_records()
  for round in 0..rounds {
    // The step has no factor in common with the table's size, so no record is lent twice.
    lent = List.filled_by(
      calls_per_round,
      at => records[(round * calls_per_round + at) * 7919 % table_size],
    )
    for record in lent {
      entry = bench.heap.allocate(bench.entry, 2)
      call_extension(edit bench.heap, record, Value.link(entry))
    }

    start = Clock.monotonic()
    report = bench.collect_young()
    collecting += Clock.monotonic() - start
    is_protected = not lent.any(record => bench.heap.is_exposed(record))
    if report == Report { objects_reclaimed: 0, words_scanned: 2800 } and is_protected {
      as_expected += 1
    }
  }

  Log.line("young collection, after {calls_per_round} loans: {collecting / rounds}")
  Console.print("{as_expected} rounds reclaimed nothing, scanned 2800 and left nothing exposed")
  bench.print_costs()
}

fn lend_every_record_at_once() {
  var bench = Bench.new()
  start = Clock.monotonic()
  loans = bench.add_records().map(record => bench.heap.lend(record))
  Log.line("making and lending every record: {Clock.monotonic() - start}")
  bench.time_table_calls("with every record lent")
  bench.time_young("with every record lent")
  for loan in loans { bench.heap.return_loan(loan) }
  bench.time_young("after every return")
  bench.time_young("with every record protected")
  bench.print_costs()
}

fn main() {
  lend_the_table()
  lend_records_in_rounds()
  lend_every_record_at_once()
}

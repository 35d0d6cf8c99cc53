// The private steps behind the collector's calls.

part of generations

inline fn Collector.write_link(edit self, object: Object, slot: Size, target: Object) {
  claim (old @space).is_alive(target) and @has_stored(old self, object, slot, Value.link(target))

  if not @space.has_target(target) { panic("the link's target was already reclaimed") }

  @tracer.write_link(edit @space, object, slot, target)
  @settled = proof_only(@space)
}

// This is here for its claims. A program that writes through `raw_slots` has to prove that the
// write leaves the collector sound, and these are the facts that it needs. `raw_slots` can't state
// them itself, since a function that returns a place can't have claims.
inline fn Collector.exposed_address(self, exposed: Exposed) -> u32 {
  claim result == exposed.object.address and @has_parts_of_soundness()
  claim if @contents(exposed.object) is some(found) and found.is_exposed {
    @may_write_unreported(result)
  }

  exposed.object.address
}

// Does the same for `loan_slots`, and panics if the loan has been returned.
inline fn Collector.lent_address(self, loan: Loan) -> u32 {
  claim result == loan.object.address and @has_parts_of_soundness()
  claim @loans.has_open(loan) and @may_write_unreported(result)

  if not @loans.is_open(loan) { panic("the loan was already returned") }

  loan.object.address
}

// This isn't a `require`, since no caller could prove it, and each would be warned about its loop.
fn Collector.check_roots(self, roots: [Value]) {
  if roots.any(root => @is_dangling(root)) {
    panic("a root was already reclaimed, so an earlier collection wasn't told about it")
  }
}

// These two mark and then sweep.
fn Collector.reclaim_young(edit self, passed: [Value]) -> Report {
  spec starts = (old self).young_starts(passed)
  claim @keeps_just_reached(old self, starts)
  claim every object: Object {
    if (old self).has_old(object) { @has_old(object) }
  }

  claim costs.has_charged(
    @costs,
    old @costs,
    (old @space).memory,
    tracer.rescanned(old @space, starts),
  )

  count_before = @object_count()
  roots = Roots { passed, loan_links: @loans.list_links() }
  words_scanned = @tracer.mark_young(edit @space, edit @costs, roots)
  spec marked = @space
  @space.sweep_nursery()
  @settled = proof_only(@space)
  proof tracer.after_sweeping(@tracer, marked, @space)
  proof keeps_lent_objects(old @space, @space, @loans, starts)
  proof keeps_targets(old self, self, starts)
  Report { objects_reclaimed: count_before - @object_count(), words_scanned }
}

fn Collector.reclaim_all(edit self, passed: [Value]) -> Report {
  spec starts = (old self).full_starts(passed)
  claim @keeps_just_reached(old self, starts)

  count_before = @object_count()
  roots = Roots { passed, loan_links: @loans.list_links() }
  words_scanned = @tracer.mark_all(edit @space, roots)
  spec marked = @space
  @space.sweep_all()
  @settled = proof_only(@space)
  proof tracer.after_sweeping(@tracer, marked, @space)
  proof keeps_lent_objects(old @space, @space, @loans, starts)
  proof keeps_targets(old self, self, starts)
  Report { objects_reclaimed: count_before - @object_count(), words_scanned }
}

// Ends a collection, which has scanned these objects as exposed ones for the last time.
fn Collector.protect_returned(edit self) {
  proved require @space.has_only_exposed_young() and @tracer.has_no_dirty_cards()
  claim every object: Object { @contents(object) == (old self).as_survivor(object) }
  claim every object: Object {
    if (old self).has_old(object) { @has_old(object) }
  }

  claim @has_aged_survivors()

  proof due_objects_are_protected(self)
  due = @loans.take_due(@space)
  if not due.is_empty() { @tracer.protect(edit @space, due) }
  @settled = proof_only(@space)
  proof survivors_have_aged(self)
}

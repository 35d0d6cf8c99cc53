// Keeps track of the loans that are open.

import ./value { Object, Value }

// An extension's access to one object, until it's returned. Only `lend` makes one. It keeps the
// object alive while it's open.
pub type Loan { number: Int, pub readonly object: Object }

pub Loan is Equal

internal type Loans {
  // The object of each open loan, by the loan's number.
  open: Map<Int, Object> = Map(),
  // A number is never used again, which is what ends every copy of a returned loan.
  next_number: Int = 0,
}
  claim every number, _ in @open { number < @next_number }

internal fn Loans.new() -> Loans {
  claim every loan: Loan { not result.is_open(loan) }

  Loans {}
}

internal inline fn Loans.is_open(self, loan: Loan) -> Bool { @open.get(loan.number) == loan.object }

// Whether the loan has ended for good.
internal spec fn Loans.has_returned(self, loan: Loan) -> Bool {
  loan.number < @next_number and not @is_open(loan)
}

// Whether a change has opened and ended no loan but this one.
internal spec fn Loans.differ_only_at(self, before: Loans, loan: Loan?) -> Bool {
  every other: Loan {
    other == loan
      or @is_open(other) == before.is_open(other)
        and (@has_returned(other) or not before.has_returned(other))
  }
}

internal fn Loans.add(edit self, object: Object) -> Loan {
  claim result.object == object and @is_open(result) and @differ_only_at(old self, result)
  claim not (old self).is_open(result) and not (old self).has_returned(result)

  loan = Loan { number: @next_number, object }
  @next_number += 1
  @open[loan.number] = object
  loan
}

internal fn Loans.remove(edit self, loan: Loan) {
  proved require @is_open(loan)
  claim @has_returned(loan) and @differ_only_at(old self, loan)

  @open.swap_remove(loan.number)
}

internal fn Loans.are_all_returned(self) -> Bool {
  claim if result { @links().is_empty() }

  @open.is_empty()
}

// A link to the object of each open loan.
internal spec fn Loans.links(self) -> [Value] {
  opaque

  claim every value: Value {
    result.has(value) == any loan: Loan { @is_open(loan) and value == Value.link(loan.object) }
  }

  @open.values().map(object => Value.link(object))
}

internal fn Loans.added_to(self, roots: [Value]) -> List<Value> {
  claim result == roots + @links()

  roots + @open.values().map(object => Value.link(object))
}

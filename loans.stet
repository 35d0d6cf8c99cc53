// Keeps track of the loans that are open, and of the objects that can be protected again.

import ./space { Space }
import ./value { Object, Value }

// An extension's access to one object, until it's returned. Only `lend` makes one. It keeps the
// object alive while it's open.
pub type Loan { number: Int, pub readonly object: Object }

pub Loan is Equal

internal type Loans {
  // The object of each open loan, by the loan's number.
  open: Map<Int, Object> = Map(),
  // A number is never used again, which is what ends every copy of a returned loan.
  next_number: Int = 0,
  // The addresses of the objects that are exposed but not for life, and their counts of open loans.
  // A count is 0 from the last return until a collection protects or reclaims the object.
  temporary: Map<u32, Size> = Map(),
  // The most entries that the two maps have had since they were shrunk.
  peak_size: Int = 0,
}
  claim are_counted(@open, @next_number, @temporary)

spec fn are_counted(open: Map<Int, Object>, next_number: Int, temporary: Map<u32, Size>) -> Bool {
  opaque

  (every number, _ in open { number < next_number }) and every address, count in temporary {
    count == open.values().count(object => object.address == address)
  }
}

internal fn Loans.new() -> Loans {
  claim every loan: Loan { not result.has_open(loan) }

  Loans {}
}

internal inline fn Loans.is_open(self, loan: Loan) -> Bool {
  claim result == @has_open(loan)

  @open.get(loan.number) == loan.object
}

internal spec fn Loans.has_open(self, loan: Loan) -> Bool {
  opaque

  @open.get(loan.number) == loan.object
}

// Whether the loan has ended for good.
internal spec fn Loans.has_returned(self, loan: Loan) -> Bool {
  opaque

  loan.number < @next_number and not @has_open(loan)
}

internal spec fn Loans.has_open_at(self, address: u32) -> Bool {
  opaque

  any loan: Loan { @has_open(loan) and loan.object.address == address }
}

proof fn counts_open_loans(loans: Loans, address: u32) {
  claim (loans.open.values().count(object => object.address == address) > 0)
    == loans.has_open_at(address)

  entries_are_open(loans)
}

// Whether an exposed object is exposed only because it was lent.
internal spec fn Loans.is_temporary(self, address: u32) -> Bool {
  opaque

  @temporary.has(address)
}

// Whether a change has opened and ended no loan but this one.
internal spec fn Loans.differ_only_at(self, before: Loans, loan: Loan?) -> Bool {
  opaque

  every other: Loan {
    other == loan
      or @has_open(other) == before.has_open(other)
        and (@has_returned(other) or not before.has_returned(other))
  }
}

internal fn Loans.add(edit self, object: Object, was_exposed: Bool) -> Loan {
  proved require was_exposed or not @has_open_at(object.address)
  claim result.object == object and @has_open(result) and @differ_only_at(old self, result)
  claim not (old self).has_open(result) and not (old self).has_returned(result)
  claim every address: u32 {
    @is_temporary(address)
      == ((old self).is_temporary(address) or address == object.address and not was_exposed)
  }

  loan = Loan { number: @next_number, object }
  proof counts_open_loans(self, object.address)
  @next_number += 1
  @open[loan.number] = object
  if not was_exposed {
    @temporary[object.address] = 1
  } else if edit @temporary.get(object.address) is some(count) {
    count += 1
  }

  @peak_size = max(@peak_size, @size())
  loan
}

internal fn Loans.remove(edit self, loan: Loan) {
  proved require @has_open(loan)
  claim @has_returned(loan) and @differ_only_at(old self, loan)
  claim every address: u32 { @is_temporary(address) == (old self).is_temporary(address) }

  @open.swap_remove(loan.number)
  if edit @temporary.get(loan.object.address) is some(count) { count -= 1 }
}

// Stops tracking an object's exposure. If it's still exposed, that's for life.
internal inline fn Loans.forget(edit self, address: u32) {
  claim @differ_only_at(old self, none)
  claim every other: u32 {
    @is_temporary(other) == (other != address and (old self).is_temporary(other))
  }

  // This spares a program that never lends from hashing the address.
  if not @temporary.is_empty() { @temporary.swap_remove(address) }
}

// Whether a collection that this object survives has to protect it.
internal spec fn Loans.is_due(self, space: Space, address: u32) -> Bool {
  space.exposed.holds(address)
    and @is_temporary(address)
    and not @has_open_at(address)
    and space.links_are_live(address)
}

// After a sweep, returns the objects to protect. It forgets those, and the ones that were
// reclaimed.
internal fn Loans.take_due(edit self, space: Space) -> List<u32> {
  proved require space.is_valid()
  claim @differ_only_at(old self, none)
  claim every address: u32 { result.has(address) == (old self).is_due(space, address) }
  claim every address: u32 {
    if space.exposed.holds(address) and not result.has(address) {
      @is_temporary(address) == (old self).is_temporary(address)
    }
  }

  var due = List<u32>()
  returned = @returned_objects()
  for at, address in returned {
    invariant every other: u32 {
      due.has(other)
        == (returned[..at].has(other)
          and space.exposed.holds(other)
          and space.links_are_live(other))
    }

    if space.exposed.has(address) {
      // Marking trusts a protected object's links, so this one has to wait.
      if space.has_dangling_link(address) { continue }

      due.push(address)
    }

    @forget(address)
  }

  @shrink()
  due
}

inline fn Loans.size(self) -> Int { @open.size + @temporary.size }

// Gives back the memory of past loans. It waits until most are gone, so that the maps don't have to
// grow again after every collection.
inline fn Loans.shrink(edit self) {
  if @size() >= @peak_size / 4 { return }

  @open.shrink_to_fit()
  @temporary.shrink_to_fit()
  @peak_size = @size()
}

fn Loans.returned_objects(self) -> List<u32> {
  claim every address: u32 {
    result.has(address) == (@is_temporary(address) and not @has_open_at(address))
  }

  prove every address, count in @temporary { (count > 0) == @has_open_at(address) } by {
    counts_open_loans(self, address)
  }

  @temporary.filter_map((address, count) => if count == 0 { address } else { none })
}

// A link to the object of each open loan.
internal spec fn Loans.links(self) -> [Value] {
  opaque

  claim every value: Value {
    result.has(value) == any loan: Loan { @has_open(loan) and value == Value.link(loan.object) }
  } by {
    entries_are_open(self)
  }

  claim result.is_empty() or any loan: Loan { @has_open(loan) } by { entries_are_open(self) }

  @open.values().map(object => Value.link(object))
}

proof fn entries_are_open(loans: Loans) {
  claim every number, object in loans.open { loans.has_open(Loan { number, object }) }
}

internal fn Loans.list_links(self) -> List<Value> {
  claim result == @links()

  @open.values().map(object => Value.link(object))
}

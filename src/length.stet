// Reads a counted field's length from its count.

import ./model { Pair, order_of }
import ./order { Order }
import ./scalar { Scalar }

// If `counts_free` is set, the count gives the slots that are free.
pub data Length { count: Scalar, counts_free: Bool, capacity: Size }

pub spec fn Length.fits(self, room: Int) -> Bool {
  @count.kind is :integer(_) and @count.limit() <= room
}

// The true length, which in a damaged record may be negative or above the capacity.
pub spec fn Length.at(self, record: [u8], base: Int) -> Int {
  count = @count.key_at(record, base) - @count.bias()
  if @counts_free { @capacity - count } else { count }
}

pub spec fn Length.order(self, pair: Pair) -> Order {
  order_of(@at(pair.a, pair.base), @at(pair.b, pair.base))
}

// How many elements are live in a record.
pub spec fn Length.live_at(self, record: [u8], base: Int) -> Int {
  max(0, min(@at(record, base), @capacity))
}

pub spec fn Length.live_in_both(self, pair: Pair) -> Int {
  min(@live_at(pair.a, pair.base), @live_at(pair.b, pair.base))
}

internal inline fn Length.read(self, record: [u8], base: Size) -> i128 {
  proved require @fits(record.size - base)
  claim result == @at(record, base)

  count = @count.value_of(@count.read_key(record, base))
  if @counts_free { @capacity - count } else { count }
}

// Returns how many elements a length makes live.
pub inline fn Length.live(self, length: i128) -> Size { Int(length.clamp(0, @capacity)) }

internal fn Length.moved(self, distance: Size) -> Length {
  proved require @fits(model.max_size - distance)
  claim @is_moved_to(result, distance)

  Length { ..self, count: @count.moved(distance) }
}

pub spec fn Length.is_moved_to(self, later: Length, distance: Int) -> Bool {
  @count.is_moved_to(later.count, distance)
    and later.counts_free == @counts_free
    and later.capacity == @capacity
}

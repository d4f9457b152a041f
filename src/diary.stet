// The minutes in which a player or a table is busy.

// Counted from the start of 1970. It covers every date, and a game that runs on past the last.
pub type MinuteNumber = Int where -719_528 * 1440 <= it <= (2_932_896 + 2) * 1440

// From the start up to, but not including, the end.
pub data Period { start: MinuteNumber, end: MinuteNumber } where start < end

pub spec fn Period.has(self, minute: Int) -> Bool { @start <= minute < @end }

pub fn Period.overlaps(self, other: Period) -> Bool {
  max(@start, other.start) < min(@end, other.end)
}

// Each block of 64 minutes has a bit for each of them, so neither booking nor looking gets slower
// as a diary fills, and a whole day takes just a few words.
pub type Diary { blocks: Map<Int, u64> }

pub fn Diary.new() -> Diary {
  claim every minute: Int { not result.is_busy(minute) }

  Diary { blocks: Map() }
}

pub spec fn Diary.is_busy(self, minute: Int) -> Bool {
  has_bit(@blocks.get(minute.floor_div(64)) else 0, minute.floor_mod(64))
}

pub spec fn Diary.has_room_for(self, period: Period) -> Bool {
  every minute: Int { not (period.has(minute) and @is_busy(minute)) }
}

pub fn Diary.is_free(self, period: Period) -> Bool {
  claim result == @has_room_for(period)

  // A search for a team with no length asks this of every start that it tries.
  if period.end - 1 == period.start {
    word = @blocks.get(period.start.floor_div(64)) else 0
    prove period.has(period.start)
      and @is_busy(period.start) == has_bit(word, period.start.floor_mod(64))
    return (word >> period.start.floor_mod(64)) & 1 == 0
  }

  for block in period.start.floor_div(64)..(period.end - 1).floor_div(64) + 1 {
    invariant every minute: Int {
      not (period.has(minute) and minute < block * 64 and @is_busy(minute))
    }

    taken = (@blocks.get(block) else 0) & period.bits_in(block)
    if taken != 0 {
      // The lowest bit is a minute that's both wanted and busy.
      spec first = block * 64 + taken.trailing_zeros()
      prove period.has(first) and @is_busy(first)
      return false
    }
  }

  true
}

pub fn Diary.book(edit self, period: Period) {
  claim every minute: Int {
    @is_busy(minute) == ((old self).is_busy(minute) or period.has(minute))
  }

  for block in period.start.floor_div(64)..(period.end - 1).floor_div(64) + 1 {
    invariant every minute: Int {
      @is_busy(minute)
        == ((old self).is_busy(minute) or (period.has(minute) and minute < block * 64))
    }

    @blocks.get_or_insert(block, 0) |= period.bits_in(block)
  }
}

pub fn Diary.release(edit self, period: Period) {
  claim every minute: Int {
    @is_busy(minute) == ((old self).is_busy(minute) and not period.has(minute))
  }

  for block in period.start.floor_div(64)..(period.end - 1).floor_div(64) + 1 {
    invariant every minute: Int {
      @is_busy(minute)
        == ((old self).is_busy(minute) and not (period.has(minute) and minute < block * 64))
    }

    @blocks.get_or_insert(block, 0) &= ~period.bits_in(block)
  }
}

// The block has to have some of the period's minutes.
fn Period.bits_in(self, block: Int) -> u64 {
  proved require @start < block * 64 + 64 and block * 64 < @end
  claim every bit in 0..64 { has_bit(result, bit) == @has(block * 64 + bit) }

  bits_between(max(@start - block * 64, 0), min(@end - block * 64, 64))
}

fn bits_between(low: Int, high: Int) -> u64 {
  proved require 0 <= low < 64 and 0 < high <= 64
  claim every bit in 0..64 { has_bit(result, bit) == (low <= bit < high) }

  (u64.max_value() <<% low) & (u64.max_value() >> (64 - high))
}

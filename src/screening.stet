// A callee's caller entries, and which of them applies to a caller.
import bytes { Bytes }
import ./names { Address }
import ./rejection { Rejection }

const max_entries = 200

pub type Treatment = allow | hush | block

// A pattern that ends in * matches each caller that begins with the rest.
pub data Entry { pattern: Address, treatment: Treatment }

pub type Screening { pub readonly entries: List<Entry> = [] }
  // No two entries share a pattern, so one that's replaced or dropped leaves no twin behind.
  // allow(slow-guard): only our own saved data is read, and it has 200 entries at most.
  claim every at, entry in @entries {
    not @entries[..at].any(earlier => earlier.pattern == entry.pattern)
  }

pub Screening is Bytes

pub fn Screening.new() -> Screening { Screening {} }

pub spec fn Screening.has_entry(self, pattern: Address) -> Bool {
  @entries.any(entry => entry.pattern == pattern)
}

pub spec fn Screening.has_room_for(self, entry: Entry) -> Bool {
  @has_entry(entry.pattern) or @entries.size < 200
}

// Whether these are the entries of `before`, with `entry` in its pattern's place or else last.
pub spec fn Screening.has_put(self, before: Screening, entry: Entry) -> Bool {
  if before.has_entry(entry.pattern) {
    @entries.size == before.entries.size and every at, was in before.entries {
      @entries[at] == if was.pattern == entry.pattern { entry } else { was }
    }
  } else {
    @entries == before.entries + [entry]
  }
}

// Whether these are the entries of `before`, in their order, without the one for this pattern.
pub spec fn Screening.has_dropped(self, before: Screening, pattern: Address) -> Bool {
  not @has_entry(pattern) and any at, was in before.entries {
    was.pattern == pattern and @entries == before.entries[..at] + before.entries[at + 1..]
  }
}

pub spec fn Screening.treatment_of(self, caller: Address) -> Treatment {
  if @entry_for(caller) is some(entry) { entry.treatment } else { :allow }
}

pub fn Screening.put_entry(edit self, take entry: Entry) {
  claim succeeds == (old self).has_room_for(old entry)
  claim if succeeds { @has_put(old self, old entry) }

  if @entries.find_where(other => other.pattern == entry.pattern) is some(at) {
    @entries[at] = entry
  } else {
    if @entries.size >= max_entries { fail Rejection.too_many }
    @entries.push(entry)
  }
}

pub fn Screening.drop_entry(edit self, pattern: Address) {
  claim succeeds == (old self).has_entry(pattern)
  claim if succeeds { @has_dropped(old self, pattern) }

  at = @entries.find_where(entry => entry.pattern == pattern) else fail Rejection.no_rule
  _ = @entries.remove(at)
}

spec fn Entry.is_wildcard(self) -> Bool { @pattern.bytes.last() == '*' }

spec fn Entry.matches(self, caller: Address) -> Bool {
  if @is_wildcard() {
    caller.bytes.starts_with(@pattern.bytes[..@pattern.size - 1])
  } else {
    caller == @pattern
  }
}

spec fn Entry.blocks_by_name(self, caller: Address) -> Bool {
  @treatment is :block and @pattern == caller
}

// Of two entries that match, a block of the caller's own word wins, even if that ends in *. Else
// one without a final * does, and else the longer.
spec fn Entry.beats(self, other: Entry, caller: Address) -> Bool {
  @blocks_by_name(caller)
    or (not other.blocks_by_name(caller)
      and other.is_wildcard()
      and (not @is_wildcard() or @pattern.size > other.pattern.size))
}

// Returns the entry that applies to this caller, or none if no entry matches.
pub fn Screening.entry_for(self, caller: Address) -> read Entry? {
  claim (result is none) == not @entries.any(entry => entry.matches(caller))
  claim if result is some(winner) {
    @entries.has(winner) and winner.matches(caller) and every other in @entries {
      if other.matches(caller) and other != winner { winner.beats(other, caller) }
    }
  }

  var longest: read Entry? = none
  for entry in @entries {
    // A caller's own word may end in *. A longer wildcard would then beat a block of that word, and
    // a caller whose block got OK would still ring.
    if entry.treatment is :block and entry.pattern == caller { return entry }
    if entry.pattern.bytes.strip_suffix("*") is some(start) {
      is_longer = entry.pattern.size > (longest?.pattern.size else 0)
      if is_longer and caller.starts_with(start) { longest = entry }
    } else if entry.pattern == caller {
      return entry
    }
  }

  longest
}

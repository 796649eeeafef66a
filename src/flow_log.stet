// A sender's records of what it has sent on one link, kept in case the receiver needs them
// again. There's a record for every step in `first..end()`, even one in which nothing was lifted.
import ./board { Step, Units }

pub type FlowLog { pub readonly first: Step = 1, pub readonly records: Deque<Units> = Deque() }
  claim @first >= 1

// How a log differs from an earlier copy: where it now begins, and the records that the copy lacks.
pub data LogChanges { first: Step, added: List<Units> }

pub fn FlowLog.new() -> FlowLog { FlowLog {} }

pub fn FlowLog.size(self) -> Size { @records.size }

// The step that the next record will be for.
pub fn FlowLog.end(self) -> Int { @first + @records.size }

pub fn FlowLog.get(self, step: Int) -> Units? {
  claim (result is not none) == (@first <= step < @first + @records.size)
  claim if result is some(units) { units == @records.items()[step - @first] }

  if step < @first { none } else { @records.get(step - @first) }
}

pub fn FlowLog.append(edit self, units: Units) {
  claim @first == old @first and @records.items() == old @records.items() + [units]

  @records.push_back(units)
}

// Drops the records that are covered by the receiver's checkpoint at step `saved`. The flow of step
// `saved` itself only arrives in the step after, so its record stays.
pub fn FlowLog.drop_covered(edit self, saved: Step) {
  claim @end() == old @end()
  claim @first == max(old @first, min(saved, @end()))
  claim @records.items() == (old @records.items())[@first - old @first..]

  // A sender that is replaying may not have got as far as `saved` yet.
  while @first < saved and not @records.is_empty() {
    @records.pop_front()
    @first += 1
  }
}

// The changes since a copy that was made at step `saved`.
pub fn FlowLog.changes_since(self, saved: Step) -> LogChanges {
  claim result.first == @first
  claim result.added.size == max(@end() - max(@first, saved + 1), 0)
  claim every at, units in result.added {
    units == @records.items()[max(saved + 1 - @first, 0) + at]
  }

  copied = max(saved + 1 - @first, 0)
  added = List.filled_by(max(@size() - copied, 0), at => @records[copied + at])
  LogChanges { first: @first, added }
}

// Brings that copy up to date.
pub fn FlowLog.apply(edit self, changes: LogChanges) {
  claim @first == max(old @first, changes.first)
  claim @end() == max(old @end(), changes.first) + changes.added.size
  claim every at, units in @records.items() {
    kept = max(old @end() - @first, 0)
    units
      == if at < kept {
        (old @records.items())[at + @first - old @first]
      } else {
        changes.added[at - kept]
      }
  }

  @drop_covered(changes.first)
  @first = max(@first, changes.first)  // Some records may have come and gone since the copy.
  for units in changes.added { @append(units) }
}

fn log_of(flows: [Units]) -> FlowLog {
  var log = FlowLog.new()
  for units in flows { log.append(units) }
  log
}

test "a checkpoint covers the flows that arrived before it" {
  var log = log_of([5, 0, 7])
  log.drop_covered(3)
  expect log.get(2) is none and log.get(3) == 7 and log.size() == 1
}

test "news of an older checkpoint drops nothing" {
  var log = log_of([5, 0, 7])
  log.drop_covered(2)
  log.drop_covered(1)
  expect log.get(2) == 0 and log.size() == 2
}

test "a log keeps its place when the receiver is far ahead" {
  var log = log_of([5])
  log.drop_covered(9)
  log.append(6)
  expect log.get(2) == 6 and log.size() == 1
}

test "an earlier copy and the changes since make up the whole log" {
  var log = log_of([5, 0, 7])
  log.drop_covered(each(0..6))
  var saved = copy log
  for units in [8, 9, 4][..each(0..=3)] { log.append(units) }
  log.drop_covered(each(0..9))

  saved.apply(log.changes_since(3))
  expect saved == log
}

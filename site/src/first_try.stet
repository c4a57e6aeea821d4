// The first mark that was locked in at each of a route's lights.
import json { Json }
import ./round { HiddenTick }
import ./trip { light_count }

// The marks are in the order of their lights. A try is finished once it has counted toward the
// best.
pub type FirstTry { pub readonly marks: List<HiddenTick>, pub readonly is_finished: Bool }
  where marks.size <= light_count and (marks.size == light_count or not is_finished)
  // A first mark is never changed or lost, and a finished try stays finished.
  claim every method {
    @marks.starts_with(old @marks) and (@is_finished or not old @is_finished)
  }

pub FirstTry is Json { is_saved = true }

pub fn FirstTry.new() -> FirstTry {
  claim result.marks.is_empty() and not result.is_finished

  FirstTry { marks: [], is_finished: false }
}

pub fn FirstTry.is_under_way(self) -> Bool { not @marks.is_empty() and not @is_finished }

// Takes a trip's marks at the lights that have none yet, and returns whether there were any. There
// can be several, if the browser couldn't save the earlier ones.
pub fn FirstTry.fill_in(edit self, locked: [HiddenTick]) -> Bool {
  require locked.size <= light_count
  claim result == (locked.size > old @marks.size)
  claim @marks.size == max(old @marks.size, locked.size) and @is_finished == old @is_finished
  claim every i in old @marks.size..locked.size { @marks[i] == locked[i] }

  if locked.size <= @marks.size { return false }
  @marks.extend(locked[@marks.size..])
  true
}

// A try that lacks a mark, because the browser couldn't save it, stays unfinished.
pub fn FirstTry.finish(edit self) {
  claim @marks == old @marks and @is_finished == (@marks.size == 7)

  if @marks.size == light_count { @is_finished = true }
}

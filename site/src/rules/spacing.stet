// Gives each of a row of things a frame of its own, in order and within its limits.
import ./frames { max_frames }

// A thing has to go from `earliest` to `latest`, and would like to be at `wanted`.
pub data Slot { earliest: Int, latest: Int, wanted: Int }
  where 0 <= earliest <= max_frames and -1 <= latest < max_frames

// The things from `first` to `last` outnumber the frames that they have to share.
pub data Crowd { first: Size, last: Size }

pub spec fn fits(slots: [Slot], frames: [Int]) -> Bool {
  frames.size == slots.size
    and (every i in 0..slots.size { slots[i].earliest <= frames[i] <= slots[i].latest })
    and every i in 1..frames.size { frames[i - 1] < frames[i] }
}

// A thing is only later than it wanted if it's at its limit, or right behind the one before.
pub spec fn is_no_later_than_needed(slots: [Slot], frames: [Int], i: Size) -> Bool {
  frames[i] <= max(slots[i].wanted, slots[i].earliest)
    or frames[i] == if i == 0 { 0 } else { frames[i - 1] + 1 }
}

pub spec fn is_no_earlier_than_needed(slots: [Slot], frames: [Int], i: Size) -> Bool {
  frames[i] >= min(slots[i].wanted, slots[i].latest)
    or (i + 1 < frames.size and frames[i + 1] == frames[i] + 1)
}

pub spec fn is_snug(slots: [Slot], frames: [Int]) -> Bool {
  frames.size == slots.size and every i in 0..slots.size {
    is_no_later_than_needed(slots, frames, i) and is_no_earlier_than_needed(slots, frames, i)
  }
}

// Each thing goes as near to its wanted frame as it can, while leaving room for those after it.
pub fn place(slots: [Slot]) -> List<Int> {
  claim if succeeds { fits(slots, result) and is_snug(slots, result) }
  claim never panics
  claim if fails crowd { crowd.first <= crowd.last < slots.size }
  claim if fails {
    every frames: List<Int> { not fits(slots, frames) }
  }

  deadlines = deadlines_of(slots)
  if worst_crowd(slots, deadlines) is some(crowd) {
    // The crowd is the evidence that no other placing would do either.
    prove every frames: List<Int> { not fits(slots, frames) } by { no_room(slots, frames, crowd) }
    fail crowd
  }

  var frames = List<Int>()
  for i, slot in slots {
    invariant frames.size == i and fits(slots[..i], frames)
    invariant every j in 0..i { is_no_later_than_needed(slots, frames, j) }
    invariant every j in 0..i {
      frames[j] <= deadlines[j].frame and frames[j] >= min(slots[j].wanted, deadlines[j].frame)
    }

    first_free = if i == 0 { 0 } else { frames[i - 1] + 1 }
    frames.push(slot.wanted.clamp(max(slot.earliest, first_free), deadlines[i].frame))
  }

  frames
}

// The last frame that a thing can have, and the thing whose limit decides that.
data Deadline { frame: Int, set_by: Size }

spec fn is_deadline(slots: [Slot], i: Int, deadline: Deadline) -> Bool {
  0 <= i <= deadline.set_by < slots.size
    and deadline.frame <= slots[i].latest
    and deadline.frame == slots[deadline.set_by].latest - (deadline.set_by - i)
}

fn deadlines_of(slots: [Slot]) -> List<Deadline> {
  claim result.size == slots.size
  claim every i in 0..slots.size { is_deadline(slots, i, result[i]) }
  claim every i in 1..slots.size { result[i - 1].frame < result[i].frame }
  claim every i in 0..slots.size {
    result[i].frame == slots[i].latest
      or (i + 1 < slots.size and result[i + 1].frame == result[i].frame + 1)
  }

  var deadlines = List.filled_by(slots.size, i => Deadline { frame: slots[i].latest, set_by: i })
  for i in reverse 0..slots.size {
    invariant every j in i + 1..slots.size { deadlines[j - 1].frame < deadlines[j].frame }
    invariant every j in 0..slots.size {
      deadlines[j].frame == slots[j].latest
        or (i <= j and j + 1 < slots.size and deadlines[j + 1].frame == deadlines[j].frame + 1)
    }

    next = deadlines.get(i + 1) else continue
    if next.frame <= deadlines[i].frame {
      deadlines[i] = Deadline { frame: next.frame - 1, set_by: next.set_by }
    }
  }

  deadlines
}

// The worst is the one to report, since it says how much more room the request needs.
fn worst_crowd(slots: [Slot], deadlines: [Deadline]) -> Crowd? {
  require deadlines.size == slots.size
  proved require every i in 0..slots.size { is_deadline(slots, i, deadlines[i]) }
  claim never panics
  claim if result is none {
    every i, slot in slots { slot.earliest <= deadlines[i].frame }
  }

  var worst: Crowd? = none, most_missing = 0
  for i, slot in slots {
    invariant worst is not none
      or (most_missing == 0 and every j in 0..i { slots[j].earliest <= deadlines[j].frame })

    missing = slot.earliest - deadlines[i].frame
    if missing > 0 and missing >= most_missing {
      (worst, most_missing) = (Crowd { first: i, last: deadlines[i].set_by }, missing)
    }
  }

  worst
}

// Each thing takes a frame, so a crowd can't fit between limits that are closer than its size.
proof fn no_room(slots: [Slot], frames: [Int], crowd: Crowd) {
  require crowd.first <= crowd.last < slots.size
  require slots[crowd.last].latest - slots[crowd.first].earliest < crowd.last - crowd.first
  claim not fits(slots, frames)
}

// Things that don't get in each other's way have the frames that they want, so long as nothing
// pushes on the first of them or on the last.
pub proof fn unpushed(slots: [Slot], frames: [Int], first: Size, last: Size) {
  require is_snug(slots, frames) and first <= last < slots.size
  require every i in first..=last { 0 <= slots[i].earliest <= slots[i].wanted <= slots[i].latest }
  require every i in first..last { slots[i].wanted < slots[i + 1].wanted }
  require first == 0 or frames[first] == slots[first].wanted
  require last == slots.size - 1 or frames[last] == slots[last].wanted
  claim every i in first..=last { frames[i] == slots[i].wanted }

  prove every i in first..=last { frames[i] <= slots[i].wanted }
}

fn slot(earliest: Int, latest: Int, wanted: Int) -> Slot { Slot { earliest, latest, wanted } }

expect place([]) == []
expect place([slot(0, 9, 2), slot(0, 9, 7)]) == [2, 7]
expect place([slot(0, 9, 5), slot(0, 9, 5), slot(0, 9, 1)]) == [5, 6, 7]
expect place([slot(0, 9, 8), slot(0, 9, 9), slot(4, 4, 4)]) == [2, 3, 4]

expect place([
  slot(0, 9, 0), slot(3, 4, 3), slot(3, 4, 3), slot(3, 4, 3), slot(3, 4, 3),
]) fails Crowd { first: 1, last: 4 }

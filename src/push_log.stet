// Keeps track of which creases have been pushed.

import ./report { Push }

pub type PushLog { pub readonly pushes: List<Push> }
  // A crease is listed once, and the list is in order of first tick and then of crease.
  claim every j, later in @pushes {
    every i in 0..j {
      @pushes[i].crease != later.crease and is_before(@pushes[i], later)
    }
  }

pub fn PushLog.new() -> PushLog { PushLog { pushes: [] } }

pub spec fn is_before(a: Push, b: Push) -> Bool {
  a.tick < b.tick or (a.tick == b.tick and a.crease < b.crease)
}

// Lists one tick's push. If its crease is listed already, that entry only takes the new angle.
pub fn PushLog.record(edit self, push: Push) {
  proved require every listed in @pushes { is_before(listed, push) }

  match @pushes.find_where(listed => listed.crease == push.crease) {
    some(index) => @pushes[index].to = push.to
    none => @pushes.push(push)
  }
}

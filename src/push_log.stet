// Keeps track of which creases have been pushed.

import ./design { Angle }
import ./report { Push }

pub type PushLog {
  pub readonly pushes: List<Push>,
  // Each fold's first push of each crease, by fold and crease. A wait is judged without what the
  // stopped fold has pushed, and `pushes` only names the first fold to push a crease.
  first_by_fold: Map<(Size, Size), Push> = Map(),
}
  // A crease is listed once.
  claim every j, later in @pushes {
    every i in 0..j { @pushes[i].crease != later.crease }
  }

pub fn PushLog.new() -> PushLog { PushLog { pushes: [] } }

// Lists one tick's push. If its crease is listed already, that entry only takes the new angle.
pub fn PushLog.record(edit self, push: Push) {
  claim @lists(push.crease, push.to)
  claim @pushes.size >= old @pushes.size
  claim every i, listed in old @pushes {
    @pushes[i] == if listed.crease == push.crease { Push { ..listed, to: push.to } } else { listed }
  }

  claim every i in old @pushes.size..@pushes.size { @pushes[i] == push }

  _ = @first_by_fold.get_or_insert((push.fold, push.crease), push)
  match @pushes.find_where(listed => listed.crease == push.crease) {
    some(index) => @pushes[index].to = push.to
    none => @pushes.push(push)
  }
}

// A fold's first push of a crease, which tells where the crease was before that fold disturbed it.
pub fn PushLog.first_by(self, fold: Size, crease: Size) -> Push? {
  @first_by_fold.get((fold, crease))
}

// Whether it has this angle as a crease's latest push.
pub spec fn PushLog.lists(self, crease: Int, to: Angle) -> Bool {
  any push in @pushes { push.crease == crease and push.to == to }
}

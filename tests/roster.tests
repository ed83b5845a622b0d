// Turns drawn numbers into workers and positions, for tests that make changes at random.

import allpairs { Plan }

type Percent = Int where 0 <= it <= 100

// Which of some workers to take, and how far it has got.
pub data Draw { pick: u8, progress: Percent }

pub fn Draw.position(self, plan: Plan, worker: Int) -> Int {
  plan.pair_count(worker) * @progress / 100
}

// A test's own record of who is out, which doesn't rely on the plan's.
pub type Roster { pub readonly survivors: List<Int>, pub readonly gone: List<Int> = [] }

pub fn Roster.new(worker_count: Int) -> Roster {
  Roster { survivors: List.filled_by(worker_count, worker => worker) }
}

// Picks a survivor, and counts it as out.
pub fn Roster.lose(edit self, pick: Int) -> Int {
  lost = @survivors.remove(pick % @survivors.size)
  @gone.push(lost)
  lost
}

// Picks a worker that's out, and counts it as a survivor.
pub fn Roster.bring_back(edit self, pick: Int) -> Int {
  back = @gone.remove(pick % @gone.size)
  @survivors.push(back)
  back
}

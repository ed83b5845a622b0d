// A job that's run by README.md's steps, for tests that choose what happens when. A machine only
// learns of the history when it's made to catch up, so one that was given up for lost works on.

import allpairs { Block, Event, Pair, Plan, Report, Takeover }

import ./rules { holds }

// What a machine saves, all in one write.
data Progress {
  position: Int = 0,
  results: List<Pair> = [],  // For the pairs just before the position.
}

type Machine {
  worker: Int,
  plan: Plan,
  loaded: List<Block>,
  progress: Progress = Progress {},
  saved: Progress = Progress {},
  promise: Report? = none,
}

fn Machine.new(worker: Int, take plan: Plan) -> Machine {
  Machine { worker, loaded: plan.blocks(worker), plan }
}

fn Machine.is_working(self) -> Bool { not @plan.has_dropped_out(@worker) }

fn Machine.work(edit self, count: Int) {
  if not @is_working() { return }
  var walk = @plan.walk(@worker, from: @progress.position)
  for _ in 0..count {
    if walk.position == @promise?.position { break }
    pair = walk.next() else break
    expect holds(@loaded, pair.first) and holds(@loaded, pair.second)
    @progress.results.push(pair)
  }

  @progress.position = walk.position
}

fn Machine.save(edit self) { @saved = @progress }

fn Machine.report(edit self, ahead: Int, speed: Int) -> Report {
  position = min(@progress.position + ahead, @plan.pair_count(@worker))
  report = Report { worker: @worker, position, speed }
  @promise = report
  report
}

fn Machine.repeat(edit self, event: Event) {
  match event {
    :dropout(lost) => {
      for takeover in @plan.drop_out(lost.worker, lost.finished) {
        if takeover.worker == @worker { @loaded.extend(takeover.extra_blocks) }
      }
    }
    :rebalance(reports) => {
      for change in @plan.rebalance(reports) {
        if change.worker != @worker { continue }
        @loaded.retain(block => not change.blocks_to_release.has(block))
        @loaded.extend(change.blocks_to_fetch)
      }

      if reports.any(report => report.worker == @worker) { @promise = none }
    }
    :comeback(back) => {
      blocks = @plan.bring_back(back)
      if back != @worker { return }
      @loaded = blocks
      @progress = Progress { position: @plan.pair_count(@worker) }
      @promise = none
    }
  }
}

// The deciding machine, and the others. Each worker has the machine with its number.
pub type Job {
  pub readonly plan: Plan,
  machines: List<Machine>,
  results: List<List<Pair>>,  // What's been kept of each worker's.
}

pub fn Job.new(item_count: Int, worker_count: Int) -> Job {
  plan = Plan.new(item_count, worker_count)
  var machines = List<Machine>()
  for worker in 0..worker_count { machines.push(Machine.new(worker, plan)) }
  Job { plan, machines, results: List.filled(worker_count, List<Pair>()) }
}

// Compares up to `count` pairs.
pub fn Job.work(edit self, machine: Int, count: Int = 1_000_000) { @machines[machine].work(count) }

pub fn Job.save(edit self, machine: Int) { @machines[machine].save() }

pub fn Job.report(edit self, machine: Int, ahead: Int, speed: Int) -> Report {
  @machines[machine].report(ahead, speed)
}

pub fn Job.has_promised(self, machine: Int) -> Bool { @machines[machine].promise is not none }

// Repeats up to `count` more entries of the history.
pub fn Job.catch_up(edit self, machine: Int, count: Int = 1_000_000) {
  for event in @plan.history[@machines[machine].plan.history.size..].first_items(count) {
    @machines[machine].repeat(event)
  }
}

// Keeps the results that go with a worker's saved position, and returns that position.
fn Job.collect(edit self, worker: Int) -> Int {
  saved = @machines[worker].saved
  @results[worker].truncate(saved.position - saved.results.size)
  @results[worker].extend(saved.results)
  saved.position
}

// Whether a worker is a survivor, and isn't the last.
pub fn Job.can_lose(self, worker: Int) -> Bool {
  var survivors = List<Int>()
  for each in 0..@plan.worker_count() {
    if not @plan.has_dropped_out(each) { survivors.push(each) }
  }

  survivors.has(worker) and survivors.size > 1
}

pub fn Job.drop_out(edit self, worker: Int) -> List<Takeover> {
  finished = @collect(worker)
  @plan.drop_out(worker, finished)
}

pub fn Job.bring_back(edit self, worker: Int) { _ = @plan.bring_back(worker) }

// Rebalances with those of the reports that may be used, if any has a speed. Returns those used.
pub fn Job.rebalance(edit self, arrived: [Report]) -> List<Report> {
  usable = arrived.filter(report => not @plan.has_dropped_out(report.worker))
  if usable.all(report => report.speed == 0) { return [] }
  _ = @plan.rebalance(usable)
  usable
}

// Lets every machine finish, and checks that there's one result for each pair.
pub fn Job.expect_clean_finish(edit self) {
  for machine in 0..@machines.size {
    @catch_up(machine)

    // It's told that no rebalance will use its report.
    @machines[machine].promise = none
    @work(machine)
    @save(machine)
  }

  for worker in 0..@plan.worker_count() {
    if @plan.has_dropped_out(worker) { continue }
    expect @collect(worker) == @plan.pair_count(worker)
  }

  results = @results.flat_map(each => each)
  items = @plan.item_count()
  expect results.all(pair => pair.first < pair.second < items)
  pair_count = items * (items - 1) / 2
  expect Set.of(results).size == pair_count and results.size == pair_count
}

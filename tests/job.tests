// A job that's run by README.md's steps, for tests that choose what happens when. A machine only
// learns of the history when it's made to catch up, so one that was given up for lost works on.

import allpairs { Block, Event, Pair, Plan, Report, Takeover }

import ./rules { holds }

// What a machine saves, all in one write.
data Progress {
  returns: Int?,  // A replacement has none until it takes its worker up.
  position: Int = 0,
  results: List<Pair> = [],  // For the pairs just before the position.
}

// A report, as it's sent.
pub data Message { report: Report, returns: Int? }

fn returns_of(plan: Plan, worker: Int) -> Int {
  plan.history.count(event => event == :comeback(worker))
}

type Machine {
  worker: Int,
  plan: Plan,
  loaded: List<Block>,
  progress: Progress,
  saved: Progress,
  promise: Report? = none,
}

fn Machine.new(worker: Int, take plan: Plan, returns: Int?) -> Machine {
  progress = Progress { returns }
  Machine { worker, loaded: plan.blocks(worker), plan, progress, saved: progress }
}

fn Machine.is_working(self) -> Bool {
  not @plan.has_dropped_out(@worker) and @progress.returns == returns_of(@plan, @worker)
}

fn Machine.work(edit self, count: Int) {
  if not @is_working() { return }
  var walk = @plan.walk(@worker, from: @progress.position)
  for _ in 0..count {
    if walk.position == @promise?.position { break }
    pair = walk.next() else break
    expect holds(@loaded, pair.first) and holds(@loaded, pair.second)
    @progress.results.push(pair)
  }

  @progress.position = walk.position
}

fn Machine.save(edit self) { @saved = @progress }

fn Machine.restart(edit self) {
  @progress = @saved
  @promise = none
}

fn Machine.report(edit self, ahead: Int, speed: Int) -> Message {
  position = min(@progress.position + ahead, @plan.pair_count(@worker))
  report = Report { worker: @worker, position, speed }
  @promise = report
  Message { report, returns: @progress.returns }
}

// `is_named` says whether the entry is a return that was sent out with this machine's name.
fn Machine.repeat(edit self, event: Event, is_named: Bool) {
  match event {
    :dropout(lost) => {
      for takeover in @plan.drop_out(lost.worker, lost.finished) {
        if takeover.worker == @worker { @loaded.extend(takeover.extra_blocks) }
      }
    }
    :rebalance(reports) => {
      for change in @plan.rebalance(reports) {
        if change.worker != @worker { continue }
        @loaded.retain(block => not change.blocks_to_release.has(block))
        @loaded.extend(change.blocks_to_fetch)
      }

      if reports.any(report => report.worker == @worker) { @promise = none }
    }
    :comeback(back) => {
      blocks = @plan.bring_back(back)
      if not is_named { return }
      @loaded = blocks
      @progress = Progress { returns: returns_of(@plan, back), position: @plan.pair_count(back) }
      @promise = none
    }
  }
}

// The deciding machine, and the others. Each worker starts on the machine with its number.
pub type Job {
  pub readonly plan: Plan,
  machines: List<Machine>,
  named: Map<Int, Int> = Map(),  // For each return in the history, the machine that takes it up.
  answered: List<Message> = [],  // The reports that were used or turned down.
  results: List<List<Pair>>,     // What's been kept of each worker's.
}

pub fn Job.new(item_count: Int, worker_count: Int) -> Job {
  plan = Plan.new(item_count, worker_count)
  var machines = List<Machine>()
  for worker in 0..worker_count { machines.push(Machine.new(worker, plan, returns: 0)) }
  Job { plan, machines, results: List.filled(worker_count, List<Pair>()) }
}

// Starts another machine for a worker, and returns its number.
pub fn Job.add_machine(edit self, worker: Int) -> Int {
  plan = Plan.new(@plan.item_count(), @plan.worker_count())
  @machines.push(Machine.new(worker, plan, returns: none))
  @machines.size - 1
}

// The worker that each machine is for.
pub fn Job.workers(self) -> List<Int> { @machines.map(machine => machine.worker) }

// Compares up to `count` pairs.
pub fn Job.work(edit self, machine: Int, count: Int = 1_000_000) { @machines[machine].work(count) }

pub fn Job.save(edit self, machine: Int) { @machines[machine].save() }

pub fn Job.restart(edit self, machine: Int) { @machines[machine].restart() }

pub fn Job.position(self, machine: Int) -> Int { @machines[machine].progress.position }

pub fn Job.report(edit self, machine: Int, ahead: Int, speed: Int) -> Message {
  @machines[machine].report(ahead, speed)
}

pub fn Job.has_promised(self, machine: Int) -> Bool { @machines[machine].promise is not none }

// Repeats up to `count` more entries of the history.
pub fn Job.catch_up(edit self, machine: Int, count: Int = 1_000_000) {
  next = @machines[machine].plan.history.size
  for at in next..min(next + count, @plan.history.size) {
    @machines[machine].repeat(@plan.history[at], is_named: @named.get(at) == machine)
  }
}

// Whether a position counts, given the `returns` that came with it.
fn Job.counts(self, worker: Int, returns: Int?) -> Bool {
  not @plan.has_dropped_out(worker) and returns == returns_of(@plan, worker)
}

// Returns where a survivor stands, and keeps its results up to there.
fn Job.collect(edit self, worker: Int) -> Int {
  machine = @machines.first_where(each => {
    each.worker == worker and @counts(worker, each.saved.returns)
  })

  saved = machine?.saved else {
    return @plan.dropouts.last_where(lost => lost.worker == worker)?.finished else 0
  }

  @results[worker].truncate(saved.position - saved.results.size)
  @results[worker].extend(saved.results)
  saved.position
}

// Whether a worker is a survivor, and isn't the last.
pub fn Job.can_lose(self, worker: Int) -> Bool {
  var survivors = List<Int>()
  for each in 0..@plan.worker_count() {
    if not @plan.has_dropped_out(each) { survivors.push(each) }
  }

  survivors.has(worker) and survivors.size > 1
}

pub fn Job.drop_out(edit self, worker: Int) -> List<Takeover> {
  finished = @collect(worker)
  @plan.drop_out(worker, finished)
}

pub fn Job.bring_back(edit self, machine: Int) {
  @named[@plan.history.size] = machine
  _ = @plan.bring_back(@machines[machine].worker)
}

// Rebalances with those of the reports that may be used, if any has a speed. Returns those used.
pub fn Job.rebalance(edit self, arrived: [Message]) -> List<Message> {
  usable = Set.of(arrived).keys().filter(each => {
    @counts(each.report.worker, each.returns) and not @answered.has(each)
  })

  if usable.all(each => each.report.speed == 0) { return [] }
  _ = @plan.rebalance(usable.map(each => each.report))
  @answered.extend(usable)
  usable
}

// Decides that no rebalance will use a report. Returns false if it's too late for that.
pub fn Job.turn_down(edit self, message: Message) -> Bool {
  if @answered.has(message) { return false }
  @answered.push(message)
  true
}

// Tells a machine that no rebalance will use a report.
pub fn Job.tell_unused(edit self, machine: Int, _message: Message) {
  @machines[machine].promise = none
}

// Lets every machine finish, and checks that there's one result for each pair.
pub fn Job.expect_clean_finish(edit self) {
  for machine in 0..@machines.size {
    @catch_up(machine)

    // It's told that no rebalance will use its report.
    @machines[machine].promise = none
    @work(machine)
    @save(machine)
  }

  for worker in 0..@plan.worker_count() {
    if @plan.has_dropped_out(worker) { continue }
    expect @collect(worker) == @plan.pair_count(worker)
  }

  results = @results.flat_map(each => each)
  items = @plan.item_count()
  expect results.all(pair => pair.first < pair.second < items)
  pair_count = items * (items - 1) / 2
  expect Set.of(results).size == pair_count and results.size == pair_count
}

// A job that's run by README.md's steps, for tests that choose what happens when. A machine only
// learns of the history when it's made to catch up, so one that was given up for lost works on.

import allpairs { Block, Event, Pair, Plan, Report, Takeover }

import ./rules { expect_same, holds_both, repeated }

// What a machine saves, all in one write.
data Progress {
  returns: Int?,  // A replacement has none until it takes its worker up.
  entries: Int = 0,
  position: Int = 0,
  results: List<Pair> = [],  // For the pairs just before the position.
  report_count: Int = 0,
  promise: Message? = none,
}

// A report, as it's sent.
pub data Message { report: Report, returns: Int?, number: Int }

fn returns_of(plan: Plan, worker: Int) -> Int {
  plan.history.count(event => event == :comeback(worker))
}

type Machine { worker: Int, plan: Plan, loaded: List<Block>, progress: Progress, saved: Progress }

fn Machine.new(worker: Int, take plan: Plan, returns: Int?) -> Machine {
  progress = Progress { returns }
  Machine { worker, loaded: plan.blocks(worker), plan, progress, saved: progress }
}

fn Machine.is_working(self) -> Bool {
  not @plan.has_dropped_out(@worker) and @progress.returns == returns_of(@plan, @worker)
}

fn Machine.work(edit self, count: Int, edit compared: List<Pair>) {
  if not @is_working() { return }
  var walk = @plan.walk(@worker, from: @progress.position)
  for _ in 0..count {
    if walk.position == @progress.promise?.report.position { break }
    pair = walk.next() else break
    expect holds_both(@loaded, pair)
    @progress.results.push(pair)
    compared.push(pair)
  }

  @progress.position = walk.position
}

fn Machine.save(edit self) { @saved = @progress }

fn Machine.restart(edit self) {
  @progress = @saved
  @plan = repeated(@plan, @saved.entries)
  @loaded = @plan.blocks(@worker)
}

fn Machine.report(edit self, ahead: Int, speed: Int) -> Message {
  position = min(@progress.position + ahead, @plan.pair_count(@worker))
  report = Report { worker: @worker, position, speed }
  @progress.report_count += 1
  message = Message { report, returns: @progress.returns, number: @progress.report_count }
  @progress.promise = message
  @save()
  message
}

// `is_named` says whether the entry is a return that was sent out with this machine's name.
fn Machine.repeat(edit self, event: Event, is_named: Bool) {
  match event {
    :dropout(lost) => {
      for takeover in @plan.drop_out(lost.worker, lost.finished) {
        if takeover.worker == @worker { @loaded.extend(takeover.extra_blocks) }
      }
    }
    :rebalance(reports) => {
      for change in @plan.rebalance(reports) {
        if change.worker != @worker { continue }
        @loaded.retain(block => not change.blocks_to_release.has(block))
        @loaded.extend(change.blocks_to_fetch)
      }

      if reports.any(report => report.worker == @worker) { @progress.promise = none }
    }
    :comeback(back) => {
      blocks = @plan.bring_back(back)
      if is_named {
        @loaded = blocks
        @progress = Progress { returns: returns_of(@plan, back), position: @plan.pair_count(back) }
      }
    }
  }

  @progress.entries = @plan.history.size
}

type Answer = used | turned_down

// The deciding machine, and the others. Each worker starts on the machine with its number.
pub type Job {
  pub readonly plan: Plan,
  machines: List<Machine>,
  named: Map<Int, Int> = Map(),  // For each return in the history, the machine that takes it up.
  answers: Map<Message, Answer> = Map(),
  results: List<List<Pair>>,               // What's been kept of each worker's.
  pub readonly compared: List<Pair> = [],  // Every comparison, even if its result was lost.
}

pub fn Job.new(item_count: Int, worker_count: Int) -> Job {
  plan = Plan.new(item_count, worker_count)
  var machines = List<Machine>()
  for worker in 0..worker_count { machines.push(Machine.new(worker, plan, returns: 0)) }
  Job { plan, machines, results: List.filled(worker_count, List<Pair>()) }
}

// Starts another machine for a worker, and returns its number.
pub fn Job.add_machine(edit self, worker: Int) -> Int {
  plan = Plan.new(@plan.item_count(), @plan.worker_count())
  @machines.push(Machine.new(worker, plan, returns: none))
  @machines.size - 1
}

// The worker that each machine is for.
pub fn Job.workers(self) -> List<Int> { @machines.map(machine => machine.worker) }

// Compares up to `count` pairs.
pub fn Job.work(edit self, machine: Int, count: Int = 1_000_000) {
  @machines[machine].work(count, edit @compared)
}

pub fn Job.save(edit self, machine: Int) { @machines[machine].save() }

pub fn Job.restart(edit self, machine: Int) { @machines[machine].restart() }

pub fn Job.position(self, machine: Int) -> Int { @machines[machine].progress.position }

pub fn Job.report(edit self, machine: Int, ahead: Int, speed: Int) -> Message {
  @machines[machine].report(ahead, speed)
}

// The report that a machine is waiting to hear about.
pub fn Job.promise(self, machine: Int) -> Message? { @machines[machine].progress.promise }

// Repeats up to `count` more entries of the history.
pub fn Job.catch_up(edit self, machine: Int, count: Int = 1_000_000) {
  next = @machines[machine].plan.history.size
  for at in next..min(next + count, @plan.history.size) {
    @machines[machine].repeat(@plan.history[at], is_named: @named.get(at) == machine)
  }
}

// Whether a position counts, given the `returns` that came with it.
fn Job.counts(self, worker: Int, returns: Int?) -> Bool {
  not @plan.has_dropped_out(worker) and returns == returns_of(@plan, worker)
}

// Returns where a survivor stands, and keeps its results up to there.
fn Job.collect(edit self, worker: Int) -> Int {
  machine = @machines.first_where(each => {
    each.worker == worker and @counts(worker, each.saved.returns)
  })

  saved = machine?.saved else {
    return @plan.dropouts.last_where(lost => lost.worker == worker)?.finished else 0
  }

  @results[worker].truncate(saved.position - saved.results.size)
  @results[worker].extend(saved.results)
  saved.position
}

// Whether a worker is a survivor, and isn't the last.
pub fn Job.can_lose(self, worker: Int) -> Bool {
  var survivors = List<Int>()
  for each in 0..@plan.worker_count() {
    if not @plan.has_dropped_out(each) { survivors.push(each) }
  }

  survivors.has(worker) and survivors.size > 1
}

pub fn Job.drop_out(edit self, worker: Int) -> List<Takeover> {
  finished = @collect(worker)
  @plan.drop_out(worker, finished)
}

pub fn Job.bring_back(edit self, machine: Int) {
  @named[@plan.history.size] = machine
  _ = @plan.bring_back(@machines[machine].worker)
}

// Rebalances with those of the reports that may be used, if any has a speed. Returns those used.
pub fn Job.rebalance(edit self, arrived: [Message]) -> List<Message> {
  usable = Set.of(arrived).keys().filter(each => {
    @counts(each.report.worker, each.returns) and not @answers.has(each)
  })

  if usable.all(each => each.report.speed == 0) { return [] }
  _ = @plan.rebalance(usable.map(each => each.report))
  for message in usable { @answers[message] = :used }
  usable
}

// Decides that no rebalance will use a report. Returns false if it's too late for that.
pub fn Job.turn_down(edit self, message: Message) -> Bool {
  @answers.get_or_insert(message, :turned_down) == :turned_down
}

// Tells a machine that no rebalance will use a report.
pub fn Job.tell_unused(edit self, machine: Int, message: Message) {
  if @promise(machine) == message { @machines[machine].progress.promise = none }
}

// Lets every machine finish, and checks that there's one result for each pair. Those that are
// working have to end up with the deciding machine's plan, and with just their blocks in it.
pub fn Job.expect_clean_finish(edit self) {
  for machine in 0..@machines.size {
    @catch_up(machine)

    // It sends its report again, and no rebalance is left to use it.
    if @promise(machine) is some(message) and @turn_down(message) { @tell_unused(machine, message) }
    @work(machine)
    @save(machine)
  }

  for machine in @machines {
    if not machine.is_working() { continue }
    expect machine.loaded.sorted_by(block => block.index) == @plan.blocks(machine.worker)
    expect_same(machine.plan, @plan)
  }

  for worker in 0..@plan.worker_count() {
    if @plan.has_dropped_out(worker) { continue }
    expect @collect(worker) == @plan.pair_count(worker)
  }

  results = @results.flat_map(each => each)
  items = @plan.item_count()
  expect results.all(pair => pair.first < pair.second < items)
  pair_count = items * (items - 1) / 2
  expect Set.of(results).size == pair_count and results.size == pair_count
}

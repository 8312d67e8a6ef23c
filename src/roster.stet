// Each ring is read by a task of its own, which takes a step when it's told to. This is what those
// tasks share with the one that tells them.
import system
import tasks
import ./health { Health }
import ./history { State }
import ./pace { Need }

pub locked port Roster = Readers {
  start,
  first_states,
  is_all_well,
  waiting,
  is_stepping,
  have_all_left,
  begin_step,
  end_step,
  end_pass,
  tick,
}

// Each reader begins with a step, so that all the rings are opened at once.
pub type Status = stepping | waiting(Need) | left

data Reader { name: Text, status: Status = :stepping, health: Health = Health.new() }

// A ring is known by its place on the command line.
pub type Readers {
  all: List<Reader>,
  // How far each history had got. It's empty until they have all been opened.
  states: List<State> = [],
}

pub const started = tasks.Notify.new()
pub const step_begun = tasks.Notify.new()
pub const step_ended = tasks.Notify.new()

pub fn Readers.new(paths: [Path]) -> Readers {
  Readers { all: paths.map(path => Reader { name: path.display() }) }
}

fn Readers.start(edit self, take states: List<State>) {
  @states = states
  started.wake_all()
}

fn Readers.first_states(self) -> List<State> { @states }

fn Readers.is_all_well(self) -> Bool { @all.all(reader => reader.health.is_well()) }

// A ring that's between steps.
pub data Waiting { ring: Int, need: Need }

fn Readers.waiting(self) -> List<Waiting> {
  var found = List<Waiting>()
  for ring, reader in @all {
    if reader.status is :waiting(need) { found.push(Waiting { ring, need }) }
  }

  found
}

fn Readers.is_stepping(self, ring: Int) -> Bool { @all[ring].status is :stepping }

fn Readers.have_all_left(self) -> Bool { @all.all(reader => reader.status is :left) }

fn Readers.begin_step(edit self, ring: Int) {
  @all[ring].status = :stepping
  step_begun.derive(ring).wake_all()
}

fn Readers.end_step(edit self, ring: Int, status: Status) {
  @all[ring].status = status
  @all[ring].health.end_step()
  step_ended.wake_all()
}

fn Readers.end_pass(edit self, ring: Int, trouble: Text?, is_last: Bool) {
  edit reader = @all[ring]
  if reader.health.end_pass(trouble, is_last) is some(news) { reader.log(news) }
}

fn Readers.tick(edit self) {
  for edit reader in @all {
    if reader.status is :stepping and reader.health.tick() is some(news) { reader.log(news) }
  }
}

fn Reader.log(self, news: Str) { Log.line("tidewatch: {@name}: {system.unquoted_line(news)}") }

// Lets a download have a piece packed on the next core, while its own core packs another.
// `cores.compute` wouldn't do, as it leaves a job this short on the caller's core.
import cores
import tasks
import ./dialect { Dialect }
import ./outline { Span }
import ./packing/piece { Workspace }
import ./preparing { Parcel }
import ./recording { Recording, Version }
import ./speeds { Speeds }

// The helper reads the piece for itself, so that only the packed form has to pass between cores.
pub data Job { version: Version, span: Span, speeds: Speeds, dialect: Dialect }

type Progress = offered(core: Int, job: Job) | begun | done(Frozen<Parcel>?)

// Each is derived by a number: that of the helping core, and that of the ticket.
const offered = tasks.Notify.new()
const finished = tasks.Notify.new()

// How often a helper looks whether an excerpt's download still wants its piece.
const check_interval = 100ms

pub locked port Jobs = Board {
  enter,
  leave,
  download_count,
  offer,
  begin,
  is_wanted,
  finish,
  take_back,
  withdraw,
}

pub type Board { jobs: Map<u64, Progress> = Map(), last_number: u64 = 0, downloads: Int = 0 }

pub fn Board.new() -> Board { Board {} }

// A download holds one while it runs.
pub unique type Presence {} cleanup Jobs.leave()

pub unique type Ticket { number: u64 } cleanup Jobs.withdraw(number)

// Handing pieces over only adds work, unless there are cores with nothing else to do.
pub fn has_idle_cores() -> Bool { 2 * Jobs.download_count() <= cores.count() }

// Each core runs this beside its listener, until it's canceled.
pub fn help(core: Int, folder: Path) {
  var plain = List<u8>(), workspace = Workspace.new()
  while offered.derive(core).wait_for_item(() => Jobs.begin(core)) is :ok((number, job)) {
    // Only an excerpt's piece takes more than one read, and so can be stopped partway.
    parcel = if job.version.excerpt is none {
      job.run(folder, edit plain, edit workspace)
    } else {
      tasks.cancel_when(
        () => job.run(folder, edit plain, edit workspace),
        () => while tasks.sleep(check_interval) is :woke and Jobs.is_wanted(number) {},
      )
    }

    Jobs.finish(number, parcel)
  }
}

// If anything is wrong, the download does the job again by itself, and deals with that.
fn Job.run(self, folder: Path, edit plain: List<u8>, edit workspace: Workspace) -> Frozen<Parcel>? {
  source = try Recording.reopen(folder, @version)
  prepared = preparing.prepare(
    source,
    @span,
    @speeds,
    @dialect,
    edit plain,
    edit workspace,
  ) catch _ {
    return none
  }

  parcel = Parcel.of(prepared, plain)
  workspace.reuse(prepared.piece)
  Frozen.of(parcel)
}

// Waits for the piece, or returns none if the helper was too busy to begin it, or couldn't read it.
pub fn Ticket.collect(take self) -> Frozen<Parcel>? {
  next = finished.derive(Int.wrap(@number)).wait_for_item(() => Jobs.take_back(@number))
  :ok(:done(parcel)) = take next else return none
  parcel
}

fn Board.enter(edit self) -> Presence {
  @downloads += 1
  Presence {}
}

fn Board.leave(edit self) { @downloads -= 1 }

fn Board.download_count(self) -> Int { @downloads }

fn Board.offer(edit self, core: Int, take job: Job) -> Ticket {
  @last_number +%= 1
  @jobs[@last_number] = :offered(core, job)
  offered.derive(core).wake_all()
  Ticket { number: @last_number }
}

fn Board.begin(edit self, core: Int) -> (u64, Job)? {
  for number, progress in @jobs {
    if progress is :offered(helper, job) and helper == core {
      found = (number, job)
      @jobs[found.0] = :begun
      return found
    }
  }

  none
}

fn Board.is_wanted(self, number: u64) -> Bool { @jobs.has(number) }

fn Board.finish(edit self, number: u64, take parcel: Frozen<Parcel>?) {
  edit progress = @jobs.get(number) else return
  progress = :done(parcel)
  finished.derive(Int.wrap(number)).wake_all()
}

// Returns none while the job is being packed.
fn Board.take_back(edit self, number: u64) -> Progress? {
  edit progress = @jobs.get(number) else return none
  if progress is :begun { return none }
  last = replace(edit progress, :begun)
  @withdraw(number)
  last
}

// This keeps the other jobs in the order that they were offered.
fn Board.withdraw(edit self, number: u64) { @jobs.retain((other, _) => other != number) }

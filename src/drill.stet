// A drill on a new log. Real writers are frozen and killed at random, and retried until they're
// confirmed, while a reader follows along. Then the log is compared with the confirmations.
import error
import exec { any_argument }
import io
import tasks
import unix
import ./movements { Kind, Movement, Record }
import ./reader { Follower }
import ./report { Tally }
import ./scan { Entry }

// How one movement's attempts ended.
data Confirmed { movement: Movement, position: Int, was_there: Bool, kills: Size }

pub data Outcome { tally: Tally, kills: Size, found_by_retry: Size, faults: List<Text> }

// Fails if the log exists, so that made-up movements can't get into a real one.
pub fn run(log: Path, movement_count: Size, writer_count: Size) -> Outcome {
  claim before record_until_confirmed(_, _, _) { io.save_new(log, _) returned _ }

  io.save_new(log, "")
  var live = LiveReader {}
  confirmed = tasks.cancel_when_with(
    edit live,
    () => tasks.map_index(movement_count, writer_count, number => {
      record_until_confirmed(log, made_up_movement(number), writer_count)
    }),
    (edit lent) => while tasks.sleep(1ms) is :woke { lent.look(log) },
  )
  live.look(log)

  var entries = List<Entry>(), tally = Tally {}
  _ = reader.read_all(log, entry => {
    tally.count(entry)
    entries.push(entry)
  })

  Outcome {
    tally,
    kills: confirmed.sum(each => each.kills),
    found_by_retry: confirmed.count(each => each.was_there),
    faults: live.faults + faults_in(confirmed, entries, live.entries),
  }
}

type LiveReader {
  follower: Follower = Follower.new(),
  entries: List<Entry> = [],
  faults: List<Text> = [],
}

fn LiveReader.look(edit self, log: Path) {
  _ = @follower.catch_up(log, event => match event {
    :entry(entry) => @entries.push(entry)
    // The entries are kept, so a reader that starts again without cause fails the comparison.
    :from_the_start => {}
  }) catch e {
    @faults.push_unique("the live reader failed: {e}")
  }
}

const pilots: [Str; 4] = ["Ann", "Bo", "Cy", "Åsa"]
const ships: [Str; 3] = ["Skua", "Tern", "Nordic Star"]

// Its remark holds the whole frame of another movement, which must never be read as one.
fn made_up_movement(number: Int) -> Movement {
  honest = Movement {
    id: "drill-{number}",
    kind: Kind.all[Random.below(Kind.all.size)],
    pilot: pilots[Random.below(pilots.size)],
    ship: ships[Random.below(ships.size)],
  }

  forged = Record { recorded: Clock.now(), movement: Movement { ..honest, id: "forged-{number}" } }
  Movement { ..honest, remark: "\n{forged.framed().utf8_lossy()}" }
}

// Each part of a record is followed by this pause, and there are about four parts.
const dribble_ms = 2

fn record_until_confirmed(log: Path, movement: Movement, writer_count: Size) -> Confirmed {
  // This is about as long as a writer lives, most of which it spends waiting for the others.
  lifetime_ms = 6 * dribble_ms * writer_count
  var kills: Size = 0
  loop {
    child = start_writer(log, movement)
    output = Exec.stream(child, :output) else panic("the output is a pipe")
    ending = harass(child, Duration.from_ms(Random.below(lifetime_ms)))
    var printed = List<u8>()
    while output.next() is some(bytes) { printed.append(bytes) }

    // A writer that's killed just after it printed has still given its word.
    said = printed.utf8_lossy()
    if ending is :killed(_) { kills += 1 }
    if said.words().list() is ["confirmed", _, "at", "byte", digits, ..]
        and digits.to_int() is some(position) {
      return Confirmed { movement, position, was_there: said.contains("already"), kills }
    }

    if ending != :killed(unix.SignalKind.kill.number) {
      fail error.other("a writer that wasn't killed gave no confirmation: {said}")
    }
  }
}

fn start_writer(log: Path, movement: Movement) -> exec.Child {
  command: Command = """
    /proc/self/exe add --wait 10m --dribble={any_argument("{dribble_ms}ms")}
    --id={any_argument(movement.id)} --remark={any_argument(movement.remark)}
    --pilot={any_argument(movement.pilot)} --ship={any_argument(movement.ship)}
    -- {any_argument(log)} {any_argument(movement.kind.name)}
    """
  match exec.start(command, exec.Start { output: :pipe, error: :same_as_output }) {
    :started(child) => child
    :not_runnable => fail error.other("a writer can't be run")
    :failed(cause) => fail error.other("a writer didn't start: {cause}")
  }
}

// If the writer is still running after the delay, kills it, freezes it for a while or lets it be.
fn harass(child: exec.Child, delay: Duration) -> exec.StopResult {
  early = tasks.limit_waits(delay, () => exec.wait_for_end(child))
  if early is not :timed_out { return early }

  // A signal only fails if the writer has just ended, and the last wait shows that.
  if Random.below(5) == 0 {
    _ = Exec.signal(child, :stop, false)
    _ = tasks.sleep(20ms)
  }

  _ = Exec.signal(child, if Random.below(3) == 0 { :cont } else { :kill }, false)
  exec.wait_for_end(child)
}

// Compares what the writers confirmed with a reading of the finished log, and that with what the
// live reader saw along the way.
fn faults_in(confirmed: [Confirmed], entries: [Entry], followed: [Entry]) -> List<Text> {
  var faults = List<Text>()
  var unseen = Map.of(confirmed, each => (each.position, each.movement))
  if unseen.size < confirmed.size { faults.push("two movements were confirmed at one position") }

  for entry in entries {
    match entry.finding {
      :record(record) => if unseen.get(entry.position) == record.movement {
        unseen.swap_remove(entry.position)
      } else {
        faults.push("{record.movement.id} at byte {entry.position} was repeated, changed or forged")
      }
      :fragment => {}
      :damage => faults.push(report.line(entry))
    }
  }

  for position, movement in unseen { faults.push("{movement.id} at byte {position} was lost") }
  if followed != entries {
    faults.push("the live reader saw something other than the finished log")
  }

  faults
}

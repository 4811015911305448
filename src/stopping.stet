// Holds back the signals that ask the program to stop, so that it can clean up first.
import sockets { SignalQueue, Signals }
import tasks
import unix { SignalKind }

// Runs `work`, and then ends the program if a signal has come. `sockets.until_signal` won't do,
// since there a second Ctrl-C skips the cleanup.
pub fn holding_signals<R: Owned, E>(work: fn(SignalQueue) -> R fails E) -> R fails E {
  sockets.receive_signals(heeded_signals(), signals => {
    result = work(signals) catch failure {
      end_if_signaled(signals)
      fail failure
    }

    end_if_signaled(signals)
    result
  })
}

// Runs `work`, unless a signal comes first. The program then cleans up and ends, without waiting
// for the work. The signal is only seen at a wait, such as a read, so long work needs a Pace.
pub fn cut_short<R: Owned, E>(
  signals: SignalQueue,
  clean_up: concurrent fn(),
  work: fn() -> R fails E,
) -> R fails E {
  tasks.cancel_when(work, () => if signals.next() is some(signal) {
    clean_up()
    end_by(signal)
  })
}

// Lets a signal be seen in a long loop that reads no file.
pub type Pace { steps_left: Int = steps_per_pause }

// A pause costs far more than a step does, and this many steps take far less time than a user would
// notice.
const steps_per_pause = 256

pub fn Pace.new() -> Pace { Pace {} }

pub inline fn Pace.step(edit self) {
  if @steps_left > 1 {
    @steps_left -= 1
  } else {
    @steps_left = steps_per_pause
    _ = tasks.yield_now()
  }
}

// `Signals.catch` needs a time after which a signal ends the program regardless. The signals are
// released again at once, so any time will do that's long enough for that.
const grace_ms = 5000

// Leaves out those that the program was started to ignore, as a script's background job is.
fn heeded_signals() -> List<SignalKind> {
  :held(level, caught) =
    Signals.catch([:int, :term, :hup], mutes: false, ms: grace_ms) else return []
  if Signals.release(level, false) is some(signal) { end_by(signal) }
  caught
}

fn end_if_signaled(signals: SignalQueue) {
  if signals.next(wait: 0s) is some(signal) { end_by(signal) }
}

fn end_by(signal: SignalKind) -> never {
  Signals.exit_with_signal(signal)
  tasks.quit(signal.exit_code())
}

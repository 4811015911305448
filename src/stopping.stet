// Holds back the signals that ask the program to stop, so that it can clean up first.
import sockets { SignalQueue, Signals }
import tasks
import unix { SignalKind }

// Runs `work`, and then ends the program if a signal has come. `sockets.until_signal` won't do,
// since there a second Ctrl-C skips the cleanup.
pub fn holding_signals<R: Owned, E>(work: fn(SignalQueue) -> R fails E) -> R fails E {
  sockets.receive_signals(heeded_signals(), signals => {
    result = work(signals) catch failure {
      end_if_signaled(signals)
      fail failure
    }

    end_if_signaled(signals)
    result
  })
}

// Runs `work`, unless a signal comes first. The program then cleans up and ends, without waiting
// for the work. The signal is only seen at a wait, such as a read, so long work needs a Pace.
pub fn cut_short<R: Owned, E>(
  signals: SignalQueue,
  clean_up: concurrent fn(),
  work: fn() -> R fails E,
) -> R fails E {
  tasks.cancel_when(work, () => if signals.next() is some(signal) {
    clean_up()
    end_by(signal)
  })
}

// Lets a signal be seen in a long loop that reads no file.
pub type Pace { steps: u8 = 0 }

pub fn Pace.new() -> Pace { Pace {} }

pub inline fn Pace.step(edit self) {
  @steps = @steps +% 1
  if @steps == 0 { _ = tasks.yield_now() }
}

// Leaves out those that the program was started to ignore, as a script's background job is.
fn heeded_signals() -> List<SignalKind> {
  :held(level, caught) = Signals.catch([:int, :term, :hup], mutes: false, ms: 5000) else return []
  if Signals.release(level, false) is some(signal) { end_by(signal) }
  caught
}

fn end_if_signaled(signals: SignalQueue) {
  if signals.next(wait: 0s) is some(signal) { end_by(signal) }
}

fn end_by(signal: SignalKind) -> never {
  Signals.exit_with_signal(signal)
  tasks.quit(signal.exit_code())
}

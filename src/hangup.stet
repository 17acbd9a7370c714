// Makes SIGHUP, as from a closed terminal, stop the server just as SIGTERM does.
import net
import sockets
import tasks

// Only one task can read a signal, but the listener on every core has to hear of it.
pub locked port Hangup = HangupState { record, has_come }

pub data HangupState { is_recorded: Bool = false }

const hung_up = tasks.Notify.new()

fn HangupState.record(edit self) {
  @is_recorded = true
  hung_up.wake_all()
}

fn HangupState.has_come(self) -> Bool { @is_recorded }

// Records each SIGHUP until the work ends, so that none ends the process. Under nohup none comes.
pub fn watch_during(work: fn()) {
  sockets.receive_signals([:hup], hangups => {
    tasks.cancel_when(work, () => {
      while hangups.next() is not none { Hangup.record() }
    })
  })
}

// A listener shuts down when `wait_for_term` returns. Under this provider, a hangup counts too.
pub data TermOrHangup {}

pub TermOrHangup is Signal {
  fn wait_for_term(self) -> Signal.wait_for_term {
    (term, has_hung_up) =
      tasks.race(() => Signal.wait_for_term(), () => hung_up.wait_until(() => Hangup.has_come()))
    if has_hung_up { :stop } else { term }
  }
}

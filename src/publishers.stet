// Takes the sensors' datagrams. It never replies, since a sender's address can be forged.
import net
import rate_limit { Bucket, BucketLimit }
import shared_state
import tasks
import ./report
import ./roster { Refusal }
import ./state { Shared, UnknownMeasurement }

// This is UDP's own limit, so that an overlong datagram is logged like any other bad one.
const max_datagram_size = 65_535

// A sensor that's set up wrongly would otherwise fill the log.
const complaint_limit = BucketLimit { n: 1, per: 1s, burst: 20 }

const review_interval = 20ms

// Notices the sensors that go silent, even when no other is reporting. Runs until it's canceled.
pub fn watch() {
  while tasks.sleep(review_interval) is :woke {
    shared_state.change(Shared, (state, tx) => state.review(edit tx, Clock.monotonic()))
  }
}

// Runs until it's canceled, and ends the program if the socket fails.
pub fn serve(socket: net.Socket) {
  var datagram = List<u8>(), complaints = Bucket.full(complaint_limit, Clock.monotonic())
  loop {
    datagram.clear()
    match Udp.receive(socket, edit datagram, max_datagram_size) {
      :ok(_, _) => {
        reason = handle_datagram(datagram) else continue
        if complaints.try_take(complaint_limit, Clock.monotonic()) is :allowed {
          Log.line("ignored {datagram.first_items(200).utf8_lossy()}: {reason}")
        }
      }
      :refused => {}
      :closed | :canceled | :timed_out | :malformed => break
    }
  }

  if not tasks.is_canceled() {
    Log.line("the sensors' socket failed")
    tasks.quit(1)
  }
}

// Returns the reason if the datagram was ignored.
fn handle_datagram(datagram: [u8]) -> Literal? {
  parsed = report.parse(datagram)
    else return "expected MEASUREMENT SENSOR RANK INTERVAL_MS SEQUENCE VALUE, each in its range"
  shared_state.change(
    Shared,
    (state, tx) => state.receive(edit tx, parsed, Clock.monotonic()),
  ) catch e {
    return match e {
      UnknownMeasurement(_) => "the config has no such measurement"
      Refusal(refusal) => refusal.reason
    }
  }

  none
}

// What /healthz tells a monitor: whether reports are being saved.
import error
import server/http { Request, Response }

// How long the service is unhealthy for, after a report that it couldn't save.
const unhealthy_for = 10s

// This is in memory, since the disk may be what's failing. It goes by the steady clock, which no
// step of the date moves.
pub type Monitor { unhealthy_until: MonotonicTime = MonotonicTime.distant_past() }

pub fn Monitor.new() -> Monitor { Monitor {} }

pub locked port Health = Monitor { note_unsaved_report, is_ok }

fn Monitor.note_unsaved_report(edit self) { @unhealthy_until = Clock.monotonic() + unhealthy_for }

fn Monitor.is_ok(self) -> Bool { Clock.monotonic() >= @unhealthy_until }

pub fn add_routes(edit router: http.Router<Text>) {
  router.health("/healthz", () => Health.is_ok())
}

// Answers every request that fails. Reports are watched here and not in their handler, which can't
// catch being stopped for lack of memory.
pub fn answer_failure(request: Request, failure: error.Error) -> Response {
  // 501 and 505 are for HTTP that isn't supported, which anyone can send.
  is_senders_mistake = failure.status is 400..=499 | 501 | 505
  if request.route() == "/reports" and not is_senders_mistake { Health.note_unsaved_report() }
  http.coded_errors(request, failure)
}

// Makes one call to a server, and tries it again if the server is busy, silent or limits its
// callers. Every call only reads, so that's always safe.
//
// There are two loops of retries, one inside the other:
// - The outer one, in `get`, counts failures. Those are a 502, 503 or 504, and an answer that never
//   comes or breaks off. It starts a new round after each.
// - The inner one, in `Call.repeat_alone`, counts refusals, which are 429s. It runs within a round,
//   so a failure starts its count afresh. If it gives up, there are no more rounds.
// The waiting that the server asks for is added up over both.
import tasks
import web
import ./traffic

const max_failures = 3
const max_refusals_alone = 3
const default_wait_after_refusal = 1s

// The most that a server may ask one call to wait, over all its tries.
const max_waiting = 36s

// Without truncate_body, a 429 or 503 whose body broke off would lose its Retry-After.
const request = web.Request {
  headers: [("accept", "application/json")],
  decompress: true,
  truncate_body: true,
  allow_close_delimited: true,
}

type Call {
  api: read web.Client,
  path: Url,
  answer: web.SendResult? = none,  // to the latest try, if there has been one
  next_try_at: MonotonicTime,
  waiting: Duration = 0s,  // all that the server has asked for
}

fn Call.is_refused(self) -> Bool { @answer?.status() == 429 }

fn Call.asked_wait(self) -> Duration {
  if @answer is some(:response(response)) and response.retry_after(Clock.now()) is some(wait) {
    return wait
  }

  if @is_refused() { default_wait_after_refusal } else { 0s }
}

fn Call.send(edit self) {
  @answer = @api.send(@path, request)
  wait = @asked_wait()
  @next_try_at = Clock.monotonic() + wait
  @waiting += wait
}

// Returns false if the server has asked for too much waiting, or the task is canceled.
fn Call.wait(self) -> Bool {
  @waiting <= max_waiting and tasks.sleep(max(@next_try_at - Clock.monotonic(), 0s)) is :woke
}

// The inner loop. It ends at an answer that isn't a refusal, or else gives up with the refusal.
fn Call.repeat_alone(edit self, refusals_so_far: Int) {
  var refusals = refusals_so_far
  while @is_refused() and refusals < max_refusals_alone and @wait() {
    @send()
    refusals += 1
  }
}

// Tries once beside the other calls, and then alone if that's refused. If it can't wait for its
// turn, it sends nothing, and the last round's answer stands.
fn Call.try_one_round(edit self) {
  if not @wait() { return }
  was_alone = traffic.among_others(() => @send())
  if not @is_refused() { return }

  // A refusal may only be due to our other calls, so it counts just when there were none.
  traffic.alone(() => @repeat_alone(refusals_so_far: if was_alone { 1 } else { 0 }))
}

// truncate_body also cuts a good answer that's over the size limit, which has to stay a failure.
fn whole_or_too_large(take answer: web.SendResult) -> web.SendResult {
  if answer is :response(response) and response.ok() and response.truncated {
    return :too_large(response.status, :body)
  }

  answer
}

// Fails unless the last try gets a whole answer whose status is 2xx.
pub fn get(api: web.Client, path: Url) -> web.Response {
  // The outer loop. It leaves 429 and Retry-After to Call, so that all of the waiting comes under
  // one limit.
  retry = web.Retry {
    max_attempts: max_failures,
    statuses: [502, 503, 504],
    respect_retry_after: false,
    retry_truncated: true,
  }

  var call = Call { api, path, next_try_at: Clock.monotonic() }
  answer = web.with_retries(request, retry, () => {
    call.try_one_round()

    // Only a task that's canceled before its first try has no answer.
    call.answer else :canceled(none)
  })

  whole_or_too_large(answer).require_success(request)
}

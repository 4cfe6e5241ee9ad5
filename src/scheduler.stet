// The task that owns the schedule, and the calls by which detector tasks reach it.
//
// A count can only be started and ended through this module. A cancel interrupts none of these
// calls, so the scheduler hears how every count ended even while the run is being stopped.
import tasks
import server/mailbox
import ./schedule { Order, Schedule, Step }
import ./statistics { Reading }

type Message = ask | record(Order, Reading) | abort(Order) | confirm_cleared | fail_clearing
pub type Request { detector: Size, message: Message }

// Only `:ask` is answered with a step.
pub shared port Inbox = mailbox.Mailbox<Request, Step?>

// Whoever is given one of these has to call `record` or `abort`.
pub unique type StartedCount { detector: Size, pub readonly order: Order } must finish

// An aborted count has no reading.
pub data EndedCount { detector_name: Text, order: Order, reading: Reading? }

pub unique type Work = count(StartedCount) | clear | rest | retire | finish

fn send(detector: Size, message: Message) -> Step? {
  tasks.uncanceled(forever, () => mailbox.call(Inbox, Request { detector, message })) catch e {
    panic("the scheduler outlives the detector tasks: {e}")
  }
}

// Waits until there's something for this detector to do.
pub fn next_work(detector: Size) -> Work {
  match send(detector, :ask) {
    some(:count(order)) => :count(StartedCount { detector, order })
    some(:clear) => :clear
    some(:rest) => :rest
    some(:retire) => :retire
    some(:finish) => :finish
    some(:wait) | none => panic("the scheduler holds its answer until it has a step")
  }
}

pub fn StartedCount.record(take self, reading: Reading) {
  StartedCount { detector, order } = take self
  _ = send(detector, :record(order, reading))
}

pub fn StartedCount.abort(take self) {
  StartedCount { detector, order } = take self
  _ = send(detector, :abort(order))
}

pub fn confirm_cleared(detector: Size) { _ = send(detector, :confirm_cleared) }

pub fn fail_clearing(detector: Size) { _ = send(detector, :fail_clearing) }

data Asker { ticket: mailbox.Ticket, detector: Size }

// Answers those who have something to do, and returns the others.
fn hand_out_work(edit schedule: Schedule, askers: [Asker]) -> List<Asker> {
  var still_waiting = List<Asker>()
  for asker in askers {
    step = schedule.next_step(asker.detector)
    if step is :wait { still_waiting.push(asker) } else { Inbox.reply(asker.ticket, step) }
  }

  still_waiting
}

// Answers the detector tasks until the inbox is closed. A cancel stops the schedule, but interrupts
// no wait here, since those tasks still have counts to abort.
pub fn serve(edit schedule: Schedule, on_count_ended: fn(EndedCount)) {
  // The schedule is told of a reading, or that a detector is empty, only as that detector said it.
  claim before Schedule.record(_, detector, reading) {
    last mailbox.receive<Request, Step?> returned some((_, request))
      and request.detector == detector
      and request.message is :record(_, sent)
      and sent == reading
  }

  claim before Schedule.confirm_cleared(_, detector) {
    last mailbox.receive<Request, Step?> returned some((_, request))
      and request == Request { detector, message: :confirm_cleared }
  }

  // Nor is it told that a count or a clearing failed, unless that detector said so.
  claim before Schedule.abort(_, detector) {
    last mailbox.receive<Request, Step?> returned some((_, request))
      and request.detector == detector
      and request.message is :abort(_)
  }

  claim before Schedule.fail_clearing(_, detector) {
    last mailbox.receive<Request, Step?> returned some((_, request))
      and request == Request { detector, message: :fail_clearing }
  }

  var askers = List<Asker>()
  while tasks.uncanceled(forever, () => mailbox.receive(Inbox)) is some((ticket, request)) {
    // Nothing waits from here until the work is handed out, so no count is started after a stop.
    if tasks.is_canceled() { schedule.stop() }

    detector = request.detector
    detector_name = schedule.stations[detector].name
    var ended: EndedCount? = none
    match request.message {
      :ask => askers.push(Asker { ticket, detector })
      :record(order, reading) => {
        schedule.record(detector, reading)
        ended = EndedCount { detector_name, order, reading }
      }
      :abort(order) => {
        schedule.abort(detector)
        ended = EndedCount { detector_name, order, reading: none }
      }
      :confirm_cleared => schedule.confirm_cleared(detector)
      :fail_clearing => schedule.fail_clearing(detector)
    }

    askers = hand_out_work(edit schedule, askers)
    if ended is some(count) { tasks.uncanceled(forever, () => on_count_ended(count)) }
    if request.message is not :ask { Inbox.reply(ticket, none) }
  }
}

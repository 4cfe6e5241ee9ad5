// A bench of three detectors, for counting.tests. It does whatever it's told, even if that breaks a
// rule, and keeps its own books.
//
// There are two fakes because they stand in at different depths. This one is an `Instrument`, with
// no network or protocol, so its tests can draw many failures and compare the schedule with its
// books. The one in fake_rack.tests is at the far end of the wire, for tests of the whole program.
import sim
import tasks
import ./chambers { Chamber, are_sound }
import ./counting { Fault, Instrument }
import ./schedule { Order }
import ./statistics { Reading }

pub table Vial | net_rate: Int | cap_seconds: Int {
  hot          | 99            | 600
  warm         | 8             | 600
  blank        | 0             | 100
}

// A count that hangs or breaks off goes on running until the detector is cleared.
pub type Mishap = nothing | hangs | breaks_off | too_much_live_time

pub data Delivered { detector: Size, order: Order, reading: Reading }

pub shared port Bench = FakeBench {
  begin,
  end,
  empty,
  next_mishap,
  is_sound,
  books,
  plan_outage,
  outage,
  plan_silence,
  is_silent,
}

pub data FakeBench {
  mishaps: List<Mishap> = [],
  repeated: List<Mishap> = [],  // These follow `mishaps`, over and over.
  planned_outage: Outage? = none,
  planned_silence: Silence? = none,
  chambers: List<Chamber> = List.filled(3, Chamber {}),
  mishap_count: Int = 0,
  begun: Int = 0,
  last_begun_at: MonotonicTime? = none,
  delivered: List<Delivered> = [],
}

pub fn FakeBench.begin(edit self, detector: Size, order: Order, now: MonotonicTime) {
  edit chamber = @chambers[detector]
  expect chamber.holds is none or chamber.holds == order.sample_name
  chamber.running += 1
  chamber.holds = order.sample_name
  @begun += 1
  @last_begun_at = now
}

pub fn FakeBench.end(edit self, delivered: Delivered) {
  @chambers[delivered.detector].running -= 1
  @delivered.push(delivered)
}

pub fn FakeBench.empty(edit self, detector: Size) { @chambers[detector] = Chamber {} }

pub fn FakeBench.next_mishap(edit self, is_injected: Bool) -> Mishap {
  if @mishaps.is_empty() { @mishaps = @repeated }
  mishap: Mishap = if is_injected { :breaks_off } else { @mishaps.pop() else :nothing }
  if mishap is not :nothing { @mishap_count += 1 }
  mishap
}

pub fn FakeBench.books(self) -> FakeBench { self }

pub fn FakeBench.is_sound(self) -> Bool { are_sound(@chambers) }

pub fn FakeBench.plan_outage(edit self, outage: Outage) { @planned_outage = outage }

pub fn FakeBench.outage(self) -> Outage? { @planned_outage }

pub fn FakeBench.plan_silence(edit self, silence: Silence) { @planned_silence = silence }

pub fn FakeBench.is_silent(self, detector: Size, now: MonotonicTime) -> Bool {
  @planned_silence is some(silence) and detector < silence.detector_count and now >= silence.from
}

// From this time on, the first few detectors answer, but count nothing.
pub data Silence { from: MonotonicTime, detector_count: Int }

// A time in which the first few detectors fail any count, and perhaps any clearing. They do so as
// soon as they're asked, unless they hang.
pub data Outage {
  from: MonotonicTime,
  length: Duration,
  spoils_clearing: Bool = false,
  hangs: Bool = false,
  detector_count: Int = 3,
}

fn Outage.strike(self, detector: Size) {
  if detector >= @detector_count or not (@from <= Clock.monotonic() < @from + @length) { return }
  if @hangs { pass_time(forever) }
  fail Fault { reason: "no power" }
}

pub data FakeInstrument { detector: Size }

fn next_mishap(place: Str) -> Mishap { Bench.next_mishap(sim.should_fail(place)) }

fn pass_time(time: Duration) {
  if tasks.sleep(time) is not :woke { fail Fault { reason: "no answer" } }
}

pub FakeInstrument is Instrument {
  fn clear(edit self) {
    if Bench.outage() is some(outage) and outage.spoils_clearing { outage.strike(@detector) }

    mishap = next_mishap("clear")
    pass_time(if mishap is :hangs { forever } else { 1s })
    if mishap is :breaks_off { fail Fault { reason: "jammed" } }
    Bench.empty(@detector)
  }

  fn count(edit self, order: Order) -> Reading {
    Bench.begin(@detector, order, Clock.monotonic())
    if Bench.outage() is some(outage) { outage.strike(@detector) }

    mishap = next_mishap("count")
    preset = 1s * order.count.seconds
    pass_time(if mishap is :hangs { forever } else { preset })
    if mishap is :breaks_off { fail Fault { reason: "high voltage tripped" } }
    if mishap is :too_much_live_time { return Reading { live_time: preset + 1ms, counts: 7 } }

    vial = Vial.from_name(order.sample_name) else panic("only vials are listed")
    rate = 1 + @detector + if order.count.subject is :sample { vial.net_rate } else { 0 }
    is_silent = Bench.is_silent(@detector, Clock.monotonic())
    counts = if is_silent { 0 } else { rate * order.count.seconds }
    reading = Reading { live_time: preset, counts }
    Bench.end(Delivered { detector: @detector, order, reading })
    reading
  }
}

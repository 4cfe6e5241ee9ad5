// Two detectors that speak the line protocol on the simulated network. They have no noise or dead
// time. Unlike real ones, they go on counting after a connection ends, until they're cleared.
// They serve the tests in end_to_end/, and fake_bench.tests says why there's a second fake.
import net
import streams
import tasks
import ./chambers { Chamber, are_sound }

const first_port = 7001
const background_rates = [1, 4]

data Slot { chamber: Chamber = Chamber {}, clearings: Int = 0, commands: List<Text> = [] }

// `reply` is sent in place of the right one. If it isn't a whole line, the detector then hangs up.
// If it's none, nothing is sent. A count that's sabotaged goes on running, and a CLEAR that's
// sabotaged clears nothing.
pub data Sabotage { command: Text, reply: Text? }

// A detector that hangs up does so on every command, and one with no high voltage still clears.
pub type OutageKind = hangs_up | no_high_voltage

// An outage as it shows in the replies. It begins with the first sample count.
data WireOutage { kind: OutageKind, length: Duration, began: MonotonicTime? = none }

pub shared port Rack = FakeRack {
  begin,
  end,
  is_sound,
  is_empty,
  commands,
  sabotage,
  plan_reply,
  reply_in_place_of,
  plan_outage,
  take_sabotage,
  go_silent_after,
  counts_in_place_of,
}

pub type FakeRack {
  slots: List<Slot> = List.filled(2, Slot {}),
  planned: List<Sabotage> = [],
  planned_replies: Map<Text, Text> = Map(),
  outage: WireOutage? = none,
  last_counts: List<Int>? = none,
}

pub fn FakeRack.new() -> FakeRack { FakeRack {} }

// Returns a mark by which `end` can tell that the count was stopped in the meantime.
pub fn FakeRack.begin(edit self, detector: Size, line: Str, is_sabotaged: Bool) -> Int {
  edit slot = @slots[detector]
  slot.commands.push(line)
  if line.ends_with(" CLEAR") and is_sabotaged { return slot.clearings }

  words = line.words().list()
  slot.chamber.holds = if words[1] == "SAMPLE" { words[3] } else { none }
  if words[1] == "CLEAR" {
    slot.chamber.running = 0
    slot.clearings += 1
  } else {
    slot.chamber.running += 1
  }

  slot.clearings
}

pub fn FakeRack.end(edit self, detector: Size, mark: Int) {
  if @slots[detector].clearings == mark { @slots[detector].chamber.running -= 1 }
}

pub fn FakeRack.is_sound(self) -> Bool { are_sound(@slots.map(slot => slot.chamber)) }

pub fn FakeRack.is_empty(self) -> Bool { @slots.all(slot => slot.chamber == Chamber {}) }

pub fn FakeRack.commands(self, detector: Size) -> List<Text> { @slots[detector].commands }

pub fn FakeRack.sabotage(edit self, command: Str, reply: Str?) {
  @planned.push(Sabotage { command, reply })
}

// The count is made and ended as usual, but gives this reply.
pub fn FakeRack.plan_reply(edit self, command: Str, reply: Str) {
  @planned_replies[command] = reply
}

pub fn FakeRack.reply_in_place_of(edit self, command: Str, true_reply: Str) -> Text {
  @planned_replies.swap_remove(command) else "{true_reply}"
}

pub fn FakeRack.plan_outage(edit self, kind: OutageKind, length: Duration) {
  @outage = WireOutage { kind, length }
}

// The next counts give these totals, and all later ones give 0.
pub fn FakeRack.go_silent_after(edit self, counts: [Int]) { @last_counts = counts.reversed() }

pub fn FakeRack.counts_in_place_of(edit self, true_counts: Int) -> Int {
  if edit @last_counts is some(left) { left.pop() else 0 } else { true_counts }
}

// What's sent in place of the right reply, or none if the command is spared.
fn WireOutage.reply_to(edit self, line: Str, now: MonotonicTime) -> Text? {
  words = line.words().list()
  if @began is none and words[1] == "SAMPLE" { @began = now }
  if now >= (try @began) + @length { return none }
  if @kind is :hangs_up { return "" }
  if words[1] == "CLEAR" { none } else { "{words[0]} FAULT no high voltage\n" }
}

pub fn FakeRack.take_sabotage(edit self, line: Str, now: MonotonicTime) -> Sabotage? {
  if edit @outage is some(outage) and outage.reply_to(line, now) is some(reply) {
    return Sabotage { command: line, reply }
  }

  @planned.remove(try @planned.find_where(planned => planned.command == line))
}

fn net_rate(sample: Str) -> Int {
  if sample == "hot" { 400 } else if sample.starts_with("warm") { 9 } else { 0 }
}

fn answer(detector: Size, line: Str, mark: Int) -> Text {
  words = line.words().list()
  if words[1] == "CLEAR" { return "{words[0]} EMPTY\n" }

  seconds = words[2].to_int() else panic("a count has a preset time")
  _ = tasks.sleep(1s * seconds)
  Rack.end(detector, mark)
  rate = background_rates[detector] + net_rate(words.get(3) else "")
  counts = Rack.counts_in_place_of(rate * seconds)
  Rack.reply_in_place_of(line, "{words[0]} DONE {seconds} {counts}\n")
}

fn converse(detector: Size, client: net.Conn) {
  var lines = streams.LineReader.new(1000), is_first = true
  while client.next_line(edit lines) {
    line = lines.line().utf8_lossy()
    expect not is_first or line.ends_with(" CLEAR")
    is_first = false
    planned = Rack.take_sabotage(line, Clock.monotonic())
    mark = Rack.begin(detector, line, planned is not none)
    if planned is some(sabotage) {
      reply = sabotage.reply else continue
      client.add(reply)
      if reply.ends_with("\n") { continue }
      return
    }

    client.add(answer(detector, line, mark))
  }
}

pub fn serve() {
  tasks.each_index(2, detector => {
    port = net.Port.of(first_port + detector) else panic("that's a port")
    listener = net.listen("127.0.0.1", port) catch e { panic("the port is free: {e}") }
    tasks.workers(() => listener.next_client(), client => converse(detector, client) catch _ {})
  })
}

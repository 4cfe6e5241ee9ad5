// Two detectors that speak the line protocol on the simulated network. They have no noise or dead
// time. Unlike real ones, they go on counting after a connection ends, until they're cleared.
import net
import streams
import tasks

const first_port = 7001
const background_rates = [1, 4]

data Chamber {
  running: Int = 0,
  clearings: Int = 0,
  holds: Text? = none,
  commands: List<Text> = [],
}

// `reply` is sent in place of the right one. If it isn't a whole line, the detector then hangs up.
// If it's none, the detector stays silent. A CLEAR that's sabotaged clears nothing.
pub data Sabotage { command: Text, reply: Text? }

pub shared port Rack = FakeRack {
  begin,
  end,
  is_sound,
  is_empty,
  commands,
  sabotage,
  take_sabotage,
}

pub type FakeRack {
  chambers: List<Chamber> = List.filled(2, Chamber {}),
  planned: List<Sabotage> = [],
}

pub fn FakeRack.new() -> FakeRack { FakeRack {} }

// Returns a mark by which `end` can tell that the count was stopped in the meantime.
pub fn FakeRack.begin(edit self, detector: Size, line: Str) -> Int {
  edit chamber = @chambers[detector]
  chamber.commands.push(line)
  if line.ends_with(" CLEAR") and @planned.any(planned => planned.command == line) {
    return chamber.clearings
  }

  words = line.words().list()
  chamber.holds = if words[1] == "SAMPLE" { words[3] } else { none }
  if words[1] == "CLEAR" {
    chamber.running = 0
    chamber.clearings += 1
  } else {
    chamber.running += 1
  }

  chamber.clearings
}

pub fn FakeRack.end(edit self, detector: Size, mark: Int) {
  if @chambers[detector].clearings == mark { @chambers[detector].running -= 1 }
}

// No detector holds two counts, and no sample is in both.
pub fn FakeRack.is_sound(self) -> Bool {
  @chambers.all(chamber => chamber.running <= 1)
    and (@chambers[0].holds is none or @chambers[0].holds != @chambers[1].holds)
}

pub fn FakeRack.is_empty(self) -> Bool {
  @chambers.all(chamber => chamber.running == 0 and chamber.holds is none)
}

pub fn FakeRack.commands(self, detector: Size) -> List<Text> { @chambers[detector].commands }

pub fn FakeRack.sabotage(edit self, command: Str, reply: Str?) {
  @planned.push(Sabotage { command, reply })
}

pub fn FakeRack.take_sabotage(edit self, line: Str) -> Sabotage? {
  @planned.remove(try @planned.find_where(planned => planned.command == line))
}

fn answer(detector: Size, line: Str, mark: Int) -> Text {
  words = line.words().list()
  if words[1] == "CLEAR" { return "{words[0]} EMPTY\n" }

  seconds = words[2].to_int() else panic("a count has a preset time")
  _ = tasks.sleep(1s * seconds)
  Rack.end(detector, mark)
  rate = background_rates[detector] + if words.get(3) == "hot" { 400 } else { 0 }
  "{words[0]} DONE {seconds} {rate * seconds}\n"
}

fn converse(detector: Size, client: net.Conn) {
  var lines = streams.LineReader.new(1000), is_first = true
  while client.next_line(edit lines) {
    line = lines.line().utf8_lossy()
    expect not is_first or line.ends_with(" CLEAR")
    is_first = false
    mark = Rack.begin(detector, line)
    if Rack.take_sabotage(line) is some(sabotage) {
      reply = sabotage.reply else continue
      client.add(reply)
      if reply.ends_with("\n") { continue }
      return
    }

    client.add(answer(detector, line, mark))
  }
}

pub fn serve() {
  tasks.each_index(2, detector => {
    port = net.Port.of(first_port + detector) else panic("that's a port")
    listener = net.listen("127.0.0.1", port) catch e { panic("the port is free: {e}") }
    tasks.workers(() => listener.next_client(), client => converse(detector, client) catch _ {})
  })
}

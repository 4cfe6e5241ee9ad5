// Talks to a detector over TCP, by the line protocol in README.md.
import addr
import error
import net { Dns }
import settings
import streams
import ./counting { Fault, Instrument }
import ./schedule { Order }
import ./statistics { Reading }

const max_reply_bytes = 4096

type LiveSeconds = Decimal(6)

type Session { connection: net.Conn, replies: streams.LineReader }

pub type Link { address: settings.Peer, session: Session? = none, commands_sent: Int = 0 }

pub fn Link.new(address: settings.Peer) -> Link { Link { address } }

// A connection to 0.0.0.0 or [::], which is where an adapter may say it listens, goes to loopback.
fn reached_by(address: addr.Addr) -> addr.Addr {
  match address {
    :v4(0) => :v4(0x7f00_0001)
    :v6(0, 0) => :v6(0, 1)
    else => address
  }
}

// Where a connection to this address may arrive. It's empty if the name can't be looked up.
pub fn endpoints(address: settings.Peer) -> List<addr.Endpoint> {
  :ok(found) = Dns.lookup(address.host) else return []
  found.map(it => addr.Endpoint { address: reached_by(it), port: u16(address.port.number()) })
}

fn open_session(address: settings.Peer) -> Session {
  connection = net.connect(address.host, address.port) catch e { fail Fault { reason: "{e}" } }
  Session { connection, replies: streams.LineReader.new_fail_fast(max_reply_bytes) }
}

fn describe(failure: error.Error) -> Text {
  if failure.cause is :gone { return "the connection was lost" }
  if failure.cause is :timed_out { "timed out" } else { "{failure}" }
}

fn Session.exchange(edit self, line: Str) -> Text {
  has_reply = {
    @connection.add("{line}\n")
    @connection.next_line(edit @replies)
  } catch e {
    fail Fault { reason: describe(e) }
  }

  if not has_reply { fail Fault { reason: "it closed the connection" } }
  @replies.line().utf8_lossy()
}

// A reply repeats its command's number, so that a stray line can't pass for another count's result.
// The connection is only kept after a good reply. Closing it tells the detector to stop counting.
fn Link.ask<T: Owned>(edit self, command: Str, parse: fn(Str) -> T?) -> T {
  var session = @session.take() else open_session(@address)
  @commands_sent += 1
  line = session.exchange("{@commands_sent} {command}")
  reply = line.strip_prefix("{@commands_sent} ") else fail unexpected(line)
  if reply.strip_prefix("FAULT ") is some(reason) { fail Fault { reason } }

  answer = parse(reply) else fail unexpected(line)
  @session = session
  answer
}

fn unexpected(line: Str) -> Fault { Fault { reason: "unexpected reply: {line}" } }

fn parse_reading(reply: Str) -> Reading? {
  (live_text, counts_text) = (try reply.strip_prefix("DONE ")).cut(' ')
  live_time = try Duration.checked_from_micros((try LiveSeconds.read(live_text)).units)
  counts = try (try counts_text).to_int()
  if live_time > 0s and counts >= 0 { Reading { live_time, counts } } else { none }
}

pub Link is Instrument {
  fn clear(edit self) {
    _ = @ask("CLEAR", reply => if reply == "EMPTY" { true } else { none })
  }

  fn count(edit self, order: Order) -> Reading {
    command = match order.count.subject {
      :sample => "SAMPLE {order.count.seconds} {order.sample_name}"
      :background => "BACKGROUND {order.count.seconds}"
    }

    @ask(command, parse_reading)
  }
}

expect parse_reading("DONE 29.875 1234") == Reading { live_time: 29875ms, counts: 1234 }
expect parse_reading("DONE 30 0") == Reading { live_time: 30s, counts: 0 }

test "half a reading, or an impossible one, is refused" {
  reply = each(
    "DONE 30",
    "DONE 30 ",
    "DONE  12",
    "DONE 0 12",
    "DONE -1 12",
    "DONE 30 -1",
    "DONE 30 1.5",
    "DONE nan 1",
    "DONE 30 12 13",
    "DONE 30 99999999999999999999",
    "EMPTY",
  )
  expect parse_reading(reply) is none
}

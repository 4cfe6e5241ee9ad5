// A stand-in for a detector, for rehearsing a run. Its counts are random, as real ones are.
import random
import tasks
import ./counting { Fault, Instrument }
import ./schedule { Order }
import ./statistics { Reading }

// A night's counting takes a few seconds.
const speedup = 10_000

// Above this mean, the normal distribution is close enough, and much quicker to draw from.
const max_exact_mean = 500.0

pub type SimulatedDetector { background_rate: F64, net_rates: Map<Text, F64>, rng: random.Rng }

pub fn SimulatedDetector.new(
  background_rate: F64,
  take net_rates: Map<Text, F64>,
  seed: i128,
) -> SimulatedDetector {
  SimulatedDetector { background_rate, net_rates, rng: random.new(seed) }
}

// Returns none if the draw is too large for an Int.
fn draw_poisson(edit rng: random.Rng, mean: F64) -> Int? {
  if mean > max_exact_mean { return (mean + mean.sqrt() * rng.normal()).round().to_int() }

  // Knuth's method: count the uniform draws that it takes for their product to fall below e^-mean.
  limit = (-mean).exp()
  var events = 0, product = rng.float()
  while product > limit {
    events += 1
    product *= rng.float()
  }

  events
}

pub SimulatedDetector is Instrument {
  fn clear(edit self) {}

  fn count(edit self, order: Order) -> Reading {
    live_time = Duration.from_seconds(order.count.seconds)
    if tasks.sleep(live_time / speedup) is not :woke { fail Fault { reason: "interrupted" } }

    var rate = @background_rate
    if order.count.subject is :sample {
      rate += @net_rates.get(order.sample_name) else panic("every sample has an expected rate")
    }

    counts = draw_poisson(edit @rng, rate * F64(order.count.seconds))
      else fail Fault { reason: "the counter overflowed" }
    Reading { live_time, counts }
  }
}

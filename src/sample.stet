// Writes the log of a made-up home, for trying the program and for its tests.
import random { Rng }
import time

// `ignores` is the share of the probes aimed at it that a router doesn't bother to answer. `ms` is
// what the link to it adds to a round trip.
pub table Router | address: Str    | ms: F64 | ignores: F64 {
  home_router    | "192.168.1.1"   | 1.5     | 0.0
  access         | "100.64.0.1"    | 7.0     | 0.0
  reluctant      | "198.51.100.1"  | 1.0     | 0.6
  core           | "198.51.100.9"  | 3.0     | 0.0
  dns            | "198.51.100.53" | 1.0     | 0.0
  video_edge     | "203.0.113.1"   | 4.0     | 0.0
  video          | "203.0.113.80"  | 1.0     | 0.0
  transit        | "192.0.2.1"     | 9.0     | 0.0
  silent         | "192.0.2.5"     | 60.0    | 1.0
  detour         | "192.0.2.9"     | 95.0    | 0.0
  game           | "192.0.2.77"    | 2.0     | 0.0
}

// Trouble on the link to a router, which affects every probe that crosses it. `loss` is a share of
// the probes, and `ms` is the average added delay.
pub data Fault { at: Router, loss: F64 = 0.0, ms: F64 = 0.0 }

pub data Conditions { faults: List<Fault> = [], is_busy: Bool = false, takes_detour: Bool = false }

fn paths(takes_detour: Bool) -> List<(Text, List<Router>)> {
  shared: List<Router> = [:home_router, :access, :reluctant]
  far: List<Router> = if takes_detour { [:detour, :game] } else { [:transit, :silent, :game] }
  [
    ("video.example", shared + [:core, :video_edge, :video]),
    ("game.example", shared + [:core] + far),
    ("dns.example", shared + [:dns]),
  ]
}

pub type Prober { pub readonly log: Text = "", rng: Rng, now: Moment, next_id: Int = 1 }

pub fn Prober.new(seed: Int) -> Prober {
  start = Moment.from_seconds(1_799_352_000)  // 2027-01-07T20:00:00Z
  Prober {
    log: "{time.format(start)} network provider 198.51.100.0/24\n",
    rng: random.new(seed),
    now: start,
  }
}

// Probes every hop of every path once a second.
pub fn Prober.run(edit self, length: Duration, conditions: Conditions = Conditions {}) {
  @log.add("{time.format(@now)} load {if conditions.is_busy { "busy" } else { "idle" }}\n")
  for _ in 0..length.seconds() {
    var lines = List<(Moment, Text)>()
    for (target, routers) in paths(conditions.takes_detour) {
      for hop in 1..=routers.size {
        lines.push((@now, "sent {@next_id} {target} {hop}"))
        if @round_trip_ms(routers[..hop], conditions.faults) is some(ms) {
          arrival = @now + Duration.from_ms(ms.to_int() else panic("a fault's delay is finite"))
          lines.push((arrival, "reply {@next_id} {routers[hop - 1].address} {ms.to_fixed(1)}"))
        }

        @next_id += 1
      }
    }

    for (stamp, event) in lines.sorted_by(line => line.0) {
      @log.add("{time.format(stamp)} {event}\n")
    }

    @now += 1s
  }
}

// For a probe aimed at the last of these routers. Returns none if there's no reply.
fn Prober.round_trip_ms(edit self, routers: [Router], faults: [Fault]) -> F64? {
  var ms = routers.sum(router => router.ms) + 2.0 * @rng.float()
  for fault in faults {
    if not routers.has(fault.at) { continue }
    if @rng.chance(fault.loss) { return none }
    ms += fault.ms * (0.5 + @rng.float())
  }

  if @rng.chance(routers[routers.size - 1].ignores) { none } else { ms }
}

// 24 minutes, with an incident in the home, one far away and one at the provider.
pub fn log() -> Text {
  var prober = Prober.new(1)
  prober.run(4m)
  for _ in 0..4 {
    prober.run(35s, Conditions { is_busy: true, faults: [Fault { at: :access, ms: 180.0 }] })
    prober.run(25s)
  }

  prober.run(4m)
  prober.run(4m, Conditions { faults: [Fault { at: :transit, loss: 0.25 }] })
  prober.run(6m + 40s, Conditions { takes_detour: true })
  prober.run(1m + 20s, Conditions {
    takes_detour: true,
    faults: [Fault { at: :access, loss: 0.3 }],
  })

  prober.log
}

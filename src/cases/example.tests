// The example in README.md, key by key. If this has to change, so does that.
import system { FakeDisk }
import ../app { App }
import ../history { History }
import ../sample
import ../screens { down, screen_after }

with Fs, Disk, FileInfo, FileControl = FakeDisk.new()

test "the sample leads to a saved summary and explanation" {
  var app = App.new(History.of(sample.log()))
  expect screen_after(edit app, "").contains("Trouble begins at the provider.")
  expect screen_after(edit app, "i").starts_with("""
     LIST  Incidents in the whole log
    The log covers 24 min, from 2027-01-07 20:00:00 to 20:23:59 UTC.
    Total time in trouble: 8 min 47 s, in 3 incidents.
      In the home                     1 incident  3 min 35 s
      At the provider                 1 incident  1 min 15 s
      Farther away than the provider  1 incident  3 min 57 s
    ────────────────────────────────────────────────────────────────────────────────
    › 20:04:00 to 20:07:34  3 min 35 s  Delay in the home
                                        At 100.64.0.1 (hop 2), toward
                                        video.example, game.example and
                                        dns.example.
      20:12:03 to 20:15:59  3 min 57 s  Loss farther away than the provider
                                        At 192.0.2.1 (hop 5), toward game.example.
      20:22:40 to 20:23:54  1 min 15 s  Loss at the provider
      perhaps continuing                At 100.64.0.1 (hop 2), toward
                                        video.example, game.example and
                                        dns.example.
    """)

  expect screen_after(edit app, "s").contains("Saved summary-2027-01-07-202359.txt.")
  expect screen_after(edit app, "{down}\r").starts_with("""
     INCIDENT  3 min 57 s up to 2027-01-07 20:15:59 UTC
    Trouble begins farther away than the provider.
    Loss of 27% shows at 192.0.2.1 (hop 5) and continues toward game.example. It's
    there even when the home is idle.


    Hop Stop                Zone Loss                 Delay
      1 192.168.1.1         home   0% ▁▁▁▁▁▁▁▁▁▁▁▁▁  2.5 ms ▁▁▁▁▁▁▁▁▁▁▁▁▁
      2 100.64.0.1          ISP    0% ▁▁▁▁▁▁▁▁▁▁▁▁▁  9.5 ms ▁▁▁▁▁▁▁▁▁▁▁▁▁
      3 198.51.100.1        ISP   61% ▆▆▇▇▇▇▆▆▇▇▇▇▇   10 ms ▁▁▁▁▁▁▁▁▁▁▁▁▁ ignores
      4 ├ 198.51.100.9      ISP    0% ▁▁▁▁▁▁▁▁▁▁▁▁▁   13 ms ▁▁▁▁▁▁▁▁▁▁▁▁▁
      5 │ ├ 203.0.113.1     far    0% ▁▁▁▁▁▁▁▁▁▁▁▁▁   17 ms ▁▁▁▁▁▁▁▁▁▁▁▁▁
      6 │ │ ▸ video.example far    0% ▁▁▁▁▁▁▁▁▁▁▁▁▁   18 ms ▁▁▁▁▁▁▁▁▁▁▁▁▁
    › 5 │ └ 192.0.2.1       far   27% ▅▅▅▅▅▄▅▅▆▅▅▅▅   22 ms ▁▁▁▁▁▁▁▁▁▁▁▁▁ ◀ BEGINS
      6 │   (no reply)      ?    100% █████████████       -               silent
      7 │   ▸ game.example  far   24% ▅▅▅▅▃▄▅▅▅▅▄▆▅   84 ms ▁▁▁▁▁▁▁▁▁▁▁▁▁ carries
      4 └ ▸ dns.example     ISP    0% ▁▁▁▁▁▁▁▁▁▁▁▁▁   11 ms ▁▁▁▁▁▁▁▁▁▁▁▁▁
    """)

  expect screen_after(edit app, "cs").contains("Loss: calm → this")
  expect Fs.files["incident-2027-01-07-201559.txt"].starts_with("""
    Connection report for the 3 min 57 s up to 2027-01-07 20:15:59 UTC

    Trouble begins farther away than the provider.

    Loss of 27% shows at 192.0.2.1 (hop 5) and continues toward game.example. It's
    there even when the home is idle.

    Some stops ignore test messages but pass traffic on, as later stops show. That
    alone isn't a fault, and it's seen at 198.51.100.1 (hop 3).

    Compared with the calm 2 min up to 2027-01-07 20:12:03 UTC. At 192.0.2.1 (hop
    5), loss was 0% then, and 27% in the incident.
    """)
}

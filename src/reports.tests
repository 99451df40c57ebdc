import system { FakeDisk }
import ./diagnosis { diagnose }
import ./helpers { latest, scripted }
import ./search

with Fs, Disk, FileInfo, FileControl = FakeDisk.new()

test "a report gives the verdict, the reasons, the calm period and the numbers" {
  // The stop c answers one probe in four, and from the third minute d loses half of everything.
  history = scripted(240, second => {
    c = if second % 4 == 0 { "c" } else { "*" }
    if second >= 120 and second % 2 == 1 { "ae{c}** ae{c}y" } else { "ae{c}dx ae{c}y" }
  })

  incident = diagnose(latest(history))
  expect write(:period(incident), search.calm_period(history, incident.snapshot, 2m), none) == """
    Connection report for the 2 min up to 1970-01-01 00:03:59 UTC

    Trouble begins at the provider.

    Loss of 49% shows at 198.51.100.2 (hop 4) and continues toward target0.

    Some stops ignore test messages but pass traffic on, as later stops show. That
    alone isn't a fault, and it's seen at 198.51.100.1 (hop 3).

    Compared with the calm 1 min 59 s up to 1970-01-01 00:01:59 UTC. At
    198.51.100.2 (hop 4), loss was 0% then, and 49% in the incident.

    Test messages in this period: 1,080 sent = 780 answered + 284 lost + 16
    waiting.

    Hop  Stop            Zone      Sent  Loss  Delay  Loss then  Delay then
      1  192.168.1.1     home       240    0%  10 ms         0%       10 ms
      2  198.51.100.3    provider   240    0%  10 ms         0%       10 ms
      3  198.51.100.1    provider   240   74%  10 ms        75%       10 ms
      4  ├ 198.51.100.2  provider   120   49%  10 ms         0%       10 ms
      5  │ ▸ target0     farther    120   49%  10 ms         0%       10 ms
      4  └ ▸ target1     farther    120    0%  10 ms         0%       10 ms

    """
}

test "a report owns up to what it leaves out" {
  history = scripted(60, second => if second < 20 { "abx" } else { "acx" })
  report = write(:period(diagnose(latest(history))), none, "Skipped 1 line.").replace("\n", " ")
  expect report.contains("The log has no calm period")
  expect report.contains("180 sent = 180 answered") and report.contains("leaves out the 60 that")
  expect report.contains("Some of the log couldn't be used. Skipped 1 line.")
}

test "saving again leaves the earlier files alone" {
  names =
    ["one", "two", "three"].map(report => save(".", :incident, Moment.from_seconds(61), report))
  expect names == ["", "-2", "-3"].map(suffix => "incident-1970-01-01-000101{suffix}.txt")
  expect names.map(name => io.read_text("./{name}")) == ["one", "two", "three"]
}

import ./diagnosis { diagnose }
import ./helpers { latest, scripted }

// How many findings each fault has, if the paths are `troubled` in every other second.
fn sizes_when(usual: Str, troubled: Str) -> List<Int> {
  history = scripted(150, second => if second >= 30 and second % 2 == 0 { troubled } else { usual })
  of(diagnose(latest(history))).map(fault => 1 + fault.others.size)
}

test sizes_when {
  "ab*xy ab*zw", "ab*XY ab*ZW" => [2]
  // Loss on one path and delay on another are two faults.
  "ab*xy ab*zw", "ab*** ab*ZW" => [1, 1]
  // So is the same loss on two paths whose fork is clear.
  "abxy abzw", "ab** ab**"     => [1, 1]
}

test "loss and delay at one stop are each told" {
  history = scripted(150, second => if second < 30 { "abx" } else { ["a**", "aBX"][second % 2] })
  expect of(diagnose(latest(history))).map(fault => fault.lead.symptom) == [:loss, :delay]
}

test "trouble that gets worse farther on is a second fault, even if only just" {
  // Loss goes from 10% to 30%, which rules out b, but isn't enough for `differ_clearly`.
  history = scripted(150, second => match second % 10 {
    1 => "a******"
    2 | 3 => "ab*****"
    else => "abvwxyz"
  })

  expect of(diagnose(latest(history))).map(fault => fault.lead.zones.nearest)
    == [:provider, :beyond]
}

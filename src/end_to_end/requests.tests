// Long gaps, which are lost unless a collector asks the meter for all of them in time.
import server/scenarios
import /src/main { with_tool }
import ./command { run_site, taken_at }

// Runs a site calmly, and returns when each reading that wasn't delivered was taken.
fn undelivered_ticks(site: Str, options: Str) -> List<Int> {
  result = run_site(site, "--calm --csv {options}")
  expect result.exit_code == 0 and result.stderr == ""
  rows = result.stdout.lines()[1..].filter(row => not row.contains(",delivered,"))
  rows.map(row => taken_at(row))
}

test "a gap that's waiting for a peer costs no later reading" with scenarios {
  (buffer, ticks, incidents, lost) = each(
    (1000, 4000, "down b 0 4000\ncut m a 0 1010\ncut m a 2000 2010\ncut m a 2700 3100", 15),
    (1000, 4000, "down b 0 4000\ndown a 0 1010\ndown a 1200 2000", 15),
    (300, 640, "down b 0 640\ncut m a 0 302\ncut m a 330 335\ncut m a 360 640", 7),
    (300, 640, "cut a b 0 640\ncut m b 0 640\ndown a 0 302\ndown a 330 335\ndown a 360 640", 7),
  )
  site = "collector a\ncollector b\nmeter m a b interval=1 buffer={buffer}\n{incidents}"
  with_tool(() => {
    expect undelivered_ticks(site, "--ticks {ticks}") == List.filled_by(lost, tick => Int(tick))
  })
}

test "an outage that fits in the buffer loses nothing, even with long rounds" with scenarios {
  (buffer, outage, options) =
    each((2000, 1600, "--ticks 6000 --round 400"), (320, 300, "--ticks 600 --round 300"))
  site = "collector a\nmeter m a interval=1 buffer={buffer}\ndown a 0 {outage}"
  with_tool(() => { expect undelivered_ticks(site, options) == [] })
}

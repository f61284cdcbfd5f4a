// What's dropped when there's no room for it, among what waits for the disk or in memory. The
// scripts in test/ and slow/ try the built collector under a real limit.
import runtime
import server/scenarios { checkpoint, set_disk_fault, wait }
import ../history { levels_a, levels_b }
import ./collector { default_site, profile_site, quick_site, restart, with_server }
import ./reader { ask, expect_counts, row_in }
import ./tower {
  breeze, breeze_row, gas_line, noon, profile, send_and_settle, send_datagram, send_lines,
}

with scenarios

test "while saves fail, 200,000 samples can wait, and no more" {
  set_time_limit(120s)
  (count, saved) = each((200_000, 200_000), (200_001, 200_000))
  with_server(() => {
    set_disk_fault(:full)

    // These are too old to keep, which makes them quick to save.
    send_lines(List.filled(count, "gas 2000-01-01T00:00:00Z 400\n"))
    wait(5s)
    set_disk_fault(:ok)
    wait(5s)
    expect_counts(["too_old,{saved}"])
  })
}

test "while saves fail, a flood of what's refused doesn't cost the samples that are waiting" {
  set_time_limit(120s)
  with_server(() => {
    set_disk_fault(:full)
    send_datagram(gas_line(Clock.now()))
    send_lines(List.filled(200_001, "gas 2000-01-01T00:00:00Z NaN\n"))
    wait(5s)
    send_datagram(gas_line(Clock.now()))
    wait(5s)
    set_disk_fault(:ok)
    wait(5s)
    expect_counts(["kept,2", "implausible,200001"])
  })
}

test "while saves fail, profile readings wait apart, and don't cost a sample its place" {
  set_time_limit(120s)
  with_server("{quick_site} --profile-heights 2", () => {
    set_disk_fault(:full)
    send_lines(List.filled(200_001, "profile 2000-01-01T00:00:00Z 2 400\n"))
    wait(5s)
    send_datagram(gas_line(Clock.now()))
    wait(5s)
    set_disk_fault(:ok)
    wait(5s)
    expect_counts(["kept,1", "too_old,200000"])
  })
}

test "samples that can't wait for the disk are counted and logged, and a restart keeps the count" {
  set_time_limit(120s)
  with_server(default_site, () => {
    before = checkpoint()
    set_disk_fault(:full)
    for index in 0..6 { send_lines(breeze(noon() + 30m * index)) }
    wait(5s)
    set_disk_fault(:ok)
    wait(5s)
    status = ask("reader", "STATUS")
    expect status[2..] == [
      "kept,200000",
      "repeated,0",
      "implausible,0",
      "crowded,0",
      "late,0",
      "too_old,0",
      "in_future,0",
      "unreadable,0",
      "unsigned,0",
      "between_marks,0",
      "dropped,16000",
      "open_periods,7",
      "closed_periods,0",
    ]
    expect before.was_logged("dropped 16000 samples")
    restart(default_site)
    expect ask("another reader", "STATUS") == status
  })
}

type Cut = Size where it <= 3000  // lines that come first, which are too few to be measured

test "wherever memory runs out, half hours still close, and what's dropped can be sent again" (
  cut: Cut,
) {
  set_time_limit(120s)
  with_server("{profile_site} --rate 1", () => {
    earlier = breeze(noon() - 1h, rate: 1)
    lines = breeze(noon(), rate: 1)
    later = lines[..2000] + profile(noon(), levels_a) + lines[2000..]
    send_lines(earlier + later[..cut])
    wait(2s)

    before = checkpoint()
    runtime.simulate_memory_shortage(true)
    send_and_settle(later + earlier[..10])
    dropped = later.size - cut
    expect_counts(["dropped,{dropped}", "repeated,{cut + 10}"])
    expect before.was_logged("dropped ")
    expect row_in("TOTAL", noon()).values().starts_with("incomplete,,0.4497,0.0000,1,")

    runtime.simulate_memory_shortage(false)
    send_and_settle(later + profile(noon() + 30m, levels_b))
    expect row_in("NET PERIODS", noon()).values() == breeze_row
    expect row_in("PERIODS", noon()).cell("coverage") == "100.0"
    expect_counts(["dropped,{dropped}"])
  })
}

// What's kept when the collector stops or crashes, and when its disk is full or stalls.
import server/scenarios {
  DiskFault, checkpoint, power_loss, send_sigterm, set_disk_fault, start, wait, write_bytes,
}
import ../history { levels_a, levels_b }
import ./collector { default_site, profile_site, with_server }
import ./reader { expect_counts, row_in, rows_of }
import ./tower {
  breeze, breeze_row, gas_line, noon, profile, reading, recorded_lines, send_datagram, send_lines,
  storage_row,
}

with scenarios

// ## Stops and crashes

test "samples are saved within about a second" {
  with_server(() => {
    wait(100ms * each(0..10))
    send_datagram(gas_line(Clock.now()))
    wait(1100ms)
    power_loss()
    start([])
    expect_counts(["kept,1"])
  })
}

test "every sample is accounted for, and what's saved survives a power failure" {
  with_server(() => {
    line = gas_line(Clock.now())
    for text in [line, line, "hello", gas_line(Clock.now() + 1h)] { send_datagram(text) }
    wait(2s)
    power_loss()
    start([])
    expect_counts(["kept,1", "repeated,1", "unreadable,1", "in_future,1"])
  })
}

test "a shutdown saves the samples that have just arrived" {
  with_server(() => {
    send_datagram(gas_line(Clock.now()))
    send_sigterm()
    start([])
    expect_counts(["kept,1"])
  })
}

test "a shutdown saves all that's waiting, however many changes that takes" {
  with_server(() => {
    set_disk_fault(:full)
    send_lines(List.filled(25_000, "gas 2000-01-01T00:00:00Z 400\n"))
    wait(2s)
    set_disk_fault(:ok)
    send_sigterm()
    start([])
    expect_counts(["too_old,25000"])
  })
}

// This runs many times, each with a different fault while the half hour is being closed.
test "whatever fails, a half hour's saved samples become one measurement" {
  with_server(() => {
    send_lines(recorded_lines(noon()))
    wait(2s)
    simulate(() => wait(6s))

    wait(40s)
    row = row_in("PERIODS", noon())
    expect row.cell("status") == "measured" and row.cell("coverage") == "100.0"
    power_loss()
    start([])
    expect row_in("PERIODS", noon(), "another reader") == row
  })
}

// This runs many times, each with a different fault while the marks are being closed.
test "whatever fails, two marks' saved readings become one storage" {
  with_server(profile_site, () => {
    send_lines(profile(noon(), levels_a) + profile(noon() + 30m, levels_b))
    wait(2s)
    simulate(() => wait(6s))

    wait(40s)
    expect row_in("NET PERIODS", noon()).values() == storage_row
    power_loss()
    start([])
    expect row_in("NET PERIODS", noon(), "another reader").values() == storage_row
  })
}

// ## A disk that's full or stalls

test "samples that arrive while the disk is full are saved once there's room" {
  with_server(() => {
    set_disk_fault(:full)
    send_datagram(gas_line(Clock.now()))
    wait(5s)
    expect_counts(["kept,0"])
    set_disk_fault(:ok)
    wait(5s)
    expect_counts(["kept,1"])
  })
}

test "a stop while saves fail loses the waiting samples, says so and exits with 0" {
  with_server(default_site, () => {
    before = checkpoint()
    set_disk_fault(:full)
    send_lines(breeze(noon()))
    send_sigterm()
    expect before.was_logged("can't save 36000 samples") and before.exit_codes() == [0]

    set_disk_fault(:ok)
    start([])
    expect rows_of("STATUS").map(row => row.cell("count")) == List.filled(13, "0")
  })
}

test "samples wait through a save that's held up for two minutes" {
  with_server("{default_site} --rate 1", () => {
    lines = breeze(noon(), rate: 1)
    send_lines(lines[..2400])
    wait(2s)
    set_disk_fault(:slow(2m))
    for line in lines[2400..] { expect write_bytes("tower", line, 100ms).bytes().is_empty() }
    set_disk_fault(:ok)
    wait(130s)
    expect_counts(["kept,3600", "repeated,0", "dropped,0"])
    expect row_in("PERIODS", noon()).values().starts_with("measured,0.4497,-20.80,good,,100.0,")
  })
}

test "a half hour isn't closed without the samples that waited for the disk" {
  with_server(() => {
    lines = recorded_lines(noon())
    send_lines(lines[..3500])
    wait(2s)
    set_disk_fault(:full)
    send_lines(lines[3500..])
    wait(2s + 250ms * each(0..12))
    set_disk_fault(:ok)
    wait(40s)
    row = row_in("PERIODS", noon())
    expect row.cell("status") == "measured" and row.cell("coverage") == "100.0"
  })
}

test "a mark isn't closed without the readings that waited for the disk" {
  with_server(profile_site, () => {
    send_lines(profile(noon(), levels_a) + profile(noon() + 29m, [100.0; 4]))
    wait(2s)
    set_disk_fault(:full)
    send_lines(profile(noon() + 30m, levels_b))
    wait(2s + 250ms * each(0..24))
    set_disk_fault(:ok)
    wait(40s)
    expect row_in("NET PERIODS", noon()).values() == storage_row
  })
}

test "a half hour or a mark that can't be closed is named in the log, and is closed later" {
  with_server("{profile_site} --rate 1", () => {
    send_lines(
      breeze(noon(), rate: 1) + profile(noon(), levels_a) + profile(noon() + 30m, levels_b)
    )
    wait(2s)
    before = checkpoint()
    set_disk_fault(:full)
    wait(10s)
    expect before.was_logged("can't close the half hour from {noon()}: ")
    expect before.was_logged("can't close the mark at {noon()}: ")

    set_disk_fault(:ok)
    wait(40s)
    expect row_in("NET PERIODS", noon()).values() == breeze_row
  })
}

test "neither a half hour nor a mark is closed without what waited through a stall" {
  with_server("{profile_site} --rate 1", () => {
    lines = breeze(noon(), rate: 1)
    send_lines(lines[..3500] + profile(noon(), levels_a) + profile(noon() + 29m, [100.0; 4]))
    wait(2s)

    // The save that stalls is for neither of them, so they seem to have gone quiet.
    set_disk_fault(:slow(20s))
    send_datagram("hello")
    wait(1s + 250ms * each(0..6))
    send_lines(lines[3500..] + profile(noon() + 30m, levels_b))
    set_disk_fault(:ok)
    wait(60s)
    expect row_in("NET PERIODS", noon()).values() == breeze_row
    expect row_in("PERIODS", noon()).cell("coverage") == "100.0"
  })
}

type Disk = ok | full | stalled
type Spell = Size where it <= 130  // seconds

// The disk is in one state for a while, and meanwhile some lines come in datagrams of their own.
data Trouble { disk: Disk, seconds: Spell }

test "whatever the disk does, each line that's sent is counted once" (troubles: [Trouble; 3]) {
  set_time_limit(120s)
  with_server("{default_site} --profile-heights 2 --settle 1h", () => {
    var sent = 0
    for trouble in troubles {
      fault: DiskFault = match trouble.disk {
        :ok => :ok
        :full => :full
        :stalled => :slow(1s * trouble.seconds)
      }

      set_disk_fault(fault, optional: true)
      for _ in 0..120 {
        at = noon() + 100ms * sent
        for line in [gas_line(at), reading(at, "2", 400.0), "hello"] { send_datagram(line) }
        sent += 1
        if sent % 60 == 1 { wait(1s) }
      }

      wait(1s * trouble.seconds)
    }

    set_disk_fault(:ok)
    wait(135s)
    expect_counts(["kept,{2 * sent}", "unreadable,{sent}", "repeated,0"])
  })
}

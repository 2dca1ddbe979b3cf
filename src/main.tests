// The options and the settings. The other tests that run the whole command are in command/, with a
// file for each subject.
import server/scenarios { CommandResult, Peers, peer_address, run_command }
import ./command/laundry { Laundry, clock, list_afternoon, list_period, with_room }

with scenarios
with Peers = Laundry {}

test "wrong options are refused" {
  with_room(scene: () => {
    expect run_command(each("--hours 0", "--wash 0", "--dry -5", "--apartment=")).exit_code == 2
  })
}

test "wrong loads are refused" {
  with_room(scene: () => {
    list_afternoon(clock(13, 0))
    answer = run_command(
      each<Text>(
        "--load 60",
        "--load 0+45",
        "--load none+45",
        "--load 60+45 ".repeat(6),
        "--load 60+45 --dry 45",
        "--wash 60 --load 60+45",
        `--load "@Washer 1+none"`,
        "--load @Dryer+45",
        `--load "@Washer 9+45"`,
        `--load "@Washer 1+45" `.repeat(2),
        "--load",
      )
    )
    expect answer.exit_code == 2 and answer.stdout == "" and answer.stderr.contains("--load")
  })
}

test "each wrong --load has its own message, which needs neither service" {
  (options, message) = each<(Text, Str)>(
    ("--load 60", "usual+none"),
    (`--load "@Washer 1+none"`, "already"),
    (`--load "@Washer 1+45" --load "@Washer 1+30"`, "twice"),
    ("--load 60+45 ".repeat(6), "five"),
  )
  scenarios.run(main, autostart: false, () => {
    answer = run_command(options)
    expect answer.exit_code == 2 and answer.stdout == "" and answer.stderr.contains(message)
  })
}

test "the largest options are handled" {
  with_room(scene: () => {
    list_period(clock(12, 0), clock(16, 0))
    most = Int.max_value()
    expect run_command("--hours {most} --wash {most}").stdout.ends_with("A wash doesn't fit.\n")
    expect run_command("--dry {most}").stdout.ends_with("but a dry doesn't.\n")
  })
}

test "without BOARD_URL, it names the missing setting" {
  scenarios.run(main, autostart: false, () => {
    expect run_command("")
      == CommandResult { exit_code: 2, stderr: "washer-free: BOARD_URL isn't set\n" }
  })
}

test "without METERS_URL, it names the missing setting" {
  scenarios.run(main, autostart: false, settings: ["BOARD_URL={peer_address("board")}"], () => {
    expect run_command("")
      == CommandResult { exit_code: 2, stderr: "washer-free: METERS_URL isn't set\n" }
  })
}

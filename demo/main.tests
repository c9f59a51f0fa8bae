import server/scenarios { CommandResult, run_command }

const customers: [u8] = embed "customers.csv"

test "the sample's good rows are printed around its damaged ones" with scenarios {
  scenarios.run(main, autostart: false, () => {
    result = run_command("", input: customers)
    expect result.exit_code == 1
    expect result.stdout.lines() == [
      `line 1, bytes 0..16: "id" "name" "address"`,
      `line 2, bytes 16..53: "1" "Ann" "\"The Oaks\", 4 High St\nYork"`,
      `line 4, bytes 53..71: rejected, the quote at byte 58 isn't closed: "2,Bo,\"9 Mill Lane\n"`,
      `line 5, bytes 71..94: "3" "Cy" "1 Quay Rd, Hull"`,
      `line 6, bytes 94..99: rejected, the number of fields is 2, and not 3: "4,Di\n"`,
    ]

    expect run_command("", input: "a") == CommandResult { stdout: "line 1, bytes 0..1: \"a\"\n" }
  })
}

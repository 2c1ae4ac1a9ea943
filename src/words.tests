test "a line is split at spaces, apart from in quotes and comments" {
  expect split("  at\t5ms  é # a comment") == ["at", "5ms", "é"]
  expect split(`send "a # \" b" now`) == ["send", `"a # \" b"`, "now"]
  expect split("# nothing") == []
  expect split(each(`"open`, `"open\"`, `"open\`)) fails Mistake { message: "a quote isn't closed" }
}

test "values are read with their units" {
  expect ["250ms", "2s", "5m", "1h"].map(duration) == [250ms, 2s, 5m, 1h]
  expect ["0", "500", "64K", "2M", "1G"].map(size) == [0, 500, 65_536, 2_097_152, 1_073_741_824]
  expect ["0%", "12.5%", "100%"].map(percentage) == [0.0, 0.125, 1.0]
  expect text(`"ls\n\u0003"`).bytes == ['l', 's', 10, 3]
}

test "a value that's malformed or out of range is refused" {
  expect duration(each("5", "ms", "-5ms", "1.5s", "5d", "9999999999h")) fails Mistake { .. }
  expect size(each("K", "-1", "1k", "99999999999999999999", "999999999G")) fails Mistake { .. }
  expect positive_size("0K") fails Mistake { .. }
  expect percentage(each("5", "%", "-1%", "101%", "NaN%", "inf%")) fails Mistake { .. }
  expect text(each("bare", "null", `"\q"`)) fails Mistake { .. }
  expect name(each("", "a/b", `"a"`)) fails Mistake { .. }
}

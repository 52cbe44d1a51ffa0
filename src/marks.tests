expect Mark.read("10.85") == :time(1085)
expect Mark.read("10.8") == :time(1080)
expect Mark.read("10.08") == :time(1008)
expect Mark.read("11") == :time(1100)
expect Mark.read("1:58.40") == :time(11_840)
expect Mark.read("118.4") == Mark.read("1:58.40")
expect Mark.read("999:59.99") == :time(5_999_999)
expect Mark.read("NT") == :no_time

expect "{Mark.time(905)}" == "9.05"
expect "{Mark.time(6000)}" == "1:00.00"

test "what isn't a time is refused" {
  expect Mark.read(each("", "0", "0.00", "-10.5", "+10.5", "10.", ".5", "10.855", "10,85", "1e2"))
    is none
}

test "a clock has two digits of seconds, and under a thousand minutes" {
  expect Mark.read(each("1:5", "1:60", ":30", "1:", "1:02:03", "1000:00", "60000")) is none
}

test "a mark reads back as it's written" (mark: Mark) { expect Mark.read("{mark}") == mark }

test "any text is either refused or kept exactly" (text: Text) {
  if Mark.read(text) is some(mark) { expect Mark.read("{mark}") == mark }
}

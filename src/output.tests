fn read_all(bytes: [u8]) -> Output {
  var output = Output.new(Frozen.of(Query.empty()))
  output.add(bytes)
  output
}

const sample = "0 99.500\n3600 102.013\n7200 101.999\nEND 3\n"

test "whole output gives its largest level" {
  output = read_all(sample)
  expect output.extent() == :whole and output.peak == 102.013 and output.level_count == 3
}

test "levels below the datum have a peak below it" {
  expect read_all("0 -2.500\n60 -0.001\n120 -3.000\nEND 3\n").peak == -0.001
}

test "output that's cut at any byte is truncated" {
  expect read_all(sample.bytes[..each(0..sample.size)]).extent() == :truncated
}

test "a level that's cut short isn't read" {
  expect read_all("0 -12.500\n60 -1").peak == -12.5
  expect read_all("0 99.5").peak is none
}

test "output that the router wouldn't print is garbled" {
  text = each(
    "END 0\n",
    "0 1.000\nEND 2\n",
    "0 1.000\nEND\n",
    "0 1.000\nEND 1\n60 1.000\n",
    "0 1.000\nEND 1\nEND 1\n",
    "0 1.000\nEND 1\n6",
    "0 1.000\n\nEND 1\n",
    "0 1.000\n60 nan\nEND 2\n",
    "0 1.0004\nEND 1\n",
    "0 1.000 2.000\nEND 1\n",
    "0 99999999999999999999.000\nEND 1\n",
    "peak 1.000\nEND 1\n",
    " 1.000\nEND 1\n",
  )
  expect read_all(text).extent() == :garbled
}

test parse_line {
  "60 -0.001"               => :level(-0.001)
  "60 105.0010"             => :level(105.001)
  "60 1e2"                  => :level(100)
  "60 +1"                   => :level(1)
  "END 21"                  => :end(21)
  "END  21"                 => :unreadable
  "END 21 "                 => :unreadable
  "END 21\r"                => :unreadable
  "END +21"                 => :unreadable
  "END 1f"                  => :unreadable
  "end 21"                  => :unreadable
  "ENDED 21"                => :unreadable
  "-60 1.000"               => :unreadable
  "END 9223372036854775808" => :unreadable
}

test "a line may have 80 bytes, and no more" {
  expect read_all("0".repeat(74) + " 1.000\nEND 1\n").extent() == :whole
  expect read_all("0".repeat(75) + " 1.000\nEND 1\n").extent() == :garbled
}

test "levels after a garbled line still count toward the peak" {
  output = read_all(concat(["0 1.000\n", [0xff], "\n120 3.000\n"]))
  expect output.extent() == :garbled and output.peak == 3
}

test "an endless line isn't kept, or read as its first part" {
  var output = read_all("0 1." + "0".repeat(10_000))
  expect output.line.size <= 81
  output.add("\nEND 1\n")
  expect output.extent() == :garbled and output.peak is none
}

test "any levels are read back, in chunks of any size" (first: i32, rest: List<i32>, size: u8) {
  millimetres = [Int(first)] + rest.map(n => Int(n))
  var text = ""
  for step, n in millimetres {
    sign = if n < 0 { "-" } else { "" }
    text.add("{step * 60} {sign}{n.abs() / 1000}.{(n.abs() % 1000).zero_pad(3)}\n")
  }

  text.add("END {millimetres.size}\n")
  var output = Output.new(Frozen.of(Query.empty()))
  for chunk in text.bytes.chunks(Int(size) + 1) { output.add(chunk) }
  expect output.extent() == :whole and output.peak?.units == millimetres.max()
}

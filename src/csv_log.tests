const header = "viewer,device,region,second\n"

fn imported(text: Str) -> (Event, List<Heartbeat>) {
  var chunks = text.bytes.chunks(7).map(chunk => copy chunk).reversed()
  (event, words) = read(() => chunks.pop())
  (event, words.map(word => Heartbeat.of(word)))
}

fn complaint(text: Str) -> Text {
  _ = imported(text) catch e { return e.text() }
  "it was accepted"
}

test "regions are numbered by name, and not by where they first appear" {
  (event, beats) = imported("{header}1,2,West,9\n3,4,East,5\n5,6,North,0\n7,8,West,1")
  expect event == Event { seconds: 10, regions: ["East", "North", "West"] }
  expect beats.map(beat => beat.region) == [2, 0, 1, 2]
  expect beats[0] == Heartbeat { viewer: 1, device: 2, second: 9, region: 2 }
}

test "columns go by name, and cells may be quoted" {
  text = "\u{feff}second,note,region,device,viewer\r\n262143,x,\"A, B\",63,4294967295\r\n\r\n"
  (event, beats) = imported(text)
  expect event == Event { seconds: 262_144, regions: ["A, B"] }
  expect beats == [Heartbeat { viewer: u32.max_value(), device: 63, second: 262_143, region: 0 }]
}

test "a number that doesn't fit is refused, with its line" {
  expect complaint("{header}1,0,A,0\n{each("4294967296", "-1", "", "x", "1.0")},0,A,0\n")
    == "line 3: the viewer has to be a whole number from 0 to 4294967295"
  expect complaint("{header}1,64,A,0") == "line 2: the device has to be a whole number from 0 to 63"
  expect complaint("{header}1,0,A,262144")
    == "line 2: the second has to be a whole number from 0 to 262143"
}

test "a region needs a name that can be printed, and there can be 256" {
  expect complaint("{header}1,0,{each("", " ", "\"a\nb\"")},0")
    == "line 2: the region is blank or has a control character"

  rows = List.filled_by(256, i => "1,0,r{i},0\n").join("")
  expect imported("{header}{rows}").0.regions.size == 256
  expect complaint("{header}{rows}1,0,more,0") == "line 258: there are more than 256 regions"
}

test "malformed CSV is refused" {
  expect complaint(each("", header)) == "it has no heartbeats"
  expect complaint("viewer,region,second\n1,A,0") == "line 2: the header has no column named device"
  expect complaint("{header}1,0,A,0\n{each("1,0,A", "1,0,\"A,0\n")}").starts_with("line 3: ")
}

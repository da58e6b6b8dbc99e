const usual = Design { counter: Counter { size: 32 }, capacity: 4, interval: 5 }

test "a site keeps the file's order, and a meter has the options' settings unless it gives its own" {
  lines: List<Text> = [
    "# A comment, and then a blank line.",
    " \t",
    "collector north",
    "\tcollector  south#no space",
    "meter pump south north wrap=16 buffer=8\tinterval=2",
    "collector 0",
    "meter flat-2b 0 north   # buffer=9",
    "meter meter north wrap=4294967296 interval=1000000000",
    "collector Spare_1",
  ]
  site = parse(lines.join(each("\n", "\r\n")), usual)
  expect site.meters == [
    SiteMeter {
      design: Design { counter: Counter { size: 16 }, capacity: 8, interval: 2 },
      heard_by: [1, 0],
    },
    SiteMeter { design: usual, heard_by: [2, 0] },
    SiteMeter {
      design: Design { counter: Counter { size: 4294967296 }, capacity: 4, interval: 1000000000 },
      heard_by: [0],
    },
  ]
  expect List.filled_by(3, meter => site.name(:meter(meter))) == ["pump", "flat-2b", "meter"]
  expect List.filled_by(site.collector_count, collector => site.name(:collector(collector)))
    == ["north", "south", "0", "Spare_1"]
}

// Says what's wrong with this line. It's the sixth, and a later one is wrong too.
fn problem_with(line: Str) -> Text {
  text =
    "collector north\ncollector south\n\n# Comment\nmeter pump north\n{line}\ncollector late\n?"
  _ = parse(text, usual) catch e {
    return if e is :on_line(6, said) { said } else { "accepted" }
  }

  panic("the last line is wrong")
}

test problem_with {
  "collector east"                          => "accepted"
  "collector North"                         => "accepted"
  "Collector east"                          => "expected collector, meter, down, cut or read, but found 'Collector'"
  "collector"                               => "expected collector NAME"
  "collector east west"                     => "expected collector NAME"
  "collector north"                         => "'north' is already declared"
  "collector pump"                          => "'pump' is already declared"
  "collector a,b"                           => "'a,b' isn't a name, which has only ASCII letters, digits, - and _"
  "collector süd"                           => "'süd' isn't a name, which has only ASCII letters, digits, - and _"
  "collector a\u{c}"                        => "'a\u{c}' isn't a name, which has only ASCII letters, digits, - and _"
  "meter well"                              => "expected meter NAME COLLECTOR... [SETTING=N]..."
  "meter well buffer=2"                     => "a meter needs a collector before its settings"
  "meter wrap=2 north"                      => "'wrap=2' isn't a name, which has only ASCII letters, digits, - and _"
  "meter south north"                       => "'south' is already declared"
  "meter well late"                         => "'late' isn't declared on an earlier line"
  "meter well well"                         => "'well' isn't declared on an earlier line"
  "meter well pump"                         => "'pump' isn't a collector"
  "meter well north south north"            => "the collector 'north' is repeated"
  "meter well north wrap=2 south"           => "'south' follows a setting, but collectors come first"
  "meter well north wrap=2 buffer=1 wrap=2" => "the setting 'wrap' is repeated"
  "meter well north round=2"                => "expected buffer, interval or wrap, but found 'round=2'"
  "meter well north buffer="                => "buffer must be a whole number in its range, but is ''"
  "meter well north wrap=1.5"               => "wrap must be a whole number in its range, but is '1.5'"
  "meter well north buffer=0"               => "buffer must be 1 to 1000000000"
  "meter well north interval=1000000001"    => "interval must be 1 to 1000000000"
  "meter well north wrap=0"                 => "wrap must be 1 to 4294967296"
  "meter well north wrap=4294967297"        => "wrap must be 1 to 4294967296"
  "down pump 0 1000000000"                  => "accepted"
  "down north 1"                            => "expected down NODE FROM TO"
  "down north 1 2 3"                        => "expected down NODE FROM TO"
  "down late 1 2"                           => "'late' isn't declared on an earlier line"
  "down north 30 30"                        => "FROM must be less than TO"
  "down north 31 30"                        => "FROM must be less than TO"
  "down north -1 30"                        => "FROM must be 0 to 1000000000"
  "down north 1 1000000001"                 => "TO must be 0 to 1000000000"
  "down north 1 end"                        => "TO must be a whole number in its range, but is 'end'"
  "cut pump north 0 1"                      => "accepted"
  "cut north pump 0 1"                      => "accepted"
  "cut south north 0 1"                     => "accepted"
  "cut north 0 1"                           => "expected cut A B FROM TO"
  "cut north south 0 1 2"                   => "expected cut A B FROM TO"
  "cut north late 0 1"                      => "'late' isn't declared on an earlier line"
  "cut north south 1 1"                     => "FROM must be less than TO"
  "read pump 0"                             => "accepted"
  "read pump 1000000000"                    => "accepted"
  "read"                                    => "expected read METER TICK"
  "read pump"                               => "expected read METER TICK"
  "read pump 1 2"                           => "expected read METER TICK"
  "read north 1"                            => "'north' isn't a meter"
  "read well 1"                             => "'well' isn't declared on an earlier line"
  "read pump -1"                            => "TICK must be 0 to 1000000000"
  "read pump 1000000001"                    => "TICK must be 0 to 1000000000"
  "read pump noon"                          => "TICK must be a whole number in its range, but is 'noon'"
}

test "only a link that the site has can be cut" {
  (a, b) = each(("pump", "south"), ("south", "pump"), ("north", "north"), ("pump", "pump"))
  expect problem_with("cut {a} {b} 0 1")
    == "'{a}' and '{b}' aren't two different collectors, or a meter and one that hears it"
  expect parse("collector c\nmeter a c\nmeter b c\ncut a b 0 1", usual) fails :on_line(4, _)
}

test "a booking goes to the meter that it names, even one that's called read" {
  text = "collector c\nmeter a c\nread a 9\nmeter read c\nmeter b c\nread read 7\nread a 3"
  expect parse(text, usual).meters.map(meter => meter.bookings) == [[9, 3], [7], []]
}

test "a site needs a meter" {
  expect parse(each("", "# meter pump north", "collector north\n"), usual) fails :no_meter
}

// Reads the file that `--site` names. README.md describes it.
import ./counter { Counter }
import ./meter { Design }
import ./ranges { Tick, max_count, max_counter_size, max_run_length }
import ./site { Incident, Node, Site, SiteMeter, Target }

const blanks = ascii_set(" \t")
const name_bytes = ascii_set_where(c => c is 'a'..='z' | 'A'..='Z' | '0'..='9' | '-' | '_')

pub type Mistake = on_line(number: Size, problem: Text) | no_meter

pub fn Mistake.message(self) -> Text {
  match self {
    :on_line(number, problem) => "line {number}: {problem}"
    :no_meter => "the site has no meter"
  }
}

// What's wrong with the line that's being read.
type Problem { text: Text }

fn problem(text: Str) -> Problem { Problem { text } }

// What the lines so far have said.
type Reader {
  defaults: Design,
  site: Site = Site { meters: [], collector_count: 0 },
  nodes: Map<Text, Node> = Map(),      // By name.
  hearing: Set<(Size, Size)> = Set(),  // Each meter, with each collector that hears it.
}

// A meter has the settings in `defaults` that its line doesn't give.
pub fn parse(text: Str, defaults: Design) -> Site {
  var reader = Reader { defaults }
  for index, line in text.lines() {
    (statement, _) = line.cut('#')
    words = statement.split_in(blanks).filter(word => not word.is_empty())
    reader.read_line(words) catch e { fail Mistake.on_line(index + 1, e.text) }
  }

  if reader.site.meters.is_empty() { fail Mistake.no_meter }
  reader.site
}

fn Reader.read_line(edit self, words: [Str]) {
  match words {
    [] => {}
    ["collector", name] => {
      @declare(name, :collector(@site.collector_count))
      @site.collector_count += 1
    }
    ["collector", ..] => fail problem("expected collector NAME")
    ["meter", name, _, ..] => @read_meter(name, words[2..])
    ["meter", ..] => fail problem("expected meter NAME COLLECTOR... [SETTING=N]...")
    ["down", name, from, to] => @add_incident(:node(@find(name)), from, to)
    ["down", ..] => fail problem("expected down NODE FROM TO")
    ["cut", a, b, from, to] => @add_incident(@find_link(a, b), from, to)
    ["cut", ..] => fail problem("expected cut A B FROM TO")
    ["read", name, tick] => @add_booking(name, tick)
    ["read", ..] => fail problem("expected read METER TICK")
    [word, ..] => fail problem("expected collector, meter, down, cut or read, but found '{word}'")
  }
}

fn Reader.declare(edit self, name: Str, node: Node) {
  if not name.bytes.all(byte => name_bytes.has(byte)) {
    fail problem("'{name}' isn't a name, which has only ASCII letters, digits, - and _")
  }

  if @nodes.has(name) { fail problem("'{name}' is already declared") }
  @nodes[name] = node
  @site.names[node] = name
}

fn Reader.find(self, name: Str) -> Node {
  @nodes.get(name) else fail problem("'{name}' isn't declared on an earlier line")
}

fn Reader.find_link(self, a: Str, b: Str) -> Target {
  ends = (@find(a), @find(b))
  is_link = match ends {
    (:collector(one), :collector(other)) => one != other
    (:meter(meter), :collector(collector)) | (:collector(collector), :meter(meter)) =>
      @hearing.has((meter, collector))
    (:meter(_), :meter(_)) => false
  }

  if not is_link {
    fail problem(
      "'{a}' and '{b}' aren't two different collectors, or a meter and one that hears it"
    )
  }

  :link(ends.0, ends.1)
}

fn Reader.read_meter(edit self, name: Str, words: [Str]) {
  seats = words.find_where(word => word.has('=')) else words.size
  if seats == 0 {
    fail problem("a meter needs a collector before its settings")
  }

  var collectors = Set<Size>()
  for word in words[..seats] {
    :collector(collector) = @find(word) else fail problem("'{word}' isn't a collector")
    if collectors.has(collector) { fail problem("the collector '{word}' is repeated") }
    collectors.add(collector)
  }

  design = read_settings(words[seats..], @defaults)
  meter = @site.meters.size
  @declare(name, :meter(meter))
  for collector in collectors { @hearing.add((meter, collector)) }
  @site.meters.push(SiteMeter { design, heard_by: collectors.keys() })
}

fn Reader.add_incident(edit self, target: Target, from: Str, to: Str) {
  incident = Incident { target, from: read_tick("FROM", from), to: read_tick("TO", to) }
  if incident.from >= incident.to { fail problem("FROM must be less than TO") }
  @site.incidents.push(incident)
}

fn Reader.add_booking(edit self, name: Str, tick: Str) {
  :meter(meter) = @find(name) else fail problem("'{name}' isn't a meter")
  @site.meters[meter].bookings.push(read_tick("TICK", tick))
}

fn read_settings(words: [Str], defaults: Design) -> Design {
  var design = defaults, given = Set<Text>()
  for word in words {
    (setting, some(value)) =
      word.cut('=') else fail problem("'{word}' follows a setting, but collectors come first")
    if given.has(setting) { fail problem("the setting '{setting}' is repeated") }
    given.add(setting)
    match setting {
      "buffer" => design.capacity = read_number(setting, value, 1, max_count)
      "interval" => design.interval = read_number(setting, value, 1, max_count)
      "wrap" => design.counter = Counter { size: read_number(setting, value, 1, max_counter_size) }
      else => fail problem("expected buffer, interval or wrap, but found '{word}'")
    }
  }

  design
}

fn read_tick(what: Str, word: Str) -> Tick { read_number(what, word, 0, max_run_length) }

fn read_number(what: Str, word: Str, low: Int, high: Int) -> Int {
  number =
    word.to_int() else fail problem("{what} must be a whole number in its range, but is '{word}'")
  if number < low or number > high { fail problem("{what} must be {low} to {high}") }
  number
}

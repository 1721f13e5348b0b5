// Random digs, in which the server has to agree with a plain model. The model puts a tag on every
// number, and shares no code with the ledger.
import server/scenarios { set_disk_fault }
import ./drawn { Count, DrawnNumber, DrawnRange, DrawnTrench, numbers_from }
import ./helpers {
  connect, cut_power_and_restart, output_of, refusal_of, send, while_stopped, with_server,
}

with scenarios

// ## Steps

// With so few tablets, keys and numbers, random steps often meet.
type Caller = north | south
type DrawnKey = a | b | c
type LowNumber = Int where 1 <= it <= 12  // A return that starts here is likelier to be in a lease.

type Step =
  | request(Caller, DrawnKey, Count)
  | request_in(Caller, DrawnKey, Count, DrawnTrench)
  | request_or_fewer(Caller, DrawnKey, Count, DrawnTrench)
  | acknowledge(Caller, DrawnKey)
  | give_back(Caller, DrawnKey, LowNumber, Count)
  | set_aside(DrawnRange)
  | start_at(DrawnNumber)
  | power_cut

// Whether a dig that has only the main sequence, and never skips ahead, takes this step. Half do.
fn Step.is_basic(self) -> Bool {
  match self {
    :request(_, _, _) | :acknowledge(_, _) | :give_back(_, _, _, _) | :power_cut => true
    :request_in(_, _, _, _) | :request_or_fewer(_, _, _, _) | :set_aside(_) | :start_at(_) => false
  }
}

// A dig with no trench filters these. With a `where` on its steps, it would be drawn much shorter.
type Steps = List<Step> where it.size <= 60
type DrawnRanges = List<DrawnRange> where it.size <= 5

// ## The model

data Tag {
  owner: Caller,
  key: DrawnKey,
  trench: DrawnTrench?,
  asked_for: Count,
  is_acknowledged: Bool = false,
  is_returned: Bool = false,
}

type Model {
  tags: Map<Int, Tag> = Map(),    // one for each number that was ever offered
  ranges: List<DrawnRange> = [],  // in numerical order
  next: Int = 1,                  // the main sequence's
  floor: Int = 1,                 // what start-at last gave
}

fn Model.tag(self, n: Int) -> Tag { @tags.get(n) else panic("that number wasn't offered") }

fn Model.numbers_of(self, owner: Caller, key: DrawnKey) -> List<Int> {
  @tags.keys().filter(n => @tag(n).owner == owner and @tag(n).key == key)
}

fn Model.is_set_aside(self, n: Int) -> Bool { @ranges.any(range => range.numbers().has(n)) }

fn Model.left_in(self, range: DrawnRange) -> List<Int> {
  range.numbers().filter(n => n >= @floor and not @tags.has(n))
}

fn Model.describe(self, owner: Caller, key: DrawnKey) -> Text {
  held = @numbers_of(owner, key)
  returned = held.filter(n => @tag(n).is_returned)
  var standing = "offered", runs = ""
  if @tag(held[0]).is_acknowledged { standing = "acknowledged" }
  if returned == held { standing = "returned" }
  for n in returned {
    if not returned.has(n - 1) {
      runs.add(if runs == "" { "{n}" } else { ",{n}" })
    }

    if not returned.has(n + 1) { runs.add("-{n}") }
  }

  if runs == "" { runs = "none" }
  fifth_word = if @tag(held[0]).trench is some(trench) { " {trench.name}" } else { "" }
  "{key.name} {held[0]}-{held[held.size - 1]} {standing} {runs}{fifth_word}"
}

fn Model.request(
  edit self,
  owner: Caller,
  key: DrawnKey,
  count: Count,
  trench: DrawnTrench?,
  or_fewer: Bool = false,
) -> Text {
  held = @numbers_of(owner, key)
  tag = Tag { owner, key, trench, asked_for: count }
  if not held.is_empty() {
    is_same_count = held.size == count or (or_fewer and @tag(held[0]).asked_for == count)
    if not is_same_count or @tag(held[0]).trench != trench { return "ERR key_reused" }
  } else if trench is not none {
    own = @ranges.filter(range => some(range.trench) == trench)
    if own.is_empty() { return "ERR no_trench" }

    // This is what a tablet would do without the word: try ever smaller counts.
    var size: Int = count
    while or_fewer and size > 1 and own.all(range => @left_in(range).size < size) { size -= 1 }
    source = own.first_where(range => @left_in(range).size >= size) else return "ERR exhausted"
    for n in @left_in(source).first_items(size) { @tags[n] = tag }
  } else {
    while numbers_from(@next, count).any(n => @is_set_aside(n)) { @next += 1 }
    for n in numbers_from(@next, count) { @tags[n] = tag }
    @next += count
  }

  "OK {@describe(owner, key)}"
}

fn Model.acknowledge(edit self, owner: Caller, key: DrawnKey) -> Text {
  held = @numbers_of(owner, key)
  if held.is_empty() { return "ERR no_lease" }
  for n in held { @tags[n] = Tag { ..@tag(n), is_acknowledged: true } }
  "OK {@describe(owner, key)}"
}

fn Model.give_back(edit self, owner: Caller, key: DrawnKey, unused: [Int]) -> Text {
  held = @numbers_of(owner, key)
  if held.is_empty() { return "ERR no_lease" }
  if not unused.all(n => held.has(n)) { return "ERR outside_block" }
  for n in unused { @tags[n] = Tag { ..@tag(n), is_returned: true } }
  "OK {@describe(owner, key)}"
}

fn Model.list(self, owner: Caller) -> Text {
  keys = DrawnKey.all.filter(key => not @numbers_of(owner, key).is_empty())
  "OK {keys.size} end" + keys.map(key => "\n{@describe(owner, key)}").join("")
}

fn Model.trenches(self) -> Text {
  lines = @ranges.map(range => "\n{range.trench.name} {range.ends()} {@left_in(range).size}")
  "OK {lines.size} end" + lines.join("")
}

fn Model.trench_line(self, range: DrawnRange) -> Text {
  "trench {range.trench.name} has {range.ends()}, with {@left_in(range).size} left\n"
}

// This and the next return what the command prints, or none if it's refused.
fn Model.set_aside(edit self, range: DrawnRange) -> Text? {
  if not @ranges.has(range) {
    if range.first < @next or range.numbers().any(n => @is_set_aside(n)) { return none }
    @ranges.push(range)
    @ranges.sort_by(other => other.first)
  }

  @trench_line(range)
}

fn Model.start_at(edit self, first: Int) -> Text? {
  if first < @next { return none }
  losers = @ranges.filter(range => @left_in(range).any(n => n < first))
  @next = first
  @floor = first
  if @ranges.is_empty() { return "the next block starts at {first}\n" }
  "no new block starts below {first}\n" + losers.map(range => @trench_line(range)).join("")
}

data Exchange { caller: Caller, line: Text, reply: Text }

// Takes a tablet's step, and returns its command and the right reply. Other steps have neither.
fn Model.apply(edit self, step: Step) -> Exchange? {
  match step {
    :request(caller, key, count) => Exchange {
      caller,
      line: "REQUEST {key.name} {count}",
      reply: @request(caller, key, count, none),
    }
    :request_in(caller, key, count, trench) => Exchange {
      caller,
      line: "REQUEST {key.name} {count} {trench.name}",
      reply: @request(caller, key, count, trench),
    }
    :request_or_fewer(caller, key, count, trench) => Exchange {
      caller,
      line: "REQUEST {key.name} {count} {trench.name} or-fewer",
      reply: @request(caller, key, count, trench, or_fewer: true),
    }
    :acknowledge(caller, key) => Exchange {
      caller,
      line: "ACK {key.name}",
      reply: @acknowledge(caller, key),
    }
    :give_back(caller, key, first, count) => Exchange {
      caller,
      line: "RETURN {key.name} {first}-{first + count - 1}",
      reply: @give_back(caller, key, numbers_from(first, count)),
    }
    :power_cut | :set_aside(_) | :start_at(_) => none
  }
}

// ## The server against the model

fn expect_output(action: Str, right: Text?) {
  while_stopped(() => {
    if right is some(output) { expect output_of(action) == output } else { _ = refusal_of(action) }
  })
}

fn expect_same_lists(model: Model) {
  for caller in Caller.all { expect send(caller.name, "LIST") == model.list(caller) }
  expect send("north", "TRENCHES") == model.trenches()
}

// Takes the steps on the server and on a new model, which have to agree. Returns the model. As on
// most digs, some ranges can be set aside before the digging starts.
fn play(first_ranges: [DrawnRange], steps: [Step]) -> Model {
  var model = Model {}
  for step in first_ranges.map(range => Step.set_aside(range)) + steps {
    if model.apply(step) is some(right) {
      expect send(right.caller.name, right.line) == right.reply
    } else if step is :set_aside(range) {
      expect_output("trench {range.trench.name} {range.ends()}", model.set_aside(range))
    } else if step is :start_at(first) {
      expect_output("start-at {first}", model.start_at(first))
    } else {
      cut_power_and_restart()
    }

    expect_same_lists(model)
  }

  model
}

test "the server agrees with a tag on every number" (steps: Steps) {
  with_server(() => { _ = play([], steps.filter(step => step.is_basic())) })
}

test "with trenches, the server agrees with a tag on every number" (
  ranges: DrawnRanges,
  steps: Steps,
) {
  with_server(() => { _ = play(ranges, steps) })
}

type Trouble = full | full_since_restart | failing | stalled

// Leaves the server unable to save, with a new request of south's turned away or still waiting.
fn stop_saving(trouble: Trouble) {
  set_disk_fault(match trouble {
    :full | :full_since_restart => :full
    :failing => :error
    :stalled => :slow(1h)
  })

  if trouble == :full_since_restart { cut_power_and_restart() }
  connect("unlucky", "south")
  expect send("unlucky", "REQUEST unsaved 5")
    == if trouble == :stalled { "" } else { "ERR try_again" }
}

fn expect_usual_answers(first_ranges: [DrawnRange], steps: [Step], trouble: Trouble) {
  with_server(() => {
    model = play(first_ranges, steps)
    stop_saving(trouble)
    for step in steps {
      var after = copy model
      if after.apply(step) is some(right) and after == model {
        expect send(right.caller.name, right.line) == right.reply
      }
    }

    expect_same_lists(model)
  })
}

test "while nothing can be saved, every command that changes nothing gets its usual answer" (
  steps: Steps,
  trouble: Trouble,
) {
  expect_usual_answers([], steps.filter(step => step.is_basic()), trouble)
}

test "while nothing can be saved, so do TRENCHES and a trench's repeats and refusals" (
  ranges: DrawnRanges,
  steps: Steps,
  trouble: Trouble,
) {
  expect_usual_answers(ranges, steps, trouble)
}

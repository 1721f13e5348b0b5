// Random digs, in which the server has to agree with a plain model. The model puts a tag on every
// number, and shares no code with the ledger.
import server/scenarios { set_disk_fault }
import ./drawn { Count, Pit, Plot, Spot, numbers_from }
import ./helpers {
  connect, cut_power_and_restart, output_of, refusal_of, send, while_stopped, with_server,
}

with scenarios

// ## Steps

// With so few tablets, keys and numbers, random steps often meet.
type Caller = north | south
type Label = a | b | c
type Low = Int where 1 <= it <= 12

type Step =
  | request(Caller, Label, Count)
  | acknowledge(Caller, Label)
  | give_back(Caller, Label, Low, Count)
  | power_cut

type Steps = List<Step> where it.size <= 24

type DigStep =
  | usual(Step)
  | request_in(Caller, Label, Count, Pit)
  | request_or_fewer(Caller, Label, Count, Pit)
  | set_aside(Plot)
  | start_at(Spot)

type DigSteps = List<DigStep> where it.size <= 24
type Plots = List<Plot> where it.size <= 5

// ## The model

data Tag {
  owner: Caller,
  key: Label,
  pit: Pit?,
  asked_for: Count,
  is_acknowledged: Bool = false,
  is_returned: Bool = false,
}

type Model {
  tags: Map<Int, Tag> = Map(),  // one for each number that was ever offered
  plots: List<Plot> = [],       // in numerical order
  next: Int = 1,                // the main sequence's
  floor: Int = 1,               // what start-at last gave
}

fn Model.tag(self, n: Int) -> Tag { @tags.get(n) else panic("that number wasn't offered") }

fn Model.numbers_of(self, owner: Caller, key: Label) -> List<Int> {
  @tags.keys().filter(n => @tag(n).owner == owner and @tag(n).key == key)
}

fn Model.is_set_aside(self, n: Int) -> Bool { @plots.any(plot => plot.numbers().has(n)) }

fn Model.left_in(self, plot: Plot) -> List<Int> {
  plot.numbers().filter(n => n >= @floor and not @tags.has(n))
}

fn Model.describe(self, owner: Caller, key: Label) -> Text {
  held = @numbers_of(owner, key)
  returned = held.filter(n => @tag(n).is_returned)
  var standing = "offered", runs = ""
  if @tag(held[0]).is_acknowledged { standing = "acknowledged" }
  if returned == held { standing = "returned" }
  for n in returned {
    if not returned.has(n - 1) {
      runs.add(if runs == "" { "{n}" } else { ",{n}" })
    }

    if not returned.has(n + 1) { runs.add("-{n}") }
  }

  if runs == "" { runs = "none" }
  fifth_word = if @tag(held[0]).pit is some(pit) { " {pit.name}" } else { "" }
  "{key.name} {held[0]}-{held[held.size - 1]} {standing} {runs}{fifth_word}"
}

fn Model.request(
  edit self,
  owner: Caller,
  key: Label,
  count: Count,
  pit: Pit?,
  or_fewer: Bool = false,
) -> Text {
  held = @numbers_of(owner, key)
  tag = Tag { owner, key, pit, asked_for: count }
  if not held.is_empty() {
    is_same_count = held.size == count or (or_fewer and @tag(held[0]).asked_for == count)
    if not is_same_count or @tag(held[0]).pit != pit { return "ERR key_reused" }
  } else if pit is not none {
    own = @plots.filter(plot => some(plot.pit) == pit)
    if own.is_empty() { return "ERR no_trench" }

    // This is what a tablet would do without the word: try ever smaller counts.
    var size: Int = count
    while or_fewer and size > 1 and own.all(plot => @left_in(plot).size < size) { size -= 1 }
    source = own.first_where(plot => @left_in(plot).size >= size) else return "ERR exhausted"
    for n in @left_in(source).first_items(size) { @tags[n] = tag }
  } else {
    while numbers_from(@next, count).any(n => @is_set_aside(n)) { @next += 1 }
    for n in numbers_from(@next, count) { @tags[n] = tag }
    @next += count
  }

  "OK {@describe(owner, key)}"
}

fn Model.acknowledge(edit self, owner: Caller, key: Label) -> Text {
  held = @numbers_of(owner, key)
  if held.is_empty() { return "ERR no_lease" }
  for n in held { @tags[n] = Tag { ..@tag(n), is_acknowledged: true } }
  "OK {@describe(owner, key)}"
}

fn Model.give_back(edit self, owner: Caller, key: Label, unused: [Int]) -> Text {
  held = @numbers_of(owner, key)
  if held.is_empty() { return "ERR no_lease" }
  if not unused.all(n => held.has(n)) { return "ERR outside_block" }
  for n in unused { @tags[n] = Tag { ..@tag(n), is_returned: true } }
  "OK {@describe(owner, key)}"
}

fn Model.list(self, owner: Caller) -> Text {
  keys = Label.all.filter(key => not @numbers_of(owner, key).is_empty())
  "OK {keys.size} end" + keys.map(key => "\n{@describe(owner, key)}").join("")
}

fn Model.trenches(self) -> Text {
  lines = @plots.map(plot => "\n{plot.pit.name} {plot.ends()} {@left_in(plot).size}")
  "OK {lines.size} end" + lines.join("")
}

fn Model.trench_line(self, plot: Plot) -> Text {
  "trench {plot.pit.name} has {plot.ends()}, with {@left_in(plot).size} left\n"
}

// This and the next return what the command prints, or none if it's refused.
fn Model.set_aside(edit self, plot: Plot) -> Text? {
  if not @plots.has(plot) {
    if plot.first < @next or plot.numbers().any(n => @is_set_aside(n)) { return none }
    @plots.push(plot)
    @plots.sort_by(each_plot => each_plot.first)
  }

  @trench_line(plot)
}

fn Model.start_at(edit self, first: Int) -> Text? {
  if first < @next { return none }
  losers = @plots.filter(plot => @left_in(plot).any(n => n < first))
  @next = first
  @floor = first
  if @plots.is_empty() { return "the next block starts at {first}\n" }
  "no new block starts below {first}\n" + losers.map(plot => @trench_line(plot)).join("")
}

data Exchange { caller: Caller, line: Text, reply: Text }

// Takes a tablet's step, and returns its command and the right reply. Other steps have neither.
fn Model.apply(edit self, step: DigStep) -> Exchange? {
  match step {
    :usual(:request(caller, key, count)) => Exchange {
      caller,
      line: "REQUEST {key.name} {count}",
      reply: @request(caller, key, count, none),
    }
    :request_in(caller, key, count, pit) => Exchange {
      caller,
      line: "REQUEST {key.name} {count} {pit.name}",
      reply: @request(caller, key, count, pit),
    }
    :request_or_fewer(caller, key, count, pit) => Exchange {
      caller,
      line: "REQUEST {key.name} {count} {pit.name} or-fewer",
      reply: @request(caller, key, count, pit, or_fewer: true),
    }
    :usual(:acknowledge(caller, key)) => Exchange {
      caller,
      line: "ACK {key.name}",
      reply: @acknowledge(caller, key),
    }
    :usual(:give_back(caller, key, first, count)) => Exchange {
      caller,
      line: "RETURN {key.name} {first}-{first + count - 1}",
      reply: @give_back(caller, key, numbers_from(first, count)),
    }
    :usual(:power_cut) | :set_aside(_) | :start_at(_) => none
  }
}

// ## The server against the model

fn expect_output(action: Str, right: Text?) {
  while_stopped(() => {
    if right is some(output) { expect output_of(action) == output } else { _ = refusal_of(action) }
  })
}

fn expect_same_lists(model: Model) {
  for caller in Caller.all { expect send(caller.name, "LIST") == model.list(caller) }
  expect send("north", "TRENCHES") == model.trenches()
}

// Takes the steps on the server and on a new model, which have to agree. Returns the model.
fn play(steps: [DigStep]) -> Model {
  var model = Model {}
  for step in steps {
    if model.apply(step) is some(right) {
      expect send(right.caller.name, right.line) == right.reply
    } else if step is :set_aside(plot) {
      expect_output("trench {plot.pit.name} {plot.ends()}", model.set_aside(plot))
    } else if step is :start_at(first) {
      expect_output("start-at {first}", model.start_at(first))
    } else {
      cut_power_and_restart()
    }

    expect_same_lists(model)
  }

  model
}

fn without_trenches(steps: Steps) -> List<DigStep> { steps.map(step => DigStep.usual(step)) }

// Most of a dig's ranges are set aside before the digging starts.
fn with_trenches(plots: Plots, steps: DigSteps) -> List<DigStep> {
  plots.map(plot => DigStep.set_aside(plot)) + steps
}

test "the server agrees with a tag on every number" (steps: Steps) {
  with_server(() => { _ = play(without_trenches(steps)) })
}

test "with trenches, the server agrees with a tag on every number" (plots: Plots, steps: DigSteps) {
  with_server(() => { _ = play(with_trenches(plots, steps)) })
}

type Trouble = full | full_since_restart | failing | stalled

// Leaves the server unable to save, with a new request of south's turned away or still waiting.
fn stop_saving(trouble: Trouble) {
  set_disk_fault(match trouble {
    :full | :full_since_restart => :full
    :failing => :error
    :stalled => :slow(1h)
  })

  if trouble == :full_since_restart { cut_power_and_restart() }
  connect("unlucky", "south")
  expect send("unlucky", "REQUEST unsaved 5")
    == if trouble == :stalled { "" } else { "ERR try_again" }
}

fn expect_usual_answers(steps: [DigStep], trouble: Trouble) {
  with_server(() => {
    model = play(steps)
    stop_saving(trouble)
    for step in steps {
      var after = copy model
      if after.apply(step) is some(right) and after == model {
        expect send(right.caller.name, right.line) == right.reply
      }
    }

    expect_same_lists(model)
  })
}

test "while nothing can be saved, every command that changes nothing gets its usual answer" (
  steps: Steps,
  trouble: Trouble,
) {
  expect_usual_answers(without_trenches(steps), trouble)
}

test "while nothing can be saved, so do TRENCHES and a trench's repeats and refusals" (
  plots: Plots,
  steps: DigSteps,
  trouble: Trouble,
) {
  expect_usual_answers(with_trenches(plots, steps), trouble)
}

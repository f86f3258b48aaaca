// Reads a scenario: the terminal, and the moves, jobs and crashes to put it through.
import unicode
import ./jobs { Job, JobId, are_last_steps, are_linked, is_chain, only_steps_wait }
import ./simulation { Crash, Request, Script }
import ./terminal { Container, Layout, Millis, Order, Place, RequestId, Site, Stack }

// Each list of names is indexed by the number that the script uses.
pub data Scenario {
  script: Script,
  nodes: List<Text>,
  places: List<Text>,
  containers: List<Text>,
  jobs: List<Job> = [],
}

// Each container starts in exactly one place, and each stack starts on a node and within its limit.
pub spec fn is_valid_start(sites: [Site], node_count: Int, container_count: Int) -> Bool {
  (every site in sites { site.owner < node_count and site.start.size <= site.limit })
    and every container: Container {
      sites.sum(site => site.start.count_of(container)) == Int(container < container_count)
    }
}

// Each is a first attempt with a number of its own, for a container and a place that exist. None is
// due before its time.
pub spec fn are_valid(requests: [Request], container_count: Int, place_count: Int) -> Bool {
  every number, request in requests {
    request.order.request == number
      and request.order.attempt == 1
      and request.order.container < container_count
      and request.order.to < place_count
      and if request.order.deadline is some(deadline) { request.at <= deadline }
  }
}

pub spec fn Scenario.is_valid(self) -> Bool {
  layout = @script.layout
  layout.node_count == @nodes.size > 0
    and layout.sites.size == @places.size
    and is_valid_start(layout.sites, @nodes.size, @containers.size)
    and are_valid(@script.requests, @containers.size, @places.size)
    and are_linked(@jobs, @script.requests)
    and every crash in @script.crashes { crash.node < @nodes.size }
}

// `parse` fills in the line that it was reading, unless the mistake is above that and has its own.
// A mistake in the scenario as a whole has none.
pub data Mistake { line: Int? = none, message: Text }

// Numbers the names of one kind, in the order that they're declared.
type Names { kind: Text, numbers: Map<Text, Size> = Map() }
  claim every _, number in @numbers { number < @numbers.size }

fn Names.declare(edit self, name: Str) -> Size {
  claim if succeeds { result == old @numbers.size and @numbers.size == result + 1 }

  if name.chars.any(char => char.is_unsafe_to_print()) {
    fail Mistake { message: "the name of a {@kind} has a control character" }
  }

  if @numbers.has(name) {
    fail Mistake { message: "there's already a {@kind} called {name}" }
  }

  number = @numbers.size
  @numbers[name] = number
  number
}

fn Names.find(self, name: Str) -> Size {
  @numbers.get(name) else fail Mistake { message: "no {@kind} called {name} has been declared" }
}

// The job whose steps are being read. They're the requests from `first` on.
data Draft { line: Int, at: Millis, name: Text, after: List<JobId>, first: RequestId }

type Reader {
  nodes: Names = Names { kind: "node" },
  places: Names = Names { kind: "stack" },
  containers: Names = Names { kind: "container" },
  job_names: Names = Names { kind: "job" },
  sites: List<Site> = [],
  requests: List<Request> = [],
  crashes: List<Crash> = [],
  jobs: List<Job> = [],
  draft: Draft? = none,
}

// A line that's refused may leave this false, but then the reader isn't used again.
spec fn Reader.is_valid(self) -> Bool {
  @sites.size == @places.numbers.size
    and is_valid_start(@sites, @nodes.numbers.size, @containers.numbers.size)
    and are_valid(@requests, @containers.numbers.size, @sites.size)
    and @is_linked()
    and every crash in @crashes { crash.node < @nodes.numbers.size }
}

spec fn Reader.is_linked(self) -> Bool {
  (every job in @jobs { job.is_linked(@jobs, @requests) }) and match @draft {
    none =>
      @job_names.numbers.size == @jobs.size and only_steps_wait(@jobs, @requests, @requests.size)
    some(draft) => @job_names.numbers.size == @jobs.size + 1 and draft.is_linked(@jobs, @requests)
  }
}

spec fn Draft.is_linked(self, above: [Job], requests: [Request]) -> Bool {
  @first <= requests.size
    and (every number in @after { above.get(Int(number)) is some(job) and job.last < @first })
    and only_steps_wait(above, requests, @first)
    and is_chain(requests, @first, requests.size)
    and if requests.get(@first) is some(step) { are_last_steps(step.order.after, @after, above) }
}

pub fn parse(text: Str) -> Scenario {
  claim if succeeds { result.is_valid() }

  // No container can get into two places under two numbers.
  claim if succeeds {
    every later in 0..result.containers.size {
      every earlier in 0..later { result.containers[earlier] != result.containers[later] }
    }
  }

  var reader = Reader {}
  for index, line in lines_of(text.trim_prefix("\u{feff}")) {
    invariant reader.is_valid()

    reader.read(words_of(line), index + 1) catch mistake {
      fail Mistake { line: mistake.line else (index + 1), message: mistake.message }
    }
  }

  reader.end_job()
  node_count = reader.nodes.numbers.size
  if node_count == 0 {
    fail Mistake { message: "a scenario needs at least one node" }
  }

  Scenario {
    script: Script {
      layout: Layout { node_count, sites: reader.sites },
      requests: reader.requests,
      crashes: reader.crashes,
    },
    nodes: reader.nodes.numbers.keys(),
    places: reader.places.numbers.keys(),
    containers: reader.containers.numbers.keys(),
    jobs: reader.jobs,
  }
}

// A line ends at LF, CR LF or a lone CR.
fn lines_of(text: Str) -> List<Str> { text.lines().flat_map(line => line.split('\r').list()) }

const unclear_endings = ["\u{85}", "\u{2028}", "\u{2029}"]

// A # inside a word could be part of a name or begin a comment, and a wrong guess would lose or
// invent containers.
fn words_of(line: Str) -> List<Str> {
  if unclear_endings.any(ending => line.contains(ending)) {
    fail Mistake {
      message: "editors disagree on whether U+0085, U+2028 or U+2029 ends a line, so none is allowed",
    }
  }

  (statement, comment) = line.cut('#')
  words = unicode.words(statement)
  if comment is not none and words.last() is some(last) and statement.ends_with(last) {
    fail Mistake { message: "a name can't have a #, and a comment needs a space before it" }
  }

  words
}

fn Reader.read(edit self, words: [Str], line: Int) {
  claim if succeeds and (old self).is_valid() { @is_valid() }

  if words.first() is some(keyword) and keyword != "move" { @end_job() }
  match words {
    [] => {}
    ["node", name] => _ = @nodes.declare(name)
    ["stack", name, "max", limit] => @add_stack(name, limit, [])
    ["stack", name, "max", limit, "holds", ..] => @add_stack(name, limit, words[5..])
    ["at", time, "move", container, "to", place]
      | ["at", time, "move", container, "to", place, "by", ..] => @add_request(
        @containers.find(container),
        @places.find(place),
        parse_millis(time),
        words[6..],
      )
    ["at", time, "job", name] => @begin_job(line, time, name, [])
    ["at", time, "job", name, "after", _, ..] => @begin_job(line, time, name, words[5..])
    ["at", _, "job", ..] => fail Mistake {
      message: "expected 'at TIME job NAME' or 'at TIME job NAME after JOB...'",
    }
    ["move", container, "to", place] | ["move", container, "to", place, "by", ..] =>
      @add_step(container, place, words[4..])
    ["at", time, "crash", node, "for", outage] => @crashes.push(Crash {
      at: parse_millis(time),
      node: @nodes.find(node),
      outage: parse_millis(outage),
    })
    [first, ..] => fail Mistake { message: "expected {expected_form(first)}" }
  }
}

table expected_form(first_word: Str) -> Str {
  "node"  => "'node NAME'"
  "stack" => "'stack NAME max HEIGHT' or 'stack NAME max HEIGHT holds CONTAINER...'"
  "at"    => "'at TIME move CONTAINER to STACK', 'at TIME job NAME' or 'at TIME crash NODE for TIME'"
  "move"  => "'move CONTAINER to STACK'"
  else    => "a line that begins with node, stack, at or move"
}

fn Reader.add_request(
  edit self,
  container: Container,
  to: Place,
  at: Millis,
  by_clause: [Str],
  take after: List<RequestId> = [],
) {
  deadline = parse_deadline(by_clause, at)
  order = Order { request: @requests.size, container, to, after, deadline }
  @requests.push(Request { at, order })
}

fn Reader.begin_job(edit self, line: Int, time: Str, name: Str, earlier: [Str]) {
  claim if succeeds and (old self).is_valid() and old @draft is none { @is_valid() }

  at = parse_millis(time)

  // These are looked up first, so that a job can't be after itself.
  after = earlier.map(other => JobId(@job_names.find(other)))
  _ = @job_names.declare(name)
  @draft = Draft { line, at, name, after, first: @requests.size }
}

fn Reader.add_step(edit self, container: Str, place: Str, by_clause: [Str]) {
  claim if succeeds and (old self).is_valid() { @is_valid() }

  draft = @draft else fail Mistake { message: "a move outside a job needs 'at TIME' before it" }
  after: List<RequestId> = if @requests.size == draft.first {
    draft.after.map(job => @jobs[Int(job)].last)
  } else {
    [@requests.size - 1]
  }

  @add_request(@containers.find(container), @places.find(place), draft.at, by_clause, after)
}

fn Reader.end_job(edit self) {
  claim @draft is none
  claim if succeeds and (old self).is_valid() { @is_valid() }

  Draft { line, name, after, first, .. } = @draft.take() else return
  if @requests.size == first {
    fail Mistake { line, message: "the job {name} has no steps" }
  }

  @jobs.push(Job { name, after, first, last: @requests.size - 1 })
}

// A stack belongs to the last node that was declared.
fn Reader.add_stack(edit self, name: Str, height: Str, contents: [Str]) {
  claim if succeeds and (old self).is_valid() { @is_valid() }

  owner = Size.of(@nodes.numbers.size - 1)
    else fail Mistake { message: "a stack has to come after its node" }
  limit = parse_height(height) else fail Mistake { message: "{height} isn't a stack's height" }
  if contents.size > limit {
    fail Mistake { message: "{name} holds more than its max of {limit}" }
  }

  if contents.has("-") {
    fail Mistake { message: "a container can't be called -, which is how an empty stack is shown" }
  }

  _ = @places.declare(name)
  var start = Stack()
  spec first = @containers.numbers.size
  for container in contents {
    invariant @containers.numbers.size == first + start.size
    invariant every number: Container {
      start.count_of(number) == Int(first <= number < first + start.size)
    }

    start.push(@containers.declare(container))
  }

  @sites.push(Site { owner, limit, start })
}

fn parse_height(word: Str) -> Size? { Size.of(try word.parse_digits(10)) }

// `by_clause` is the words that follow a move's stack, if there are any.
fn parse_deadline(by_clause: [Str], at: Millis) -> Millis? {
  if by_clause.is_empty() { return none }
  ["by", time] = by_clause else fail Mistake { message: "expected 'by TIME' to end the line" }
  deadline = parse_millis(time)
  if deadline < at {
    fail Mistake { message: "the deadline {deadline} is earlier than the move's time of {at}" }
  }

  deadline
}

fn parse_millis(word: Str) -> Millis {
  if word.parse_digits(10) is some(number) and Millis.of(number) is some(millis) { return millis }
  fail Mistake { message: "{word} isn't a number of milliseconds from 0 to 1000000000000" }
}

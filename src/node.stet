// The rules that each node follows. A step takes one event, changes the node, and lists the
// messages to send. Its writes to the disk come before any of those leave.
import ./attempts { may_begin }
import ./debts { Debts }
import ./desk { Desk }
import ./disk { Disk, began_in_turn, is_new }
import ./finder { Finder }
import ./messages { Envelope, Message, Output }
import ./partition { Decision, Partition, Progress, Reading, Receipt }
import ./questions { Question, Questions }
import ./sequencer { Proposals, Sequencer }
import ./serial { Plan }
import ./terminal { End, Layout, NodeId, Order, Place, are_stamped }
import ./waitlist { Waitlist }
import ./notices { Notices }

pub type Node {
  pub readonly sequencer: Sequencer,
  pub readonly partition: Partition,
  pub readonly desk: Desk,
  pub readonly waitlist: Waitlist,
  finder: Finder,
  questions: Questions = Questions(),
  debts: Debts = Debts(),
  notices: Notices = Notices(),
}
  // It proposes the moves that its desk adopts, and no others.
  claim @sequencer.submitted() == @desk.adopted

  claim @waitlist.scanned <= @sequencer.log.agreed.size
    and @finder.recovered <= @sequencer.log.agreed.size

  // No step is both waiting and begun.
  claim every order: Order {
    if @waitlist.holds(order) { is_new(order, @desk.requests) }
  }

// It has been handed this request, whether or not that has begun.
pub spec fn Node.holds(self, order: Order) -> Bool {
  @desk.requests.has(order) or @waitlist.holds(order)
}

// The plan has the moves that it has logged and the stamps that it has made so far.
pub spec fn Node.fits(self, plan: Plan) -> Bool {
  @sequencer.log.agreed.is_prefix_of(plan.moves) and @partition.fits(plan)
}

pub spec fn Node.follows(self, plan: Plan) -> Bool {
  @partition.follows(plan)
    and @desk.follows(@partition.layout, plan)
    and @waitlist.follows(@partition.layout, plan)
    and began_in_turn(@partition.layout, plan, @desk.requests, @sequencer.log)
}

// It's this node of this terminal, and its partition and waitlist have been given every agreed
// move.
pub spec fn Node.is_ready(self, layout: Layout, me: Int) -> Bool {
  @partition.layout == layout
    and @partition.me == me
    and @sequencer.me == me
    and @sequencer.node_count == layout.node_count
    and @partition.admitted == @sequencer.log.agreed.size
    and @waitlist.is_current(@sequencer.log.agreed.size)
}

// Starts a node, with an empty disk or the one that a crash left. It replays the logged batches on
// the first stacks, and asks at once for all the readings that those need. After a crash it tells
// its peers that it's back.
pub fn Node.start(
  layout: Layout,
  me: NodeId,
  take disk: Disk,
  now: Int,
  edit output: Output,
) -> Node {
  proved require disk.is_sound()
  claim result.desk.requests == old disk.requests
  claim every order: Order { result.holds(order) == (old disk).holds(order) }
  claim result.is_ready(layout, me) and result.sequencer.log == old disk.log
  claim result.finder.recovered == (old disk.log.agreed).size
  claim every all: Proposals {
    if (old disk.log).follows(all, layout.node_count) { result.sequencer.follows(all) }
  }

  claim output.still_agrees(old output)
  claim are_stamped(old disk.stamps, result.partition.stamps, now)
  claim every plan: Plan {
    if result.partition.fits(plan)
        and (old output).follows(layout, plan)
        and (old disk).follows(layout, plan) {
      output.follows(layout, plan) and result.follows(plan)
    }
  }

  var node = Node {
    finder: Finder(layout, me, recovered: disk.log.agreed.size),
    waitlist: Waitlist.recover(disk.waiting, disk.log.agreed),
    desk: Desk.recover(disk.requests, disk.log.proposals),
    sequencer: Sequencer(me, layout.node_count, disk.log),
    partition: Partition(layout, me, disk.stamps),
  }

  if disk.is_from_crash { node.notices.note_restart(me, layout.node_count, now) }
  node.catch_up(now, edit output)
  node.finder.open_backlogs(node.partition)
  node.ask_for_all(edit output)
  node
}

pub fn Node.disk(self) -> Disk {
  claim result.is_sound()
  claim every order: Order { result.holds(order) == @holds(order) }
  claim result.requests == @desk.requests and result.log == @sequencer.log
  claim identical(result.stamps, @partition.stamps)
  claim every plan: Plan {
    if @follows(plan) and @sequencer.log.agreed.is_prefix_of(plan.moves) {
      result.follows(@partition.layout, plan)
    }
  }

  Disk {
    waiting: @waitlist.orders(),
    requests: @desk.requests,
    log: @sequencer.log,
    stamps: @partition.stamps,
    is_from_crash: true,
  }
}

pub fn Node.request(edit self, order: Order, edit output: Output) {
  proved require order.attempt == 1
  proved require every other: Order {
    if @holds(other) { other.request != order.request }
  }

  claim every other: Order { @holds(other) == (other == order or (old self).holds(other)) }
  claim if (old @waitlist).is_current(@sequencer.log.agreed.size) {
    @waitlist.is_current(@sequencer.log.agreed.size)
  }

  claim identical(@sequencer, old @sequencer) and identical(@partition, old @partition)
  claim output.stays_true(old output)
  claim every plan: Plan {
    if (old self).follows(plan) and @sequencer.log.agreed.is_prefix_of(plan.moves) {
      @follows(plan)
    }
  }

  if order.after.is_empty() {
    @begin(order, edit output)
  } else {
    var wanted = List<End>()
    @waitlist.add(order, @sequencer.log.agreed, edit wanted)
    @ask_for_receipts(wanted, edit output)
  }
}

fn Node.begin(edit self, order: Order, edit output: Output) {
  proved require is_new(order, @desk.requests)
  proved require every other: Order {
    if @waitlist.holds(other) { other.request != order.request }
  }

  claim @desk.requests == old @desk.requests + [order] and identical(@waitlist, old @waitlist)
  claim identical(@sequencer, old @sequencer) and identical(@partition, old @partition)
  claim output.stays_true(old output)
  claim every plan: Plan {
    if (old self).follows(plan)
        and may_begin(@partition.layout, plan, order, @sequencer.log.agreed.size) {
      @follows(plan)
    }
  }

  @desk.open(order)
  @ask(:search(order), edit output)
}

pub fn Node.receive(edit self, from: NodeId, message: Message, now: Int, edit output: Output) {
  claim if (old self).is_ready(old @partition.layout, old @sequencer.me) {
    @is_ready(old @partition.layout, old @sequencer.me)
  }

  // Nothing that it has logged ever changes.
  claim (old @desk.requests).is_prefix_of(@desk.requests)
  claim every order: Order { @holds(order) == (old self).holds(order) }
  claim (old @sequencer.log.agreed).is_prefix_of(@sequencer.log.agreed)
  claim every all: Proposals {
    if @sequencer.fits(all) { (old @sequencer).fits(all) }
  }

  claim every all: Proposals {
    if @sequencer.fits(all)
        and (old @sequencer).follows(all)
        and message.agrees_with(all)
        and (old output).agrees_with(all) {
      @sequencer.follows(all) and output.agrees_with(all)
    }
  }

  claim are_stamped(old @partition.stamps, @partition.stamps, now)
  claim every plan: Plan {
    if (old output).follows(@partition.layout, plan)
        and @fits(plan)
        and (old self).follows(plan)
        and message.follows(@partition.layout, plan) {
      output.follows(@partition.layout, plan) and @follows(plan)
    }
  }

  @questions.hear_from(from)
  @debts.hear_from(from)
  match message {
    :ask(question) => if not @answer(from, question, edit output) and @keeps(question) {
      @debts.add(from, question)
    }
    :insist(question) => if not @answer(from, question, edit output) {
      @debts.add(from, question, is_promised: true)
      @send(from, :promise(question, now), edit output)
    }
    :promise(question, made_at) => @questions.take_promise(from, question, made_at)
    :check(question) => if not is_open(question, @desk, @partition, @waitlist) {
      @send(from, :thanks(question, now), edit output)
    }
    :thanks(question, sent_at) => @debts.take_thanks(from, question, sent_at)
    :found(move) => if @desk.adopt(move) { @sequencer.submit(move) }
    :want_part(slot) => if @sequencer.recall(slot.epoch) is some(part) {
      @send(from, :part(part), edit output)
    }
    :part(part) => @sequencer.receive(part)
    :reading(reading) => {
      var progress = Progress {}
      @partition.receive(reading, now, edit progress)
      @follow_up(progress, now, edit output)
    }
    :receipt(receipt) => @take_receipt(receipt, edit output)
    :restarted => {
      @questions.void_promises(from, now)
      @send(from, :welcome(now), edit output)
    }
    :welcome(heard_at) => @notices.take_welcome(from, heard_at)
  }

  if @sequencer.agree() { @catch_up(now, edit output) }
  if @sequencer.propose() is some(part) { @broadcast(:part(part), edit output) }
}

// Sends the answer and returns true, if it has one.
fn Node.answer(self, asker: NodeId, question: Question, edit output: Output) -> Bool {
  message: Message = match question {
    :search(order) => :found(@finder.find(order, @partition) else return false)
    :reading(topic) => :reading(@partition.reading(topic) else return false)
    :receipt(end) => :receipt(@partition.receipt(end) else return false)
  }

  @send(asker, message, edit output)
  true
}

// Whether it keeps a question that it can't answer yet.
fn Node.keeps(self, question: Question) -> Bool {
  match question {
    :search(_) => @finder.has_backlog()
    :reading(_) => false  // It's sent anyway, as soon as it's taken.
    :receipt(_) => true
  }
}

// Begins the steps that were only waiting for this.
fn Node.take_receipt(edit self, receipt: Receipt, edit output: Output) {
  claim (old @desk.requests).is_prefix_of(@desk.requests)
  claim every order: Order { @holds(order) == (old self).holds(order) }
  claim if (old @waitlist).is_current(@sequencer.log.agreed.size) {
    @waitlist.is_current(@sequencer.log.agreed.size)
  }

  claim identical(@sequencer, old @sequencer) and identical(@partition, old @partition)
  claim output.stays_true(old output)
  claim every plan: Plan {
    if (old self).follows(plan) and receipt.is_true(@partition.layout, plan) { @follows(plan) }
  }

  released = @waitlist.receive(receipt)
  for at, order in released {
    invariant @desk.requests == old @desk.requests + released[..at]
    invariant every plan: Plan {
      if (old self).follows(plan) and receipt.is_true(@partition.layout, plan) { @follows(plan) }
    }

    @begin(order, edit output)
  }
}

// Sends again whatever may have been lost. Its timer calls this for as long as it `needs_retry`.
pub fn Node.retry(edit self, now: Int, edit output: Output) {
  claim identical(@sequencer, old @sequencer) and identical(@partition, old @partition)
  claim output.still_agrees(old output)
  claim every plan: Plan {
    if (old output).follows(@partition.layout, plan) and (old self).follows(plan) {
      output.follows(@partition.layout, plan) and @follows(plan)
    }
  }

  round = @questions.retry(@partition.layout, now, question => {
    is_open(question, @desk, @partition, @waitlist)
  })

  for question in round.asks { @send_question(question, edit output) }
  for (peer, question) in round.insists { @send(peer, :insist(question), edit output) }
  for (peer, question) in @debts.retry() {
    if @answer(peer, question, edit output) {
      @send(peer, :check(question), edit output)
    } else {
      @debts.put_off(peer, question)
    }
  }

  @ask_for_parts(edit output)
  @send_notices(edit output)
}

pub fn Node.needs_retry(self) -> Bool {
  @is_asking() or @debts.needs_retry() or @notices.needs_retry()
}

// A node that has been promised all that it lacks asks for nothing, though it isn't idle.
pub fn Node.is_asking(self) -> Bool {
  not @sequencer.is_idle() or (@questions.needs_retry() and not @is_idle())
}

// Whether the node is being held up for want of an answer.
fn is_open(question: Question, desk: Desk, partition: Partition, waitlist: Waitlist) -> Bool {
  match question {
    :search(order) => desk.is_locating(order)
    :reading(topic) => partition.awaits(topic)
    :receipt(end) => waitlist.awaits(end)
  }
}

pub fn Node.is_idle(self) -> Bool { not @is_working() and @waitlist.is_idle() }

// Whether receipts for its steps are all that it lacks.
pub fn Node.is_only_waiting(self) -> Bool { not @waitlist.is_idle() and not @is_working() }

fn Node.is_working(self) -> Bool {
  not (@desk.is_idle() and @sequencer.is_idle() and @partition.is_idle())
}

// Gives the partition and the waitlist the agreed moves that they haven't had.
fn Node.catch_up(edit self, now: Int, edit output: Output) {
  claim @desk.requests == old @desk.requests
  claim identical(@sequencer, old @sequencer) and @partition.layout == old @partition.layout
  claim @waitlist.is_current(@sequencer.log.agreed.size)
  claim every order: Order { @waitlist.holds(order) == (old @waitlist).holds(order) }
  claim @partition.admitted == max(old @partition.admitted, @sequencer.log.agreed.size)
  claim output.still_agrees(old output)
  claim are_stamped(old @partition.stamps, @partition.stamps, now)
  claim every plan: Plan {
    if (old output).follows(@partition.layout, plan) and @fits(plan) and (old self).follows(plan) {
      output.follows(@partition.layout, plan) and @follows(plan)
    }
  }

  var progress = Progress {}
  while @sequencer.log.agreed.get(@partition.admitted) is some(move) {
    invariant every plan: Plan {
      if @fits(plan) and (old @partition).follows(plan) {
        @partition.follows(plan) and progress.is_true(@partition.layout, plan)
      }
    }

    @partition.admit(move, now, edit progress)
    @debts.forget(move.order)
  }

  @follow_up(progress, now, edit output)

  var wanted = List<End>()
  @waitlist.catch_up(@sequencer.log.agreed, edit wanted)
  @ask_for_receipts(wanted, edit output)
}

// Passes what the stacks have just done on to the rest of the node, and to its peers.
fn Node.follow_up(edit self, progress: Progress, now: Int, edit output: Output) {
  claim @desk.requests == old @desk.requests and identical(@waitlist, old @waitlist)
  claim identical(@sequencer, old @sequencer) and identical(@partition, old @partition)
  claim output.still_agrees(old output)
  claim every plan: Plan {
    if (old output).follows(@partition.layout, plan) and progress.is_true(@partition.layout, plan) {
      output.follows(@partition.layout, plan)
    }
  }

  claim every plan: Plan {
    if (old @desk).follows(@partition.layout, plan) and progress.is_true(@partition.layout, plan) {
      @desk.follows(@partition.layout, plan)
    }
  }

  for reading in progress.readings { @swap_reading(reading, now, edit output) }
  for decision in progress.decisions {
    @finder.note(decision)
    if @desk.conclude(decision) is some(next_try) { @ask(:search(next_try), edit output) }
    @announce(decision, now, edit output)
  }

  // The stacks are already as the last of these decisions left them. So no search is answered until
  // the finder has noted them all, or it could look for a container in a stack that it has left.
  for decision in progress.decisions { @answer_searches(decision, now, edit output) }
}

// Sends a reading to the move's other stack, and begins to wait for that one's.
fn Node.swap_reading(edit self, reading: Reading, now: Int, edit output: Output) {
  claim output.still_agrees(old output)
  claim every plan: Plan {
    if (old output).follows(@partition.layout, plan) and reading.is_true(@partition.layout, plan) {
      output.follows(@partition.layout, plan)
    }
  }

  @send(@owner(reading.topic.partner), :reading(reading), edit output)
  _ = @debts.release(:reading(reading.topic), now)
  @questions.add(:reading(reading.topic.counterpart()))
}

// Adds a decision to the output, with a receipt for each node that has asked for one.
fn Node.announce(edit self, decision: Decision, now: Int, edit output: Output) {
  claim output.still_agrees(old output)
  claim every plan: Plan {
    if (old output).follows(@partition.layout, plan) and decision.is_true(@partition.layout, plan) {
      output.follows(@partition.layout, plan)
    }
  }

  for asker in @debts.release(:receipt(decision.end), now) {
    @send(asker, :receipt(Receipt { end: decision.end, verdict: decision.verdict }), edit output)
  }

  output.decisions.push(decision)
}

fn Node.answer_searches(edit self, decision: Decision, now: Int, edit output: Output) {
  claim output.stays_true(old output)

  orders = @finder.take_due_searches(decision, @partition, @debts)
  for order in orders.sorted_by(order => order.request) {
    move = @finder.find(order, @partition) else continue
    for asker in @debts.release(:search(order), now) { @send(asker, :found(move), edit output) }
  }
}

// Sends all that a node has to as it starts.
fn Node.ask_for_all(edit self, edit output: Output) {
  claim output.stays_true(old output)

  for order in @desk.searches() { @ask(:search(order), edit output) }
  @ask_for_parts(edit output)

  // A reading only becomes an open question when its turn comes.
  for topic in @partition.missing() { @send_question(:reading(topic), edit output) }
  @ask_for_receipts(@waitlist.missing(), edit output)
  @send_notices(edit output)
}

fn Node.send_notices(self, edit output: Output) {
  claim output.stays_true(old output)

  for peer in @notices.unaware { @send(peer, :restarted, edit output) }
}

fn Node.ask_for_parts(self, edit output: Output) {
  claim output.stays_true(old output)

  for slot in @sequencer.missing() { @send(slot.author, :want_part(slot), edit output) }
}

fn Node.ask_for_receipts(edit self, ends: [End], edit output: Output) {
  claim output.stays_true(old output)

  for end in ends { @ask(:receipt(end), edit output) }
}

fn Node.ask(edit self, take question: Question, edit output: Output) {
  claim output.stays_true(old output)

  @send_question(question, edit output)
  @questions.add(question)
}

fn Node.send_question(self, question: Question, edit output: Output) {
  claim output.stays_true(old output)

  for peer in question.addressees(@partition.layout) { @send(peer, :ask(question), edit output) }
}

fn Node.owner(self, place: Place) -> NodeId { @partition.layout.sites[place].owner }

fn Node.send(self, to: NodeId, take message: Message, edit output: Output) {
  output.sent.push(Envelope { from: @sequencer.me, to, message })
}

fn Node.broadcast(self, message: Message, edit output: Output) {
  claim every all: Proposals {
    if (old output).agrees_with(all) and message.agrees_with(all) { output.agrees_with(all) }
  }

  claim every plan: Plan {
    if (old output).follows(@partition.layout, plan) and message.follows(@partition.layout, plan) {
      output.follows(@partition.layout, plan)
    }
  }

  for to in 0..@sequencer.node_count { @send(to, message, edit output) }
}

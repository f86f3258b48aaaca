// The rules that each node follows. It takes one event at a time, changes its state, and lists the
// messages to send. Its writes to the disk come before any of those leave.
part node/answering, node/asking, node/executing

import ./attempts { may_begin }
import ./debts { Debts }
import ./desk { Desk }
import ./disk { Disk, began_in_turn, is_new }
import ./finder { Finder }
import ./messages { Envelope, Message, Output }
import ./notices { Notices }
import ./partition { Decision, Partition, Progress, Reading, Receipt }
import ./questions { Question, Questions }
import ./sequencer { Proposals, Sequencer }
import ./serial { Plan }
import ./stuck { Retry, Status, Work }
import ./terminal { End, Layout, NodeId, Order, Place, are_stamped }
import ./waitlist { Waitlist }

pub type Node {
  pub readonly sequencer: Sequencer,
  pub readonly partition: Partition,
  pub readonly desk: Desk,
  pub readonly waitlist: Waitlist,
  finder: Finder,
  questions: Questions = Questions(),
  debts: Debts = Debts(),
  notices: Notices = Notices(),
}
  // It proposes the moves that its desk adopts, and no others.
  claim @sequencer.submitted() == @desk.adopted

  claim @waitlist.scanned <= @sequencer.log.agreed.size
    and @finder.recovered <= @sequencer.log.agreed.size

  // No step is both waiting and begun.
  claim every order: Order {
    if @waitlist.holds(order) { is_new(order, @desk.requests) }
  }

// It has been handed this request, whether or not that has begun.
pub spec fn Node.holds(self, order: Order) -> Bool {
  @desk.requests.has(order) or @waitlist.holds(order)
}

// The plan has the moves that it has logged and the stamps that it has made so far.
pub spec fn Node.fits(self, plan: Plan) -> Bool {
  @sequencer.log.agreed.is_prefix_of(plan.moves) and @partition.fits(plan)
}

pub spec fn Node.follows(self, plan: Plan) -> Bool {
  @partition.follows(plan)
    and @desk.follows(@partition.layout, plan)
    and @waitlist.follows(@partition.layout, plan)
    and began_in_turn(@partition.layout, plan, @desk.requests, @sequencer.log)
}

// It's this node of this terminal, and its partition and waitlist have been given every agreed
// move.
pub spec fn Node.is_ready(self, layout: Layout, me: Int) -> Bool {
  @partition.layout == layout
    and @partition.me == me
    and @sequencer.me == me
    and @sequencer.node_count == layout.node_count
    and @partition.admitted == @sequencer.log.agreed.size
    and @waitlist.is_current(@sequencer.log.agreed.size)
}

// Starts a node, with an empty disk or the one that a crash left. It replays the logged batches on
// the first stacks, and asks at once for all the readings that those need. After a crash it tells
// its peers that it's back.
pub fn Node.start(
  layout: Layout,
  me: NodeId,
  take disk: Disk,
  now: Int,
  edit output: Output,
) -> Node {
  proved require disk.is_sound()
  claim result.desk.requests == old disk.requests
  claim every order: Order { result.holds(order) == (old disk).holds(order) }
  claim result.is_ready(layout, me) and result.sequencer.log == old disk.log
  claim result.finder.recovered == (old disk.log.agreed).size
  claim every all: Proposals {
    if (old disk.log).follows(all, layout.node_count) { result.sequencer.follows(all) }
  }

  claim output.still_agrees(old output)
  claim are_stamped(old disk.stamps, result.partition.stamps, now)
  claim every plan: Plan {
    if result.partition.fits(plan)
        and (old output).follows(layout, plan)
        and (old disk).follows(layout, plan) {
      output.follows(layout, plan) and result.follows(plan)
    }
  }

  var node = Node {
    finder: Finder(layout, me, recovered: disk.log.agreed.size),
    waitlist: Waitlist.recover(disk.waiting, disk.log.agreed),
    desk: Desk.recover(disk.requests, disk.log.proposals),
    sequencer: Sequencer(me, layout.node_count, disk.log),
    partition: Partition(layout, me, disk.stamps),
  }

  if disk.is_from_crash { node.notices.note_restart(me, layout.node_count, now) }
  node.catch_up(now, edit output)
  node.finder.open_backlogs(node.partition)
  node.ask_for_all(edit output)
  node
}

pub fn Node.disk(self) -> Disk {
  claim result.is_sound()
  claim every order: Order { result.holds(order) == @holds(order) }
  claim result.requests == @desk.requests and result.log == @sequencer.log
  claim identical(result.stamps, @partition.stamps)
  claim every plan: Plan {
    if @follows(plan) and @sequencer.log.agreed.is_prefix_of(plan.moves) {
      result.follows(@partition.layout, plan)
    }
  }

  Disk {
    waiting: @waitlist.orders(),
    requests: @desk.requests,
    log: @sequencer.log,
    stamps: @partition.stamps,
    is_from_crash: true,
  }
}

pub fn Node.request(edit self, order: Order, edit output: Output) {
  proved require order.attempt == 1
  proved require every other: Order {
    if @holds(other) { other.request != order.request }
  }

  claim every other: Order { @holds(other) == (other == order or (old self).holds(other)) }
  claim if (old @waitlist).is_current(@sequencer.log.agreed.size) {
    @waitlist.is_current(@sequencer.log.agreed.size)
  }

  claim identical(@sequencer, old @sequencer) and identical(@partition, old @partition)
  claim output.stays_true(old output)
  claim every plan: Plan {
    if (old self).follows(plan) and @sequencer.log.agreed.is_prefix_of(plan.moves) {
      @follows(plan)
    }
  }

  if order.after.is_empty() {
    @begin(order, edit output)
  } else {
    var wanted = List<End>()
    @waitlist.add(order, @sequencer.log.agreed, edit wanted)
    @ask_for_receipts(wanted, edit output)
  }
}

fn Node.begin(edit self, order: Order, edit output: Output) {
  proved require is_new(order, @desk.requests)
  proved require every other: Order {
    if @waitlist.holds(other) { other.request != order.request }
  }

  claim @desk.requests == old @desk.requests + [order] and identical(@waitlist, old @waitlist)
  claim identical(@sequencer, old @sequencer) and identical(@partition, old @partition)
  claim output.stays_true(old output)
  claim every plan: Plan {
    if (old self).follows(plan)
        and may_begin(@partition.layout, plan, order, @sequencer.log.agreed.size) {
      @follows(plan)
    }
  }

  @desk.open(order)
  @ask(:search(order), edit output)
}

pub fn Node.receive(edit self, from: NodeId, message: Message, now: Int, edit output: Output) {
  claim if (old self).is_ready(old @partition.layout, old @sequencer.me) {
    @is_ready(old @partition.layout, old @sequencer.me)
  }

  // Nothing that it has logged ever changes.
  claim (old @desk.requests).is_prefix_of(@desk.requests)
  claim every order: Order { @holds(order) == (old self).holds(order) }
  claim (old @sequencer.log.agreed).is_prefix_of(@sequencer.log.agreed)
  claim every all: Proposals {
    if @sequencer.fits(all) { (old @sequencer).fits(all) }
  }

  claim every all: Proposals {
    if @sequencer.fits(all)
        and (old @sequencer).follows(all)
        and message.agrees_with(all)
        and (old output).agrees_with(all) {
      @sequencer.follows(all) and output.agrees_with(all)
    }
  }

  claim are_stamped(old @partition.stamps, @partition.stamps, now)
  claim every plan: Plan {
    if (old output).follows(@partition.layout, plan)
        and @fits(plan)
        and (old self).follows(plan)
        and message.follows(@partition.layout, plan) {
      output.follows(@partition.layout, plan) and @follows(plan)
    }
  }

  @questions.hear_from(from)
  @debts.hear_from(from)
  match message {
    :ask(question) => if not @answer(from, question, edit output) and @keeps(question) {
      @debts.add(from, question)
    }
    :insist(question) => if not @answer(from, question, edit output) {
      @debts.add(from, question, is_promised: true)
      @send(from, :promise(question, now), edit output)
    }
    :promise(question, made_at) => @questions.take_promise(from, question, made_at)
    :check(question) => if not is_open(question, @desk, @partition, @waitlist) {
      @send(from, :thanks(question, now), edit output)
    }
    :thanks(question, sent_at) => @debts.take_thanks(from, question, sent_at)
    :found(move) => if @desk.adopt(move) { @sequencer.submit(move) }
    :want_part(slot) => if @sequencer.recall(slot.epoch) is some(part) {
      @send(from, :part(part), edit output)
    }
    :part(part) => @sequencer.receive(part)
    :reading(reading) => {
      var progress = Progress {}
      @partition.receive(reading, now, edit progress)
      @follow_up(progress, now, edit output)
    }
    :receipt(receipt) => @take_receipt(receipt, edit output)
    :restarted => {
      @notices.take_notice()
      @questions.void_promises(from, now)
      @send(from, :welcome(now), edit output)
    }
    :welcome(heard_at) => @notices.take_welcome(from, heard_at)
  }

  if @sequencer.agree() { @catch_up(now, edit output) }
  if @sequencer.propose() is some(part) { @broadcast(:part(part), edit output) }
}

// Begins the steps that were only waiting for this.
fn Node.take_receipt(edit self, receipt: Receipt, edit output: Output) {
  claim (old @desk.requests).is_prefix_of(@desk.requests)
  claim every order: Order { @holds(order) == (old self).holds(order) }
  claim if (old @waitlist).is_current(@sequencer.log.agreed.size) {
    @waitlist.is_current(@sequencer.log.agreed.size)
  }

  claim identical(@sequencer, old @sequencer) and identical(@partition, old @partition)
  claim output.stays_true(old output)
  claim every plan: Plan {
    if (old self).follows(plan) and receipt.is_true(@partition.layout, plan) { @follows(plan) }
  }

  released = @waitlist.receive(receipt)
  for at, order in released {
    invariant @desk.requests == old @desk.requests + released[..at]
    invariant every plan: Plan {
      if (old self).follows(plan) and receipt.is_true(@partition.layout, plan) { @follows(plan) }
    }

    @begin(order, edit output)
  }
}

pub fn Node.work(self) -> Work {
  if not (@desk.is_idle() and @sequencer.is_idle() and @partition.is_idle()) { return :moves }
  if @waitlist.is_idle() { :idle } else { :receipts }
}

fn Node.next_retry(self) -> Retry {
  if not @sequencer.is_idle() or (@questions.needs_retry() and @work() != :idle) {
    return :questions
  }

  if @debts.needs_retry() or @notices.needs_retry() { :reminders } else { :nothing }
}

pub fn Node.needs_retry(self) -> Bool { @next_retry() != :nothing }

pub fn Node.status(self) -> Status {
  Status {
    work: @work(),
    retry: @next_retry(),
    batches: @sequencer.epoch(),
    waiting_steps: @waitlist.step_count(),
    restarts_heard: @notices.heard,
  }
}

fn Node.send(self, to: NodeId, take message: Message, edit output: Output) {
  output.sent.push(Envelope { from: @sequencer.me, to, message })
}

fn Node.broadcast(self, message: Message, edit output: Output) {
  claim every all: Proposals {
    if (old output).agrees_with(all) and message.agrees_with(all) { output.agrees_with(all) }
  }

  claim every plan: Plan {
    if (old output).follows(@partition.layout, plan) and message.follows(@partition.layout, plan) {
      output.follows(@partition.layout, plan)
    }
  }

  for to in 0..@sequencer.node_count { @send(to, message, edit output) }
}

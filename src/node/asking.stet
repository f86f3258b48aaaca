// What a node asks for, and what it sends again in case it was lost.
part of node

// Sends all that a node has to as it starts.
fn Node.ask_for_all(edit self, edit output: Output) {
  claim output.stays_true(old output)

  for order in @desk.searches() { @ask(:search(order), edit output) }
  @ask_for_parts(edit output)

  // A reading only becomes an open question when its turn comes.
  for topic in @partition.missing() { @send_question(:reading(topic), edit output) }
  @ask_for_receipts(@waitlist.missing(), edit output)
  @send_notices(edit output)
}

// Sends again whatever may have been lost. Its timer calls this for as long as it `needs_retry`.
pub fn Node.retry(edit self, now: Int, edit output: Output) {
  claim identical(@sequencer, old @sequencer) and identical(@partition, old @partition)
  claim output.still_agrees(old output)
  claim every plan: Plan {
    if (old output).follows(@partition.layout, plan) and (old self).follows(plan) {
      output.follows(@partition.layout, plan) and @follows(plan)
    }
  }

  round = @questions.retry(@partition.layout, now, question => {
    is_open(question, @desk, @partition, @waitlist)
  })

  for question in round.asks { @send_question(question, edit output) }
  for (peer, question) in round.insists { @send(peer, :insist(question), edit output) }
  for (peer, question) in @debts.retry() {
    if @answer(peer, question, edit output) {
      @send(peer, :check(question), edit output)
    } else {
      @debts.put_off(peer, question)
    }
  }

  @ask_for_parts(edit output)
  @send_notices(edit output)
}

// Whether the node is being held up for want of an answer.
fn is_open(question: Question, desk: Desk, partition: Partition, waitlist: Waitlist) -> Bool {
  match question {
    :search(order) => desk.is_locating(order)
    :reading(topic) => partition.awaits(topic)
    :receipt(end) => waitlist.awaits(end)
  }
}

fn Node.send_notices(self, edit output: Output) {
  claim output.stays_true(old output)

  for peer in @notices.unaware { @send(peer, :restarted, edit output) }
}

fn Node.ask_for_parts(self, edit output: Output) {
  claim output.stays_true(old output)

  for slot in @sequencer.missing() { @send(slot.author, :want_part(slot), edit output) }
}

fn Node.ask_for_receipts(edit self, ends: [End], edit output: Output) {
  claim output.stays_true(old output)

  for end in ends { @ask(:receipt(end), edit output) }
}

fn Node.ask(edit self, take question: Question, edit output: Output) {
  claim output.stays_true(old output)

  @send_question(question, edit output)
  @questions.add(question)
}

fn Node.send_question(self, question: Question, edit output: Output) {
  claim output.stays_true(old output)

  for peer in question.addressees(@partition.layout) { @send(peer, :ask(question), edit output) }
}

// How a node answers its peers' questions.
part of node

// Sends the answer and returns true, if it has one.
fn Node.answer(self, asker: NodeId, question: Question, edit output: Output) -> Bool {
  message: Message = match question {
    :search(order) => :found(@finder.find(order, @partition) else return false)
    :reading(topic) => :reading(@partition.reading(topic) else return false)
    :receipt(end) => :receipt(@partition.receipt(end) else return false)
  }

  @send(asker, message, edit output)
  true
}

// Whether it keeps a question that it can't answer yet.
fn Node.keeps(self, question: Question) -> Bool {
  match question {
    :search(_) => @finder.has_backlog()
    :reading(_) => false  // It's sent anyway, as soon as it's taken.
    :receipt(_) => true
  }
}

fn Node.answer_searches(edit self, decision: Decision, now: Int, edit output: Output) {
  claim output.stays_true(old output)

  orders = @finder.take_due_searches(decision, @partition, @debts)
  for order in orders.sorted_by(order => order.request) {
    move = @finder.find(order, @partition) else continue
    for asker in @debts.release(:search(order), now) { @send(asker, :found(move), edit output) }
  }
}

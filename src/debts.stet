// The questions that a node couldn't answer yet, and will as soon as it can. An asker that has
// been promised an answer stops asking, so that one is sent again until it's known to have come.
import ./questions { Question }
import ./rota { Rota }
import ./terminal { Container, NodeId, Order }

data Asker { node: NodeId, is_promised: Bool = false }

pub type Debts {
  askers: Map<Question, List<Asker>> = Map(),
  sought: Map<Container, Set<Order>> = Map(),  // The searches among those.
  unconfirmed: Rota = Rota(),                  // The promised answers that it has sent.
}

pub fn Debts.new() -> Debts { Debts {} }

pub fn Debts.add(edit self, node: NodeId, question: Question, is_promised: Bool = false) {
  edit askers = @askers.get_or_insert(question, [])
  if edit askers.first_where(asker => asker.node == node) is some(asker) {
    if is_promised { asker.is_promised = true }
  } else {
    askers.push(Asker { node, is_promised })
  }

  if question is :search(order) { @sought.get_or_insert(order.container, Set()).add(order) }
}

pub fn Debts.searches_for(self, container: Container) -> List<Order> {
  @sought.get(container)?.keys() else []
}

// Returns those who are to be sent the answer, now that there is one.
pub fn Debts.release(edit self, question: Question, now: Int) -> List<NodeId> {
  askers = @remove(question)
  for asker in askers {
    if asker.is_promised { @unconfirmed.add(asker.node, question, now) }
  }

  askers.map(asker => asker.node)
}

// Drops a search that some other node has answered.
pub fn Debts.forget(edit self, order: Order) {
  if @sought.has(order.container) { _ = @remove(:search(order)) }
}

fn Debts.remove(edit self, question: Question) -> List<Asker> {
  askers = @askers.swap_remove(question) else return []
  if question is :search(order) {
    @sought[order.container].swap_remove(order)
    if @sought[order.container].is_empty() { @sought.swap_remove(order.container) }
  }

  askers
}

// The answers to send again at this retry, and to whom.
pub fn Debts.retry(edit self) -> List<(NodeId, Question)> { @unconfirmed.round() }

// A search's container has left again, so its promise is kept for when that comes back.
pub fn Debts.put_off(edit self, node: NodeId, question: Question) {
  @unconfirmed.remove(node, question)
  @add(node, question, is_promised: true)
}

pub fn Debts.hear_from(edit self, node: NodeId) { @unconfirmed.hear_from(node) }

pub fn Debts.take_thanks(edit self, node: NodeId, question: Question, sent_at: Int) {
  _ = @unconfirmed.take_reply(node, question, sent_at)
}

pub fn Debts.needs_retry(self) -> Bool { not @unconfirmed.is_empty() }

// The questions that a node couldn't answer yet, and will as soon as it can.
import ./questions { Question }
import ./terminal { Container, NodeId, Order }

pub type Debts {
  askers: Map<Question, List<NodeId>> = Map(),
  sought: Map<Container, Set<Order>> = Map(),  // The searches among those.
}

pub fn Debts.new() -> Debts { Debts {} }

pub fn Debts.add(edit self, asker: NodeId, question: Question) {
  @askers.get_or_insert(question, []).push_unique(asker)
  if question is :search(order) { @sought.get_or_insert(order.container, Set()).add(order) }
}

pub fn Debts.searches_for(self, container: Container) -> List<Order> {
  @sought.get(container)?.keys() else []
}

// Returns those who are to be sent the answer, now that there is one.
pub fn Debts.release(edit self, question: Question) -> List<NodeId> {
  askers = @askers.swap_remove(question) else return []
  if question is :search(order) {
    @sought[order.container].swap_remove(order)
    if @sought[order.container].is_empty() { @sought.swap_remove(order.container) }
  }

  askers
}

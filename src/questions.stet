// What one node asks another, and when it asks again.
//
// A question may wait for as long as a whole queue of moves takes, and so may thousands of others.
// So it's only asked twice as it is. After that the node insists, at every retry, until each
// addressee has answered or promised to. Then it's up to them (src/debts.stet), unless they
// restart.
import ./partition { Topic }
import ./rota { Rota }
import ./terminal { End, Layout, NodeId, Order }

pub type Question =
  | search(Order)  // Where is this order's container?
  | reading(Topic)
  | receipt(End)

// The nodes that may have the answer.
pub fn Question.addressees(self, layout: Layout) -> List<NodeId> {
  match self {
    :search(_) => List.filled_by(layout.node_count, node => NodeId(node))
    :reading(topic) => [layout.sites[topic.end.place].owner]
    :receipt(end) => [layout.sites[end.place].owner]
  }
}

// Any of these may have been answered since. A retry finds that out, and drops it.
pub type Questions {
  asked_once: List<Question> = [],   // First asked since the last retry.
  asked_twice: List<Question> = [],  // Asked again at the last retry.
  insisted: Rota = Rota(),
  promised: Map<NodeId, List<Question>> = Map(),
}

// What a retry sends.
pub data Round { asks: List<Question>, insists: List<(NodeId, Question)> }

pub fn Questions.new() -> Questions { Questions {} }

pub fn Questions.add(edit self, take question: Question) { @asked_once.push(question) }

pub fn Questions.retry(
  edit self,
  layout: Layout,
  now: Int,
  is_open: fn(Question) -> Bool,
) -> Round {
  for question in @asked_twice {
    if not is_open(question) { continue }
    for peer in question.addressees(layout) { @insisted.add(peer, question, now) }
  }

  @asked_twice = replace(edit @asked_once, [])
  @asked_twice.retain(is_open)
  var round = Round { asks: @asked_twice, insists: [] }
  for (peer, question) in @insisted.round() {
    if is_open(question) {
      round.insists.push((peer, question))
    } else {
      @insisted.remove(peer, question)
    }
  }

  round
}

pub fn Questions.hear_from(edit self, peer: NodeId) { @insisted.hear_from(peer) }

pub fn Questions.take_promise(edit self, peer: NodeId, question: Question, made_at: Int) {
  if @insisted.take_reply(peer, question, made_at) {
    @promised.get_or_insert(peer, []).push(question)
  }
}

// A peer that has restarted has forgotten its promises, including any that are still on their way.
pub fn Questions.void_promises(edit self, peer: NodeId, now: Int) {
  @insisted.renew(peer, now)
  for question in @promised.swap_remove(peer) else [] { @insisted.add(peer, question, now) }
}

pub fn Questions.needs_retry(self) -> Bool {
  not (@asked_once.is_empty() and @asked_twice.is_empty() and @insisted.is_empty())
}

// The questions that a node raises with each peer at every retry, until the peer replies.
import ./questions { Question }
import ./terminal { NodeId }

// Each question has the time that it was added.
pub type Rota { peers: Map<NodeId, Map<Question, Int>> = Map() }

pub fn Rota.new() -> Rota { Rota {} }

pub fn Rota.add(edit self, peer: NodeId, question: Question, now: Int) {
  @peers.get_or_insert(peer, Map())[question] = now
}

// From here on, only a later reply from this peer counts.
pub fn Rota.renew(edit self, peer: NodeId, now: Int) {
  edit questions = @peers.get(peer) else return
  for _, edit added_at in questions { added_at = now }
}

// Takes a reply, and returns whether it removed the question. One that was sent before the question
// was added may be from before a crash, so it doesn't count.
pub fn Rota.take_reply(edit self, peer: NodeId, question: Question, sent_at: Int) -> Bool {
  added_at = @peers.get(peer)?.get(question) else return false
  if sent_at <= added_at { return false }
  @remove(peer, question)
  true
}

pub fn Rota.remove(edit self, peer: NodeId, question: Question) {
  @peers[peer].swap_remove(question)
  if @peers[peer].is_empty() { @peers.swap_remove(peer) }
}

// What to raise at this retry, and with whom.
pub fn Rota.round(self) -> List<(NodeId, Question)> {
  var round = List<(NodeId, Question)>()
  for peer, questions in @peers {
    for question, _ in questions { round.push((peer, question)) }
  }

  round
}

pub fn Rota.is_empty(self) -> Bool { @peers.is_empty() }

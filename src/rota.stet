// The questions that a node raises with each peer at every retry, until the peer replies.
import ./questions { Question }
import ./terminal { NodeId }

// `silences` counts the retries since the peer was last heard from.
data Peer { added_at: Map<Question, Int> = Map(), silences: Size = 0 }

const quota_after_one_silence = 500

// How many of its questions a retry raises. The longer it's silent, the likelier it is to be down,
// and the fewer it gets. They're still enough for a reply from one that's up, on a bad network.
fn Peer.quota(self) -> Size {
  if @silences == 0 {
    @added_at.size
  } else {
    min(@added_at.size, quota_after_one_silence.ceil_div(@silences))
  }
}

pub type Rota { peers: Map<NodeId, Peer> = Map() }

pub fn Rota.new() -> Rota { Rota {} }

pub fn Rota.add(edit self, node: NodeId, question: Question, now: Int) {
  @peers.get_or_insert(node, Peer {}).added_at[question] = now
}

// From here on, only a later reply from this peer counts.
pub fn Rota.renew(edit self, node: NodeId, now: Int) {
  edit peer = @peers.get(node) else return
  for _, edit time in peer.added_at { time = now }
}

pub fn Rota.hear_from(edit self, node: NodeId) {
  if edit @peers.get(node) is some(peer) { peer.silences = 0 }
}

// Takes a reply, and returns whether it removed the question. One that was sent before the question
// was added may be from before a crash, so it doesn't count.
pub fn Rota.take_reply(edit self, node: NodeId, question: Question, sent_at: Int) -> Bool {
  added_at = @peers.get(node)?.added_at.get(question) else return false
  if sent_at <= added_at { return false }
  @remove(node, question)
  true
}

pub fn Rota.remove(edit self, node: NodeId, question: Question) {
  @peers[node].added_at.swap_remove(question)
  if @peers[node].added_at.is_empty() { @peers.swap_remove(node) }
}

// What to raise at this retry, and with whom.
pub fn Rota.round(edit self) -> List<(NodeId, Question)> {
  var round = List<(NodeId, Question)>()
  for node, edit peer in @peers {
    for at in 0..peer.quota() { round.push((node, peer.added_at.key_at(at))) }
    peer.silences += 1
  }

  round
}

pub fn Rota.is_empty(self) -> Bool { @peers.is_empty() }

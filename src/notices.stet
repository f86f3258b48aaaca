// A node that restarts tells its peers so, until each has welcomed it back. Its promises to them
// are void, and they may have all but stopped asking.
import ./terminal { NodeId }

pub type Notices {
  restarted_at: Int = 0,
  pub readonly unaware: Set<NodeId> = Set(),  // The peers that may not have heard.
  pub readonly heard: Size = 0,               // How many notices it has had from its peers.
}

pub fn Notices.new() -> Notices { Notices {} }

pub fn Notices.note_restart(edit self, me: NodeId, node_count: Size, now: Int) {
  @restarted_at = now
  for peer in 0..node_count {
    if peer != me { @unaware.add(peer) }
  }
}

pub fn Notices.take_notice(edit self) { @heard += 1 }

// A welcome that's no later than the restart may be for an earlier one, so it doesn't count.
pub fn Notices.take_welcome(edit self, peer: NodeId, heard_at: Int) {
  if heard_at > @restarted_at { @unaware.swap_remove(peer) }
}

pub fn Notices.needs_retry(self) -> Bool { not @unaware.is_empty() }

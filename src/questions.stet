// What one node asks another.
import ./partition { Topic }
import ./terminal { End, Layout, NodeId, Order }

pub type Question =
  | search(Order)  // Where is this order's container?
  | reading(Topic)
  | receipt(End)

// The nodes that may have the answer.
pub fn Question.addressees(self, layout: Layout) -> List<NodeId> {
  match self {
    :search(_) => List.filled_by(layout.node_count, node => NodeId(node))
    :reading(topic) => [layout.sites[topic.place].owner]
    :receipt(end) => [layout.sites[end.place].owner]
  }
}

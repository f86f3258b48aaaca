// Why the agreed order has only the moves that were proposed, and keeps each node's attempts in
// order.
part of sequencer

// All that one node proposes.
pub spec fn proposed_by(all: Proposals, author: Int) -> [Move] {
  parts = all.get(author) else return []
  parts.flat_map(moves => moves)
}

// Each node's attempts rise, and no two nodes make attempts at the same request.
pub spec fn can_be_merged(all: Proposals) -> Bool {
  every author in 0..all.size {
    attempts_rise(proposed_by(all, author)) and every other in 0..all.size {
      other == author or may_all_precede(proposed_by(all, author), proposed_by(all, other))
    }
  }
}

// One node's first few parts, end to end.
spec fn proposed_before(all: Proposals, author: Int, epochs: Int) -> [Move] {
  if epochs <= 0 { return [] }
  proposed_before(all, author, epochs - 1) + proposed(all, author, epochs - 1)
}

proof fn first_parts_come_first(all: Proposals, author: Int, epochs: Int) {
  require 0 <= author < all.size and epochs >= 0

  spec parts = all[author]
  claim proposed_before(all, author, epochs)
      + parts[min(epochs, parts.size)..].flat_map(moves => moves)
    == proposed_by(all, author)

  if epochs > 0 { first_parts_come_first(all, author, epochs - 1) }
}

// The order so far, when the first few nodes' parts of an epoch have been added to it.
spec fn merged(all: Proposals, epoch: Int, authors: Int) -> [Move] {
  order_of(all, all.size, epoch) + batch_of(all, epoch, authors)
}

// The moves in that which are one node's.
spec fn proposed_so_far(all: Proposals, author: Int, epoch: Int, authors: Int) -> [Move] {
  proposed_before(all, author, if author < authors { epoch + 1 } else { epoch })
}

proof fn merged_was_proposed(all: Proposals, epoch: Int, authors: Int) {
  require epoch >= 0 and 0 <= authors <= all.size
  decreases (epoch, authors)

  claim every move in merged(all, epoch, authors) {
    any author in 0..all.size { proposed_so_far(all, author, epoch, authors).has(move) }
  }

  if authors > 0 {
    merged_was_proposed(all, epoch, authors - 1)
    prove every move in proposed(all, authors - 1, epoch) {
      proposed_before(all, authors - 1, epoch + 1).has(move)
    }
  } else if epoch > 0 {
    merged_was_proposed(all, epoch - 1, all.size)
  }
}

proof fn next_part_may_follow(all: Proposals, epoch: Int, author: Int, other: Int, epochs: Int) {
  require can_be_merged(all) and epoch >= 0 and epochs >= 0
  require 0 <= author < all.size and 0 <= other < all.size and (other != author or epochs == epoch)

  claim attempts_rise(proposed(all, author, epoch))
  claim may_all_precede(proposed_before(all, other, epochs), proposed(all, author, epoch))

  first_parts_come_first(all, other, epochs)
  first_parts_come_first(all, author, epoch + 1)
}

proof fn merged_rises(all: Proposals, epoch: Int, authors: Int) {
  require can_be_merged(all) and epoch >= 0 and 0 <= authors <= all.size
  decreases (epoch, authors)

  claim attempts_rise(merged(all, epoch, authors))

  if authors > 0 {
    spec author = authors - 1
    merged_rises(all, epoch, author)
    merged_was_proposed(all, epoch, author)
    next_part_may_follow(all, epoch, author, author, epoch)

    // Each move so far is from an earlier part of this author's, or else is for another request.
    prove every other in 0..all.size {
      may_all_precede(proposed_so_far(all, other, epoch, author), proposed(all, author, epoch))
    } by {
      // The nodes before this one have already added their parts of this epoch.
      spec epochs = if other < author { epoch + 1 } else { epoch }
      next_part_may_follow(all, epoch, author, other, epochs)
    }
  } else if epoch > 0 {
    merged_rises(all, epoch - 1, all.size)
  }
}

pub proof fn order_merges_proposals(all: Proposals, epochs: Size) {
  require can_be_merged(all)

  claim attempts_rise(order_of(all, all.size, epochs))
  claim every move in order_of(all, all.size, epochs) {
    any author in 0..all.size { proposed_by(all, author).has(move) }
  }

  merged_rises(all, epochs, 0)
  merged_was_proposed(all, epochs, 0)
  prove every author in 0..all.size {
    proposed_before(all, author, epochs).is_prefix_of(proposed_by(all, author))
  } by {
    first_parts_come_first(all, author, epochs)
  }
}

proof fn batch_was_proposed(all: Proposals, epoch: Int, authors: Int) {
  claim every move in batch_of(all, epoch, authors) {
    any author in 0..authors { proposed(all, author, epoch).has(move) }
  }
}

// Each agreed move was proposed for a batch that starts no later than the move.
pub proof fn comes_from_its_batch(all: Proposals, epochs: Int, position: Int) {
  require 0 <= position < order_of(all, all.size, epochs).size

  claim any author in 0..all.size {
    any epoch in 0..all[author].size {
      order_of(all, all.size, epoch).size <= position
        and all[author][epoch].has(order_of(all, all.size, epochs)[position])
    }
  }

  if position < order_of(all, all.size, epochs - 1).size {
    comes_from_its_batch(all, epochs - 1, position)
  } else {
    batch_was_proposed(all, epochs - 1, all.size)
  }
}

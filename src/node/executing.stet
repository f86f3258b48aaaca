// How a node gives the agreed moves to its stacks, and acts on what they do.
part of node

// Gives the partition and the waitlist the agreed moves that they haven't had.
fn Node.catch_up(edit self, now: Int, edit output: Output) {
  claim @desk.requests == old @desk.requests
  claim identical(@sequencer, old @sequencer) and @partition.layout == old @partition.layout
  claim @waitlist.is_current(@sequencer.log.agreed.size)
  claim every order: Order { @waitlist.holds(order) == (old @waitlist).holds(order) }
  claim @partition.admitted == max(old @partition.admitted, @sequencer.log.agreed.size)
  claim output.still_agrees(old output)
  claim are_stamped(old @partition.stamps, @partition.stamps, now)
  claim every plan: Plan {
    if (old output).follows(@partition.layout, plan) and @fits(plan) and (old self).follows(plan) {
      output.follows(@partition.layout, plan) and @follows(plan)
    }
  }

  var progress = Progress {}
  while @sequencer.log.agreed.get(@partition.admitted) is some(move) {
    invariant every plan: Plan {
      if @fits(plan) and (old @partition).follows(plan) {
        @partition.follows(plan) and progress.is_true(@partition.layout, plan)
      }
    }

    @partition.admit(move, now, edit progress)
    @debts.forget(move.order)
  }

  @follow_up(progress, now, edit output)

  var wanted = List<End>()
  @waitlist.catch_up(@sequencer.log.agreed, edit wanted)
  @ask_for_receipts(wanted, edit output)
}

// Passes what the stacks have just done on to the rest of the node, and to its peers.
fn Node.follow_up(edit self, progress: Progress, now: Int, edit output: Output) {
  claim @desk.requests == old @desk.requests and identical(@waitlist, old @waitlist)
  claim identical(@sequencer, old @sequencer) and identical(@partition, old @partition)
  claim output.still_agrees(old output)
  claim every plan: Plan {
    if (old output).follows(@partition.layout, plan) and progress.is_true(@partition.layout, plan) {
      output.follows(@partition.layout, plan)
    }
  }

  claim every plan: Plan {
    if (old @desk).follows(@partition.layout, plan) and progress.is_true(@partition.layout, plan) {
      @desk.follows(@partition.layout, plan)
    }
  }

  for reading in progress.readings { @swap_reading(reading, now, edit output) }
  for decision in progress.decisions {
    @finder.note(decision)
    if @desk.conclude(decision) is some(next_try) { @ask(:search(next_try), edit output) }
    @announce(decision, now, edit output)
  }

  // The stacks are already as the last of these decisions left them. So no search is answered until
  // the finder has noted them all, or it could look for a container in a stack that it has left.
  for decision in progress.decisions { @answer_searches(decision, now, edit output) }
}

// Sends a reading to the move's other stack, and begins to wait for that one's.
fn Node.swap_reading(edit self, reading: Reading, now: Int, edit output: Output) {
  claim output.still_agrees(old output)
  claim every plan: Plan {
    if (old output).follows(@partition.layout, plan) and reading.is_true(@partition.layout, plan) {
      output.follows(@partition.layout, plan)
    }
  }

  @send(@owner(reading.topic.partner), :reading(reading), edit output)
  _ = @debts.release(:reading(reading.topic), now)
  @questions.add(:reading(reading.topic.counterpart()))
}

// Adds a decision to the output, with a receipt for each node that has asked for one.
fn Node.announce(edit self, decision: Decision, now: Int, edit output: Output) {
  claim output.still_agrees(old output)
  claim every plan: Plan {
    if (old output).follows(@partition.layout, plan) and decision.is_true(@partition.layout, plan) {
      output.follows(@partition.layout, plan)
    }
  }

  for asker in @debts.release(:receipt(decision.end), now) {
    @send(asker, :receipt(Receipt { end: decision.end, verdict: decision.verdict }), edit output)
  }

  output.decisions.push(decision)
}

fn Node.owner(self, place: Place) -> NodeId { @partition.layout.sites[place].owner }

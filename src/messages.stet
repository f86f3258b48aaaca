// What the nodes say to each other, and what it means for that to be true.
import ./partition { Decision, Reading, Receipt }
import ./questions { Question }
import ./sequencer { Part, Proposals, Slot }
import ./serial { Plan }
import ./terminal { Layout, Move, NodeId }

// There's no vote and no commit. Only a receipt carries a verdict, and no stack ever waits for one.
pub type Message =
  | ask(Question)
  | found(Move)  // Answers a search.
  | reading(Reading)
  | receipt(Receipt)
  | insist(Question)  // Asks for an answer, or else a promise of one.
  | promise(Question, made_at: Int)
  | check(Question)  // Has the promised answer come?
  | thanks(Question, sent_at: Int)
  | want_part(Slot)
  | part(Part)
  | restarted
  | welcome(heard_at: Int)  // Answers `restarted`.

// A node also sends messages to itself, so its own stacks and parts are no special case.
pub data Envelope { from: NodeId, to: NodeId, message: Message }

pub data Output { sent: List<Envelope> = [], decisions: List<Decision> = [] }

// A node's claims say two things. If it's only told of parts that were really proposed, then those
// are all that it logs and sends. And if it's only told of readings and receipts that the serial
// run of a plan has, then the same goes for those, and for its decisions.
pub spec fn Message.agrees_with(self, all: Proposals) -> Bool {
  if self is :part(part) { part.is_true(all) } else { true }
}

pub spec fn Message.follows(self, layout: Layout, plan: Plan) -> Bool {
  match self {
    :reading(reading) => reading.is_true(layout, plan)
    :receipt(receipt) => receipt.is_true(layout, plan)
    else => true
  }
}

pub spec fn Output.agrees_with(self, all: Proposals) -> Bool {
  every envelope in @sent { envelope.message.agrees_with(all) }
}

pub spec fn Output.follows(self, layout: Layout, plan: Plan) -> Bool {
  (every envelope in @sent { envelope.message.follows(layout, plan) })
    and (every decision in @decisions { decision.is_true(layout, plan) })
}

// It agrees with any proposals that it agreed with before.
pub spec fn Output.still_agrees(self, before: Output) -> Bool {
  every all: Proposals {
    if before.agrees_with(all) { @agrees_with(all) }
  }
}

// It still agrees, and it also follows any plan that it followed before. That's so if all that was
// added is messages that state no facts, such as questions.
pub spec fn Output.stays_true(self, before: Output) -> Bool {
  @still_agrees(before) and every layout: Layout {
    every plan: Plan {
      if before.follows(layout, plan) { @follows(layout, plan) }
    }
  }
}

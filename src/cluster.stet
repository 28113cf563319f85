// All the offices, the messages between them, and the sheets that they've issued. The caller
// chooses what happens next, so a message can be late, lost, repeated or overtaken.
import bitset { BitSet }
import ./office { Correction, Corrections, Envelope, Input, Office, OfficeId, Sheet }

pub type OfficeCount = Size where it >= 1, "there has to be at least one office"

// Messages are numbered in the order they're sent.
pub type MessageId = Int

pub type Event =
  | submit(OfficeId, Correction)
  | deliver(MessageId)  // The message stays in flight, so it can be delivered again.
  | discard(MessageId)
  | timeout(OfficeId)
  | crash(OfficeId)
  | restart(OfficeId)

pub type Cluster {
  pub readonly offices: List<Office>,
  pub readonly in_flight: Map<MessageId, Envelope> = Map(),
  pub readonly next_message: MessageId = 0,
  // What was submitted to an office that was up.
  pub readonly submitted: Corrections = BitSet.new(),
  // In the order they were issued.
  pub readonly sheets: List<Sheet> = [],
}

pub fn Cluster.new(office_count: OfficeCount) -> Cluster {
  Cluster { offices: List.filled_by(office_count, id => Office(id, office_count)) }
}

// The event has to name an office that exists, or a message that's in flight.
pub fn Cluster.apply(edit self, event: Event) {
  match event {
    :submit(at, correction) => if @offices[at].is_up {
      @submitted.add(correction)
      @step(at, :submit(correction))
    }
    :deliver(id) => {
      envelope = @in_flight.get(id) else panic("the message isn't in flight")
      @step(envelope.to, :receive(envelope.from, envelope.message))
    }
    :discard(id) => _ = @in_flight.swap_remove(id)
    :timeout(at) => @step(at, :timeout)
    :crash(at) => @step(at, :crash)
    :restart(at) => @step(at, :restart)
  }
}

fn Cluster.step(edit self, at: OfficeId, input: Input) {
  output = @offices[at].handle(input)
  if output.sheet is some(sheet) { @sheets.push(sheet) }
  for envelope in output.sends { @post(envelope) }
}

fn Cluster.post(edit self, envelope: Envelope) {
  @in_flight[@next_message] = envelope
  @next_message += 1
}

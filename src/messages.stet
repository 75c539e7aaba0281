// All that hosts say to each other.
import ./ids { HostId, JobId, Request, ResourceId }
import ./probes { Probe, Tick }

// Only a resource's host knows who holds it, so a probe takes two messages to reach the next job.
pub type Message =
  | acquire(Request)
  | grant(Request)
  | release(Request)
  | released(Request)
  | probe_lock(ResourceId, Probe)
  | probe_holder(Request, Probe)
  // This wait has ended. A recall follows the path of its probes.
  | recall_lock(ResourceId, Request)
  | recall_holder(JobId, Request)
  | question(Request)  // Has this wait ended?
  | answer(to: HostId, Request, has_ended: Bool)

// A receipt carries an echo's envelope back to its sender. echoes.stet has the rule for both.
pub type EnvelopeKind = original | echo | receipt

// Every message carries its sender's clock, since a wait may be caused by a grant or a release.
pub data Envelope { from: HostId, sent: Tick, message: Message, kind: EnvelopeKind = :original }

pub fn Envelope.original(self) -> Envelope { Envelope { ..self, kind: :original } }

pub fn Envelope.source(self) -> HostId {
  if @kind is :receipt { @message.destination() } else { @from }
}

pub fn Envelope.destination(self) -> HostId {
  if @kind is :receipt { @from } else { @message.destination() }
}

pub fn Message.destination(self) -> HostId {
  match self {
    :acquire(request) | :release(request) => request.resource.host
    :grant(request) | :released(request) | :probe_holder(request, _) => request.job.host
    :probe_lock(resource, _) | :recall_lock(resource, _) => resource.host
    :recall_holder(job, _) => job.host
    :question(request) => request.job.host
    :answer(to, _, _) => to
  }
}

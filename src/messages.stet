// All that hosts say to each other.
import ./ids { HostId, Request }

pub type Message = acquire(Request) | grant(Request) | release(Request) | released(Request)

pub data Envelope { from: HostId, message: Message }

pub fn Message.destination(self) -> HostId {
  match self {
    :acquire(request) | :release(request) => request.resource.host
    :grant(request) | :released(request) => request.job.host
  }
}

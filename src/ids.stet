// The names by which hosts refer to each other's jobs and resources. Each id says where its owner
// lives, so a host can address a message without a directory.

pub type HostId = Size

// Jobs are numbered in the order in which they're due to start. An id has all that decides a
// cycle's victim, so hosts can't disagree about a job, whatever they've missed or forgotten.
pub data JobId { number: Size, host: HostId, is_protected: Bool = false }

pub data ResourceId { number: Size, host: HostId }

// One job's request for one resource. `step` is how many steps the job had behind it when it asked,
// in all of its runs. That tells a repeated message from a later request by the same job.
pub data Request { job: JobId, resource: ResourceId, step: Size }

// What an operator's script describes: the hosts, their jobs, and what goes wrong.
import ./ids { HostId, JobId, ResourceId }
import ./jobs { Step }
import ./network { Condition, Period }
import ./reruns { Rerun }

pub data PlannedJob {
  name: Text,
  host: HostId,
  start: Duration,
  steps: List<Step>,
  rerun: Rerun? = none,
  is_protected: Bool = false,
}

pub data Crash { host: HostId, period: Period }

// An id's number is a position in one of these lists.
pub data Workload {
  hosts: List<Text> = [],
  resources: List<Text> = [],
  jobs: List<PlannedJob> = [],  // From oldest to youngest.
  conditions: List<Condition> = [],
  crashes: List<Crash> = [],
  retry_period: Duration = 100ms,
  has_rerun_line: Bool = false,  // Even one that covers no job.
}

pub fn Workload.job_id(self, number: Size) -> JobId {
  job = @jobs[number]
  JobId { number, host: job.host, is_protected: job.is_protected }
}

pub fn Workload.job_name(self, id: JobId) -> Str { @jobs[id.number].name }

pub fn Workload.resource_name(self, id: ResourceId) -> Str { @resources[id.number] }

// How a trainee finds a welded switch, and how it's forgotten again. Each job keeps its own finds.
import ../share/circuit { Circuit }
import ../share/tracing
import ./plant { Job, Plant }

// The welded switches that she knows of after a refusal or a withdrawal. Her diagram couldn't trace
// her live paths if it took these to be sound.
pub fn found_by(circuit: Circuit, welded: [Int], trainee_id: Str, job: Job) -> List<Int> {
  claim has_all_finds(circuit, welded, trainee_id, job, result)
  claim adds_locked_welds(circuit, trainee_id, job.found_welds, result)
  claim every id in result { job.found_welds.has(id) or welded.has(id) }

  unfound =
    circuit.locked_off_by(trainee_id).filter(id => welded.has(id) and not job.found_welds.has(id))
  if unfound.is_empty() { return job.found_welds }
  traced = tracing.trace_live(circuit.with_welds(welded), job.conveyor_id, trainee_id)
  job.found_welds + unfound.filter(id => traced.parts.has(id))
}

// Whether `found` has the welds that she knew of, and just those others that have her lock and are
// on her true trace.
pub spec fn has_all_finds(
  circuit: Circuit,
  welded: [Int],
  trainee_id: Str,
  job: Job,
  found: [Int],
) -> Bool {
  opaque

  every id: Int {
    found.has(id)
      == (job.found_welds.has(id)
        or (welded.has(id)
          and circuit.locked_off_by(trainee_id).has(id)
          and tracing.trace_live(circuit.with_welds(welded), job.conveyor_id, trainee_id).parts
            .has(id)))
  }
}

pub spec fn adds_locked_welds(
  circuit: Circuit,
  trainee_id: Str,
  known: [Int],
  found: [Int],
) -> Bool {
  known.all(id => found.has(id))
    and found.all(id => known.has(id) or circuit.has_lock(id, trainee_id))
}

// Every job forgets it too. So if it's welded again, everyone has to find it again.
pub fn free(edit plant: Plant, id: Int) {
  claim identical(plant, Plant { ..old plant, welded: plant.welded, jobs: plant.jobs })
  claim every other: Int {
    plant.welded.has(other) == (other != id and (old plant).welded.has(other))
  }

  claim every trainee_id: Text {
    plant.jobs.has(trainee_id) == (old plant).jobs.has(trainee_id)
  }

  claim every trainee_id, job in plant.jobs {
    (old plant).jobs.get(trainee_id) is some(was)
      and identical(job, Job { ..was, found_welds: job.found_welds })
      and every other: Int {
        job.found_welds.has(other) == (other != id and was.found_welds.has(other))
      }
  }

  plant.welded.retain(other => other != id)
  for _, edit job in plant.jobs { job.found_welds.retain(other => other != id) }
}

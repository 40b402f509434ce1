// Saving a changed plant, with the log entries and the warnings that go with it.
part of state

// Every change to a plant is saved here, so that no clearance outlives its isolation, and none is
// withdrawn without a warning.
pub fn State.save(edit self, id: Str, take plant: Plant, now: Moment) {
  claim @plants.differs_only_at(old @plants, id)
  claim identical(@requests, old @requests) and keeps_entries(old self, self)
  claim @plants.row(id) is some(saved) and clearance.only_withdraws(old plant, saved)

  clearance.withdraw_unsafe(edit plant)
  if @plants.get(id) is some(saved) { @warn_of_withdrawals(id, saved, plant, now) }
  @plants.put(id, plant)
}

// Logs what a trainee has done to a part, and saves her plant.
pub fn State.save_deed(
  edit self,
  tx: saved_state.Tx,
  id: Text,
  take plant: Plant,
  deed: Deed,
  part_id: Int,
) {
  spec was = (old @plants).row(id) else no_plant
  proved require @plants.row(id) is some(saved)
    and proof_steps.is_own_deed(saved, plant, tx.user_id, deed)

  claim first_logged(old self, self, tx, id) is some(entry)
    and entry.deed == deed
    and entry.part == (old plant).circuit.layout.name_of(part_id)

  // The rest is what `save` does.
  claim @plants.differs_only_at(old @plants, id)
  claim identical(@requests, old @requests) and keeps_entries(old self, self)
  claim @plants.row(id) is some(now) and clearance.only_withdraws(old plant, now)
  claim every trainee_id: Text {
    if @plants.row(id) is some(now)
        and plant_rules.warning_owed(was, now, trainee_id, tx.user_id) is some(owed) {
      @warnings.row((id, trainee_id)) == Private(trainee_id, owed)
    }
  }

  // This brings in the steps toward the store's rules.
  claim @plants.row(id) is some(now) and proof_steps.saves_own_deed(tx, was, old plant, now, deed)

  @add_to_log(id, tx.user_id, Entry(tx.now, deed, plant.circuit, part_id))
  @save(id, plant, tx.now)
}

// Logs each clearance that has been withdrawn since the plant was saved, and warns its trainee.
fn State.warn_of_withdrawals(edit self, plant_id: Str, saved: Plant, plant: Plant, now: Moment) {
  claim identical(self, State { ..old self, warnings: @warnings, log: @log })
  claim keeps_entries(old self, self)
  claim every key: WarningKey {
    if key.0 == plant_id and new_warning(saved, plant, key.1) is some(warning) {
      (old @warnings).row(key) is none and @warnings.row(key) == Private(key.1, warning)
    } else {
      identical(@warnings.row(key), (old @warnings).row(key))
    }
  }

  for trainee_id, job in plant.jobs {
    invariant keeps_entries(old self, self)
    invariant every key: WarningKey {
      if key.0 == plant_id
          and not _rest.has(key.1)
          and new_warning(saved, plant, key.1) is some(warning) {
        (old @warnings).row(key) is none and @warnings.row(key) == Private(key.1, warning)
      } else {
        identical(@warnings.row(key), (old @warnings).row(key))
      }
    }

    warning = new_warning(saved, plant, trainee_id) else continue
    @warnings.insert((plant_id, trainee_id), Private(trainee_id, warning))
    @add_to_log(plant_id, trainee_id, Entry(now, :withdrawn, plant.circuit, job.conveyor_id))
  }
}

pub fn new_warning(saved: Plant, plant: Plant, trainee_id: Str) -> Warning? {
  job = try plant.jobs.get(trainee_id)
  reason = try job.stage.withdrawal()
  if saved.jobs.get(trainee_id)?.stage != :cleared { return none }
  Warning { plant: plant.name, conveyor: plant.circuit.layout.name_of(job.conveyor_id), reason }
}

spec fn keeps_entries(before: State, after: State) -> Bool {
  every key: (Text, Int) {
    before.log.row(key) is none or identical(after.log.row(key), before.log.row(key))
  }
}

pub fn State.add_to_log(edit self, plant_id: Str, trainee_id: Str, take entry: Entry) {
  @log.insert((plant_id, @log.count_under(plant_id)), Private(trainee_id, entry))
}

// Saving a changed plant, with the log entries and the warnings that go with it.
part of state

// Every change to a plant is saved here, so that no clearance outlives its isolation, and none is
// withdrawn without a warning.
pub fn State.save(edit self, id: Str, take plant: Plant, now: Moment) {
  clearance.withdraw_unsafe(edit plant)
  if @plants.get(id) is some(saved) { @warn_of_withdrawals(id, saved, plant, now) }
  @plants.put(id, plant)
}

// Logs what a trainee has done to a part, and saves her plant.
pub fn State.save_deed(
  edit self,
  tx: saved_state.Tx,
  id: Text,
  take plant: Plant,
  deed: Deed,
  part_id: Int,
) {
  spec was = (old @plants).row(id) else no_plant
  spec is_instructor = is_by_instructor(tx)
  proved require @plants.row(id) is some(saved)
    and proof_steps.is_own_deed(saved, plant, tx.user_id, deed)

  // The store's rules ask for all of these. They're quicker to prove here.
  claim @plants.differs_only_at(old @plants, id) and @plants.row(id) is not none
  claim first_logged(old self, self, tx, id) is some(entry)
    and entry.deed == deed
    and entry.part == (old plant).circuit.layout.name_of(part_id)
  claim identical(@requests, old @requests) and keeps_entries(old self, self)
  claim if @plants.row(id) is some(now) and was.jobs.has(tx.user_id) and not was.is_closed {
    plant_rules.is_open_to_trainee(was, now, tx.user_id)
  }

  claim if @plants.row(id) is some(now) {
    plant_rules.turns_are_kept_truly(was, now, tx.user_id, deed)
  }

  claim if @plants.row(id) is some(now) {
    plant_rules.only_own_job_is_cleared(was, now, tx.user_id)
  }

  claim if @plants.row(id) is some(now) {
    plant_rules.clearances_are_not_dropped(was, now, tx.user_id)
  }

  claim if @plants.row(id) is some(now) {
    plant_rules.jobs_go_in_order(was, now, tx.user_id, is_instructor)
  }

  claim if @plants.row(id) is some(now) { plant_rules.only_tested_work_is_cleared(was, now) }
  claim if @plants.row(id) is some(now) {
    plant_rules.readings_are_true(was, now, tx.user_id, deed)
  }

  claim if @plants.row(id) is some(now) {
    plant_rules.tests_last_until_they_lapse(was, now, tx.user_id, is_instructor)
  }

  claim if @plants.row(id) is some(now) {
    plant_rules.welds_are_found_fairly(was, now, tx.user_id, deed)
  }

  claim if @plants.row(id) is some(now) {
    plant_rules.found_welds_stay_shown(was, now, is_instructor)
  }

  claim if @plants.row(id) is some(now) and plant_rules.has_new_answer(was, now, tx.user_id) {
    deed is :cleared | :refused
  }

  claim every trainee_id: Text {
    if @plants.row(id) is some(now)
        and plant_rules.warning_owed(was, now, trainee_id, tx.user_id) is some(owed) {
      @warnings.row((id, trainee_id)) == Private(trainee_id, owed)
    }
  }

  spec changed = plant
  spec next_entry = (id, @log.count_under(id))
  @add_to_log(id, tx.user_id, Entry(tx.now, deed, plant.circuit, part_id))
  spec logged = @log.row(next_entry)
  @save(id, plant, tx.now)
  prove identical(@log.row(next_entry), logged)
  proof if @plants.row(id) is some(now) {
    proof_steps.own_deed_keeps_job_rules(was, changed, now, tx.user_id, is_instructor, deed)
  }
}

// Logs each clearance that has been withdrawn since the plant was saved, and warns its trainee.
fn State.warn_of_withdrawals(edit self, plant_id: Str, saved: Plant, plant: Plant, now: Moment) {
  claim identical(self, State { ..old self, warnings: @warnings, log: @log })
  claim keeps_entries(old self, self)
  claim every key: WarningKey {
    if key.0 == plant_id and new_warning(saved, plant, key.1) is some(warning) {
      (old @warnings).row(key) is none and @warnings.row(key) == Private(key.1, warning)
    } else {
      identical(@warnings.row(key), (old @warnings).row(key))
    }
  }

  for trainee_id, job in plant.jobs {
    invariant keeps_entries(old self, self)
    invariant every key: WarningKey {
      if key.0 == plant_id
          and not _rest.has(key.1)
          and new_warning(saved, plant, key.1) is some(warning) {
        (old @warnings).row(key) is none and @warnings.row(key) == Private(key.1, warning)
      } else {
        identical(@warnings.row(key), (old @warnings).row(key))
      }
    }

    warning = new_warning(saved, plant, trainee_id) else continue
    @warnings.insert((plant_id, trainee_id), Private(trainee_id, warning))
    @add_to_log(plant_id, trainee_id, Entry(now, :withdrawn, plant.circuit, job.conveyor_id))
  }
}

fn new_warning(saved: Plant, plant: Plant, trainee_id: Str) -> Warning? {
  job = try plant.jobs.get(trainee_id)
  reason = try job.stage.withdrawal()
  if saved.jobs.get(trainee_id)?.stage != :cleared { return none }
  Warning { plant: plant.name, conveyor: plant.circuit.layout.name_of(job.conveyor_id), reason }
}

spec fn keeps_entries(before: State, after: State) -> Bool {
  every key: (Text, Int) {
    before.log.row(key) is none or identical(after.log.row(key), before.log.row(key))
  }
}

pub fn State.add_to_log(edit self, plant_id: Str, trainee_id: Str, take entry: Entry) {
  @log.insert((plant_id, @log.count_under(plant_id)), Private(trainee_id, entry))
}

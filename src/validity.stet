// What's true of the saved data between changes. A new server starts out so, and `State.rules`
// proves that every change keeps it so. None of this runs.
part of state

pub spec fn State.is_valid(self) -> Bool {
  @has_one_open_study_each()
    and @views_only_referrals()
    and @has_measured_batches()
    and @has_numbered_versions()
}

pub proof fn new_state_is_valid() { claim State {}.is_valid() }

pub spec fn State.has_one_open_study_each(self) -> Bool {
  every id: Text {
    every other_id: Text {
      if @studies.row(id) is some(study)
          and @studies.row(other_id) is some(other)
          and study.status is :open
          and other.status is :open
          and study.color == other.color {
        id == other_id
      }
    }
  }
}

// An open study shows each of its batches once, and they're still referred.
pub spec fn State.views_only_referrals(self) -> Bool {
  every id: Text {
    if @studies.row(id) is some(study) and study.status is :open {
      study.has_each_batch_once() and @has_referred_batches(study)
    }
  }
}

pub spec fn State.has_referred_batches(self, study: Study) -> Bool {
  every trial in study.trials {
    if trial.batch is some(id) { is_referred(@batches.row(id), study.color, trial.sample) }
  }
}

pub spec fn is_referred(row: Batch?, color_id: Str, sample: Sample) -> Bool {
  row is some(batch)
    and batch.color == color_id
    and batch.sample == sample
    and batch.verdict.reason.outcome is :referred
}

pub spec fn State.has_measured_batches(self) -> Bool {
  every id: Text {
    if @batches.row(id) is some(batch) {
      @colors.row(batch.color) is some(color)
        and batch.difference == difference(color.standard, batch.sample.measured)
    }
  }
}

// So counting a color's versions gives the number of its latest.
pub spec fn State.has_numbered_versions(self) -> Bool {
  every key: (Text, Int) {
    (@versions.row(key) is not none) == (1 <= key.1 <= @versions.count_in(:under(key.0)))
  }
}

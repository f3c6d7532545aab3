import ./forms { Shape }
import ./samples { sample }
import ./study { Trial }

fn with_sounds(take study: Study, sounds: Int) -> Study {
  for at in 0..study.items.size {
    study.items[at].kind = if at < sounds { :sound } else { :picture }
  }

  study
}

test "mixing keeps every item, whatever the share of sounds" {
  for total in 1..=14 {
    for sounds in 0..=total {
      for conditions in 1..=5 {
        study = with_sounds(sample(total, conditions, 1), sounds)
        expect mixed(study).items.sorted_by(item => item.name[..])
          == study.items.sorted_by(item => item.name[..])
      }
    }
  }
}

test "where the numbers allow, every condition on a sheet is half pictures and half sounds" {
  (items, conditions, length) = each((12, 3, 12), (24, 2, 12), (24, 3, 12), (48, 4, 16))
  study = mixed(sample(items, conditions, length))
  shape = Shape.of(study)
  for form in 0..shape.block_size() {
    sounds = shape.trials(form).filter(trial => study.items[trial.item].kind is :sound)
    for condition in 0..conditions {
      expect sounds.count(trial => trial.condition == condition) * 2 == length / conditions
    }
  }
}

test "with awkward numbers, every condition on a sheet still has both kinds" {
  (items, conditions, length) = each((25, 3, 13), (30, 4, 20), (31, 2, 10), (50, 3, 20))
  study = mixed(sample(items, conditions, length))
  shape = Shape.of(study)
  for form in 0..shape.block_size() {
    kinds = shape.trials(form).map(trial => (trial.condition, study.items[trial.item].kind))
    expect Set.of(kinds).size == 2 * conditions
  }
}

test "with six conditions and six trials, no volunteer gets only pictures or only sounds" {
  study = mixed(sample(24, 6, 6))
  shape = Shape.of(study)
  for form in 0..shape.block_size() {
    expect Set.of(shape.trials(form).map(trial => study.items[trial.item].kind)).size == 2
  }
}

fn sounds_in(study: Study, trials: [Trial]) -> Int {
  trials.count(trial => study.items[trial.item].kind is :sound)
}

// Whether these trials are within three sounds of their share, once that's rounded.
fn has_its_share(study: Study, sounds: Int, trials: [Trial]) -> Bool {
  total = study.items.size
  (sounds_in(study, trials) * total - sounds * trials.size).abs() * 2 < 7 * total
}

test "in every small design, each sheet and each of its conditions gets about its share of sounds" {
  set_time_limit(120s)
  conditions = each(1..=10)
  for total in 1..=24 {
    for sounds in 0..=total {
      study = mixed(with_sounds(sample(total, conditions, 1), sounds))
      for length in 1..=total {
        shape = Shape { items: total, conditions, length }
        for form in 0..shape.block_size() {
          trials = shape.trials(form)
          expect has_its_share(study, sounds, trials)
          if 2 * sounds == total and length >= 4 { expect 0 < sounds_in(study, trials) < length }
          for group in trials
              .sorted_by(trial => trial.condition)
              .chunks_by(trial => trial.condition) {
            expect has_its_share(study, sounds, group)
          }
        }
      }
    }
  }
}

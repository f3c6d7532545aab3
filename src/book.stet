// A study with every sheet that has been dealt for it. Sheets are numbered from 1 as they're added.
// None is ever removed or rewritten, since it may be on paper, or have been run but not yet marked.
import ./forms { Shape }
import ./study { Positive, Study, Trial, has_distinct_names, key_of }

pub type Outcome = waiting | done | spoiled
pub type TrialMark = kept | lost

// Where a trial is, by the numbers that are printed.
pub data Spot { sheet: Positive, trial: Positive }

// An ordinary sheet has the trials of a form. A make-up sheet has stand-ins and fillers instead.
pub data Sheet {
  form: Size?,
  // the first sheet with these trials, if this one replaces a spoiled one
  copy_of: Positive? = none,
  // how many forms missed their turn just before this original, since they had enough sheets
  turns_skipped: Positive? = none,
  outcome: Outcome = :waiting,
  trials: List<Trial>,
  lost: List<Positive> = [],  // the trials that can't be used, by their printed numbers
  // for each trial of a make-up sheet, the one that it stands in for, or none if it's a filler
  stands_for: List<Spot?> = [],
}

pub fn Sheet.is_makeup(self) -> Bool { @form is none }

pub type Book { pub readonly study: Study, pub readonly sheets: List<Sheet> }
  // An ordinary sheet has just the trials of its form, and a make-up sheet is as long.
  claim every sheet in @sheets { has_its_trials(@study, sheet) }
  // No volunteer meets the same item twice, by its place in the list or by its name.
  claim every sheet in @sheets { sheet.trials.all_distinct(trial => trial.item) }
  claim has_distinct_names(@study)
  // No condition runs longer than the streak.
  claim every sheet in @sheets { has_no_long_run(sheet.trials, @study.streak) }
  // The originals take the forms in turn, or say how many they skip. A copy has the very trials of
  // an earlier original, and a stand-in the item and condition of an earlier ordinary trial.
  claim every at, sheet in @sheets { can_follow(@study, @sheets[..at], sheet) }
  claim every sheet in @sheets { has_sound_marks(sheet) }
  // Nothing changes the study or a sheet's trials, or takes a sheet away.
  claim every method { @continues(old self) }

// Whether this is an earlier book with, at most, more sheets and other marks.
pub spec fn Book.continues(self, earlier: Book) -> Bool {
  @study == earlier.study
    and @sheets.size >= earlier.sheets.size
    and every at, sheet in earlier.sheets {
      @sheets[at] == Sheet { ..sheet, outcome: @sheets[at].outcome, lost: @sheets[at].lost }
    }
}

// Only a sheet that's done has lost trials. They're among its own, and listed in order.
pub spec fn has_sound_marks(sheet: Sheet) -> Bool {
  (sheet.outcome == :done or sheet.lost.is_empty()) and every at, number in sheet.lost {
    number <= sheet.trials.size and (at == 0 or sheet.lost[at - 1] < number)
  }
}

// A sheet keeps its lost marks only while it's done.
pub spec fn with_outcome(sheet: Sheet, outcome: Outcome) -> Sheet {
  if outcome == :done { Sheet { ..sheet, outcome } } else { Sheet { ..sheet, outcome, lost: [] } }
}

pub spec fn has_its_trials(study: Study, sheet: Sheet) -> Bool {
  form = sheet.form
    else return is_full_session(study, sheet.trials) and sheet.stands_for.size == study.length
  first = form * study.length
  form < Shape.of(study).form_count()
    and is_permutation(sheet.trials, Shape.of(study).walk(first, first + study.length))
    and sheet.stands_for.is_empty()
}

pub spec fn is_full_session(study: Study, trials: [Trial]) -> Bool {
  trials.size == study.length
    and trials.all_distinct(trial => trial.item)
    and every trial in trials {
      trial.item < study.items.size and trial.condition < study.conditions.size
    }
}

// How many turns the forms have had, counting those that were skipped.
pub spec fn turns_in(sheets: [Sheet]) -> Int {
  sheets.sum(sheet => if sheet.form is not none and sheet.copy_of is none {
    1 + (sheet.turns_skipped else 0)
  } else {
    0
  })
}

// Whether a sheet could be the next to be added after these.
pub spec fn can_follow(study: Study, earlier: [Sheet], sheet: Sheet) -> Bool {
  if sheet.form is none {
    sheet.copy_of is none
      and sheet.turns_skipped is none
      and every at, stood_for in sheet.stands_for {
        if stood_for is some(spot) {
          at < sheet.trials.size and has_ordinary_trial(earlier, spot, sheet.trials[at])
        }
      }
  } else if sheet.copy_of is some(number) {
    earlier.get(number - 1) is some(original)
      and original.copy_of is none
      and original.form == sheet.form
      and original.trials == sheet.trials
  } else {
    skipped = sheet.turns_skipped else 0
    skipped < Shape.of(study).form_count()
      and sheet.form == (turns_in(earlier) + skipped) % Shape.of(study).form_count()
  }
}

pub spec fn has_ordinary_trial(sheets: [Sheet], spot: Spot, trial: Trial) -> Bool {
  sheets.get(spot.sheet - 1) is some(sheet)
    and sheet.form is not none
    and sheet.trials.get(spot.trial - 1) == trial
}

// Any stretch of trials that's longer than the streak has two different conditions in it.
pub spec fn has_no_long_run(trials: [Trial], streak: Positive) -> Bool {
  every start in 0..trials.size - streak {
    any at in start..=start + streak { trials[at].condition != trials[start].condition }
  }
}

pub spec fn Book.form_count(self) -> Int { Shape.of(@study).form_count() }

pub spec fn Book.has_form(self, number: Int, form: Int) -> Bool {
  1 <= number <= @sheets.size and @sheets[number - 1].form == form
}

pub spec fn Book.is_marked(self, number: Int, outcome: Outcome) -> Bool {
  1 <= number <= @sheets.size and @sheets[number - 1].outcome == outcome
}

pub spec fn Book.has_trial(self, spot: Spot, trial: Trial) -> Bool {
  @sheets.get(spot.sheet - 1) is some(sheet) and sheet.trials.get(spot.trial - 1) == trial
}

// Where a sheet stands among those of its form. A copy stands where its original would have.
pub spec fn Book.place(self, number: Int) -> Int {
  if @sheets.get(number - 1) is some(sheet) and sheet.copy_of is some(original) {
    original
  } else {
    number
  }
}

pub spec fn Book.is_in_place_order(self, numbers: [Positive]) -> Bool {
  every later in 0..numbers.size {
    every earlier in 0..later { @place(numbers[earlier]) <= @place(numbers[later]) }
  }
}

// How many sheets of a form have been completed.
pub spec fn Book.done_count(self, form: Int) -> Int {
  @sheets.count(sheet => sheet.outcome == :done and sheet.form == form)
}

pub spec fn Book.done_counts(self) -> [Int] {
  claim result.size == @form_count()
  claim every form in 0..@form_count() { result[form] == @done_count(form) }

  range_list(0, @form_count()).map(form => @done_count(form))
}

// No two lines of a sheet have the same name.
pub proof fn no_name_is_met_twice(book: Book, sheet: Sheet) {
  require book.sheets.has(sheet)
  claim every trial in sheet.trials { trial.item < book.study.items.size }
  claim every at, trial in sheet.trials {
    every earlier in sheet.trials[..at] {
      key_of(book.study.items[earlier.item].name) != key_of(book.study.items[trial.item].name)
    }
  }
}

// A saved sheet isn't one that this program could have dealt.
pub data DamagedSheet { number: Int }

// A saved study lists an item or a condition twice.
pub data RepeatedName {}

pub fn Book.new(take study: Study) -> Book {
  proved require has_distinct_names(study)

  Book { study, sheets: [] }
}

// Whether a study and its sheets keep every rule of a book.
pub spec fn could_be_dealt(study: Study, sheets: [Sheet]) -> Bool {
  has_distinct_names(study) and every at, sheet in sheets {
    has_its_trials(study, sheet)
      and has_no_long_run(sheet.trials, study.streak)
      and has_sound_marks(sheet)
      and can_follow(study, sheets[..at], sheet)
  }
}

// Puts a saved book together again, checking its names and each sheet.
pub fn Book.restore(take study: Study, take sheets: List<Sheet>) -> Book {
  claim if succeeds { result.study == old study and result.sheets == old sheets }
  claim succeeds == could_be_dealt(old study, old sheets)

  if study.repeats_a_name() { fail RepeatedName {} }

  block_size = Shape.of(study).block_size()
  var book = Book.new(study), turns = 0
  for at, sheet in take sheets {
    invariant book.study == old study and book.sheets == (old sheets)[..at]
    invariant turns == turns_in(book.sheets)

    is_in_sequence = if sheet.is_makeup() {
      book.has_originals_of(sheet)
    } else if sheet.copy_of is some(number) {
      book.is_copy(sheet, number)
    } else {
      skipped = sheet.turns_skipped else 0
      if skipped >= block_size { fail DamagedSheet { number: at + 1 } }
      turns += skipped + 1
      sheet.form == (turns - 1) % block_size
    }

    if not is_in_sequence or not follows_rules(book.study, sheet) or not are_marks_sound(sheet) {
      fail DamagedSheet { number: book.sheets.size + 1 }
    }

    _ = book.add(sheet)
  }

  book
}

fn Book.is_copy(self, sheet: Sheet, number: Positive) -> Bool {
  original = @sheets.get(number - 1) else return false
  original.copy_of is none and original.form == sheet.form and original.trials == sheet.trials
}

fn Book.has_originals_of(self, makeup: Sheet) -> Bool {
  claim if makeup.form is none { result == can_follow(@study, @sheets, makeup) }

  for at, stood_for in makeup.stands_for {
    spot = stood_for else continue
    trial = makeup.trials.get(at) else return false
    original = @sheets.get(spot.sheet - 1) else return false
    if original.is_makeup() or original.trials.get(spot.trial - 1) != trial { return false }
  }

  makeup.copy_of is none and makeup.turns_skipped is none
}

// Returns the new sheet's number.
pub fn Book.add(edit self, take sheet: Sheet) -> Positive {
  proved require can_follow(@study, @sheets, sheet) and has_sound_marks(sheet)
  claim @sheets == old @sheets + [old sheet] and result == @sheets.size

  if not follows_rules(@study, sheet) { panic("a sheet was dealt that breaks the study's rules") }
  @sheets.push(sheet)
  @sheets.size
}

pub fn Book.add_makeup(edit self, take trials: List<Trial>, take stands_for: List<Spot?>) {
  claim @sheets
    == old @sheets + [Sheet { form: none, trials: old trials, stands_for: old stands_for }]

  sheet = Sheet { form: none, trials, stands_for }
  if not @has_originals_of(sheet) { panic("a stand-in was dealt that isn't like its original") }
  _ = @add(sheet)
}

pub fn Book.mark(edit self, number: Positive, outcome: Outcome) {
  require number <= @sheets.size

  // That sheet gets the mark, and every other keeps its own.
  claim @sheets.size == (old @sheets).size and every at, sheet in old @sheets {
    @sheets[at] == if at + 1 == number { with_outcome(sheet, outcome) } else { sheet }
  }

  edit sheet = @sheets[number - 1]
  sheet.outcome = outcome
  if outcome is not :done { sheet.lost = [] }
}

pub fn Book.mark_trials(edit self, number: Positive, trials: [Positive], mark: TrialMark) {
  require number <= @sheets.size, @sheets[number - 1].outcome is :done

  // Those trials get the mark, and nothing else changes.
  claim @sheets.size == (old @sheets).size and every at, sheet in old @sheets {
    @sheets[at] == if at + 1 == number { Sheet { ..sheet, lost: @sheets[at].lost } } else { sheet }
  }

  claim every trial in 1..=@study.length {
    @sheets[number - 1].lost.has(trial)
      == if trials.has(trial) { mark == :lost } else { (old @sheets)[number - 1].lost.has(trial) }
  }

  var lost = List<Positive>()
  had = @sheets[number - 1].lost
  for at in 0..@study.length {
    invariant every i, trial in lost { trial <= at and (i == 0 or lost[i - 1] < trial) }
    invariant every trial in 1..=at {
      lost.has(trial) == if trials.has(trial) { mark == :lost } else { had.has(trial) }
    }

    is_lost = if trials.has(at + 1) { mark is :lost } else { had.has(at + 1) }
    if is_lost { lost.push(at + 1) }
  }

  @sheets[number - 1].lost = lost
}

pub fn Book.trial_at(self, spot: Spot) -> Trial { @sheets[spot.sheet - 1].trials[spot.trial - 1] }

// The trial that this one stands in for, if it's a stand-in.
pub fn Book.original_of(self, spot: Spot) -> Spot? {
  try @sheets[spot.sheet - 1].stands_for.get(spot.trial - 1)
}

pub fn Book.numbers_with(self, outcome: Outcome) -> List<Positive> {
  claim every number in result {
    number <= @sheets.size and @sheets[number - 1].outcome == outcome
  }

  claim every at, sheet in @sheets { sheet.outcome != outcome or result.has(at + 1) }
  claim result.all_distinct(number => number)
  claim every form in 0..@form_count() {
    result.count(number => @has_form(number, form))
      == @sheets.count(sheet => sheet.outcome == outcome and sheet.form == form)
  }

  var numbers = List<Positive>()
  for at, sheet in @sheets {
    if sheet.outcome == outcome { numbers.push(at + 1) }
  }

  numbers
}

// Sorts ordinary sheets by their forms, and each form's by when they were first dealt.
pub fn Book.by_form(self, numbers: [Positive]) -> List<List<Positive>> {
  proved require numbers.all_distinct(number => number)
  claim result.size == @form_count()
  claim every form, group in result {
    is_permutation(group, numbers.filter(number => @has_form(number, form)))
      and group.size == numbers.count(number => @has_form(number, form))
      and group.all_distinct(number => number)
      and @is_in_place_order(group)
  }

  var groups = List.filled(Shape.of(@study).block_size(), List<Positive>())
  in_order = numbers.sorted_by(number => @sheets[number - 1].copy_of else number)
  for at, number in in_order {
    invariant every form, group in groups {
      group == in_order[..at].filter(each => @has_form(each, form))
    }

    if @sheets[number - 1].form is some(form) { groups[form].push(number) }
  }

  groups
}

// Whether a sheet has the trials that its kind should, in an order that keeps the streak.
fn follows_rules(study: Study, sheet: Sheet) -> Bool {
  claim result == (has_its_trials(study, sheet) and has_no_long_run(sheet.trials, study.streak))
  claim if result { sheet.trials.all_distinct(trial => trial.item) }

  shape = Shape.of(study)
  has_right_trials = if sheet.form is some(form) {
    form < shape.block_size()
      and is_reordering(sheet.trials, shape.trials(form))
      and sheet.stands_for.is_empty()
  } else {
    fills_a_session(study, sheet.trials) and sheet.stands_for.size == study.length
  }

  has_right_trials and keeps_streak(sheet.trials, study.streak)
}

fn fills_a_session(study: Study, trials: [Trial]) -> Bool {
  claim result == is_full_session(study, trials)

  var items = Set<Size>()
  for trial in trials {
    if trial.item >= study.items.size or trial.condition >= study.conditions.size { return false }
    if not items.add(trial.item) { return false }
  }

  trials.size == study.length
}

fn are_marks_sound(sheet: Sheet) -> Bool {
  claim result == has_sound_marks(sheet)

  for at, number in sheet.lost {
    if number > sheet.trials.size or (at > 0 and sheet.lost[at - 1] >= number) { return false }
  }

  sheet.outcome is :done or sheet.lost.is_empty()
}

fn is_reordering(a: [Trial], b: [Trial]) -> Bool {
  claim if result { is_permutation(a, b) }
  claim if is_permutation(a, b) and b.all_distinct(trial => trial.item) { result }

  a.sorted_by(trial => trial.item) == b.sorted_by(trial => trial.item)
}

pub fn keeps_streak(trials: [Trial], streak: Positive) -> Bool {
  claim result == has_no_long_run(trials, streak)

  var run_start = 0
  for at, trial in trials {
    invariant 0 <= run_start <= at and (at == 0 or run_start < at) and at - run_start <= streak
    invariant every i in run_start..at { trials[i].condition == trials[run_start].condition }
    invariant run_start == 0 or trials[run_start - 1].condition != trials[run_start].condition

    if trial.condition != trials[run_start].condition { run_start = at }
    if at - run_start >= streak { return false }
  }

  true
}

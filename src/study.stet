// What a study is made of, once its design has been read.
import unicode

pub type Positive = Int where it >= 1
pub type Kind = picture | sound
pub data Item { name: Text, kind: Kind }

pub data Study {
  title: Text,
  items: List<Item>,
  conditions: List<Text>,
  length: Positive,  // trials in a session
  streak: Positive,  // the most trials in a row that may have the same condition
  seed: Int,
  warm_ups: List<Item> = [],  // every sheet begins with these, in this order
}
  where length <= items.size,
    conditions.size >= 1,
    conditions.size >= 2 or streak >= length,
    warm_ups.is_empty() or conditions.size >= 2 or streak - length >= warm_ups.size

// One item in one condition, by their places in the study's lists.
pub data Trial { item: Size, condition: Size }

// What a name is compared by. Capitals and the way that an accent was typed make no difference.
pub spec fn key_of(name: Str) -> [u8] { unicode.name_key(name).bytes }

// No two items have the same name, counting the warm-ups, and nor do two conditions.
pub spec fn has_distinct_names(study: Study) -> Bool {
  (study.items + study.warm_ups).all_distinct(item => key_of(item.name))
    and study.conditions.all_distinct(name => key_of(name))
}

pub fn Study.repeats_a_name(self) -> Bool {
  claim result == not has_distinct_names(self)

  has_repeat((@items + @warm_ups).map(item => item.name)) or has_repeat(@conditions)
}

fn has_repeat(names: [Text]) -> Bool {
  claim result == not names.all_distinct(name => key_of(name))

  var keys = Set<Text>()
  for name in names {
    if not keys.add(unicode.name_key(name)) { return true }
  }

  false
}

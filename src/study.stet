// What a study is made of, once its design has been read.

pub type Positive = Int where it >= 1
pub type Kind = picture | sound
pub data Item { name: Text, kind: Kind }

pub data Study {
  title: Text,
  items: List<Item>,
  conditions: List<Text>,
  length: Positive,  // trials in a session
  streak: Positive,  // the most trials in a row that may have the same condition
  seed: Int,
} where length <= items.size, conditions.size >= 1, conditions.size >= 2 or streak >= length

// One item in one condition, by their places in the study's lists.
pub data Trial { item: Size, condition: Size }

// Puts a study's items in the order that forms are cut from. A form is a stretch of neighboring
// items, so left as they were listed, one volunteer could get only pictures and the next only
// sounds.
import random
import ./study { Item, Study }

// Simply taking turns wouldn't do, since the conditions take turns too: with two of them, every
// picture would be in one and every sound in the other. So the items are laid out in rows, with a
// column for each condition. Each row gets its share of the sounds, and the columns take turns.
pub fn mixed(study: Study) -> Study {
  // Only the order of the items changes. None is lost or repeated.
  claim is_permutation(result.items, study.items)
    and result == Study { ..study, items: result.items }

  var rng = random.new(study.seed)
  var pictures = study.items.filter(item => item.kind is :picture)
  var sounds = study.items.filter(item => item.kind is :sound)
  rng.shuffle(edit pictures)
  rng.shuffle(edit sounds)

  total = study.items.size
  columns = study.conditions.size
  sound_count = sounds.size
  var items = List<Item>()
  while items.size < total {
    invariant is_permutation(items + pictures + sounds, study.items)

    width = min(columns, total - items.size)
    sounds_before = sound_count - sounds.size
    share = sound_count * (items.size + width) / total - sounds_before
    for turn in turns_of_columns(width) {
      edit pile = if (turn - sounds_before).floor_mod(width) < share { sounds } else { pictures }
      items.push(pile.pop() else panic("the shares add up to the piles"))
    }
  }

  Study { ..study, items }
}

// When each column has its turn at the sounds. From left to right, a row's sounds would be side by
// side, and a short session could have nothing else. So the turns jump about: eight columns go in
// the order 0, 4, 2, 6, 1, 5, 3, 7.
fn turns_of_columns(width: Size) -> List<Int> {
  var turns = List.filled(width, 0)
  in_turn = List.filled_by(width, column => column).sorted_by(column => u64(column).reverse_bits())
  for turn, column in in_turn { turns[column] = turn }
  turns
}

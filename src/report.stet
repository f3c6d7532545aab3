// Words what the researcher reads in the terminal.
import ./study { Study }

pub fn summary(study: Study) -> Text {
  pictures = study.items.count(item => item.kind is :picture)
  sounds = study.items.size - pictures
  """
    {study.title}: {pictures.with_noun("picture", "pictures")} and {sounds.with_noun("sound", "sounds")} in {study.conditions.size.with_noun("condition", "conditions")}.
    A session has {study.length.with_noun("trial", "trials")}, with at most {study.streak} in a row in one condition.

    """
}

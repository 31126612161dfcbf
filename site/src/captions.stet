// The words under a view, in the notebook and in the lesson.
import ./rules/progress { Progress }

pub fn plain_caption(crossings: Int) -> Text { crossings.with_noun("crossing", "crossings") }

pub fn ticked_caption(progress: Progress) -> Text {
  if progress.hangs_straight() { return "Hangs straight" }
  if progress.slides_straight { return "Slides straight" }
  if progress.added > 0 { return "{progress.undone} undone, {progress.added} added" }
  if progress.undone > 0 { return "{progress.undone} of {progress.crossings} undone" }
  plain_caption(progress.crossings)
}

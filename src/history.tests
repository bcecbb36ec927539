import random
import ./stories { random_story }
import ./tracing { trace_story }

test "every restricted note has the cause of a harvest with that restriction" (seed: u32) {
  var rng = random.new(seed)
  story = random_story(edit rng)
  lots = trace_story(story.hours, story.closures).history.lots
  harvests = lots.map((_, own) => own.notes[0]).filter(it => it.text.starts_with("harvested"))
  for _, own in lots {
    for note in own.notes + own.side_notes {
      expect (note.cause is none) == (note.restriction is :cleared)
      expect note.cause is none
        or harvests.any(it => it.cause == note.cause and it.restriction == note.restriction)
    }
  }
}

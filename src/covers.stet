// The pages that open and close the day.
import extra/tui { Frame }
import ./game { Game }
import ./music { Tune, tunes_for_medley }
import ./news
import ./palette { bold, faint, highlight, plain }
import ./score
import ./timetable { clock }

const story = """
  You have a fiddle, a day pass and seven tunes, and every tune needs a band.
  Find the musicians (♪), and gather those who share a tune in one carriage.
  They'll follow you anywhere, as long as they can still arrive on time.
  A tune counts if all its parts stay in the carriage to the last note.
  Listeners who don't know it stay to the end, if they can spare the time.
  Whoever hears it all learns it, and {tunes_for_medley} tunes give a musician the Medley.
  Trains split, join and swap carriages, so read the signs on the roofs.
  """

const keys = [
  ("← →", "Walk to the next person. Crossing a gangway takes a minute."),
  ("↑ ↓", "Get on or off at a station, which takes a minute."),
  ("Enter", "Meet someone, in a minute. Then invite them, or let them go."),
  ("1 to 7", "Play a tune. New tunes and new listeners put coins in the hat."),
  ("Space w", "Wait a minute, or until something happens."),
  ("t m n", "Look at the tunes, the map and timetable, or your notebook."),
  ("g", "Book a gig, which is a carriage at a departure time. Everyone in"),
  ("", "your notebook who can come promises to, and you're shown the way."),
  ("", "On its page, arrows choose, Enter books and x calls the gig off."),
  ("? q", "See this page again, or quit."),
]

pub fn draw_help(edit frame: Frame, day: u32) {
  frame.put(2, 1, "♫ THE BAND ON THE TRAIN", highlight)
  frame.append("   Day {day}", faint)
  for index, line in story.lines() { frame.put(2, 3 + index, line, plain) }
  for index, (key, meaning) in keys {
    frame.put(4, 11 + index, key, bold)
    frame.put(13, 11 + index, meaning, plain)
  }

  frame.put(2, 22, "The clock only moves when you do. Press Enter to play.", highlight)
}

table verdict(tune_count: Int) -> Str {
  0      => "The fiddle never left its case, but the views were good."
  1 or 2 => "Somebody is humming on the way home."
  3 or 4 => "The guard has started tapping a foot."
  5      => "People are missing their usual trains to catch yours."
  6      => "One tune short of a legend."
  else   => "All seven! They'll talk of the band on the train for years."
}

pub fn draw_ending(edit frame: Frame, day: u32, game: Game) {
  frame.put(2, 2, "♫ END OF THE LINE", highlight)
  frame.append("   Day {day}", faint)
  for index, tune in Tune.all {
    if game.set_list.first_where(played => played.tune == tune) is some(first) {
      frame.put(2, 4 + index, "✓ {tune.title}", bold)
      frame.put(
        26,
        4 + index,
        "at {clock(first.ended)}, with {news.names(game, first.players)}",
        plain,
      )
    } else {
      frame.put(4, 4 + index, tune.title, faint)
    }
  }

  performances = game.set_list.size.with_noun("performance", "performances")
  taught =
    Set.of(game.set_list.flat_map(played => played.learners)).size.with_noun("person", "people")
  coins = score.coins(game.set_list).with_noun("coin", "coins")
  frame.put(2, 13, "You gave {performances}, taught {taught} and took {coins}.", plain)
  frame.put(2, 15, verdict(score.tune_count(game.set_list)), highlight)
}

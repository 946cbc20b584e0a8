// Turns what a scorer has typed into a line score. There's a box for each half-inning, in the order
// that they're played.
import ../../share/line_score { Line, Runs, half_name, max_innings }

const usual_innings = 7

// `half` is the box that needs mending.
pub data Mistake { half: Int, message: Text }

// The key lets a form take in a change to one box, and keep what has been typed in the others.
pub data EntryBox { key half: Int, text: Text }

// Returns a box for every half-inning that a book can have. Those after the line's end are blank.
pub fn boxes_for(line: [Runs]) -> List<EntryBox> {
  List.filled_by(2 * max_innings, half => EntryBox {
    half,
    text: line.get(half).map(runs => "{runs}") else "",
  })
}

// How many innings a form has to show, so that nothing in its boxes is hidden.
pub fn innings_needed(boxes: [Text]) -> Int {
  last_used = boxes.find_last_where(box => not box.is_empty()) else 0
  max(usual_innings, last_used / 2 + 1)
}

// Scorers write an X for a half-inning that wasn't needed.
fn is_unplayed(box: Str) -> Bool { box.trim() is "" | "x" | "X" }

fn runs_in(box: Str) -> Runs? { Runs.of(try box.trim().to_int()) }

// For a running total, which leaves out any box that isn't a number yet.
pub fn runs_so_far(boxes: [Text]) -> List<Runs> { boxes.map(box => runs_in(box) else 0) }

// A blank before the last number is refused, as it more likely means a skipped box than a 0.
pub fn read_line(boxes: [Text]) -> Line {
  last_played = boxes.find_last_where(box => not is_unplayed(box)) else 0
  var line = List<Runs>()
  for half in 0..=max(1, last_played) {
    box = boxes.get(half) else ""
    if is_unplayed(box) {
      fail Mistake { half, message: "Fill in the {half_name(half)}. If nobody scored, enter 0." }
    }

    line.push(runs_in(box)
      else fail Mistake { half, message: "Enter from 0 to 99 runs for the {half_name(half)}." })
  }

  Line.of(line) else panic("the form has no more boxes than a line can hold")
}

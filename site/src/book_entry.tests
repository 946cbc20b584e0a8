fn read_boxes(typed: Str) -> Line { read_line(typed.split(',').list().map(box => Text(box))) }

expect read_boxes("1,0, 12 ,3,,") == [1, 0, 12, 3]
expect read_boxes("1,2,0,X,,") == [1, 2, 0]
expect read_boxes(",,,") fails Mistake { half: 0, .. }
expect read_boxes("3,,,") fails Mistake { half: 1, .. }
expect read_boxes("1,0,{each("", "x", "100", "-1", "two", "1.5")},3") fails Mistake { half: 2, .. }
expect runs_so_far(["2", "", "x", "100", "4"]) == [2, 0, 0, 0, 4]
expect innings_needed(List.filled(60, "")) == 7
expect innings_needed(List.filled(each(15, 16), "0") + ["", "", "", ""]) == 8

test "a line that's put in the boxes reads back the same" (line: Line) {
  expect read_line(boxes_for(line).map(box => copy box.text)) == line
}

// What the page says.
import ./painting { Notice }
import ./rules/marks { Marks, dash_count }

pub fn prompt(marks: Marks) -> Text {
  if marks.is_complete() {
    return "All {dash_count} are down. Drag any mark that looks wrong."
  }

  end = if marks.spots.size % 2 == 0 { "begins" } else { "ends" }
  "Mark where dash {marks.spots.size / 2 + 1} of {dash_count} {end}."
}

pub table objection(notice: Notice) -> Str {
  :off_the_road             => "You can't paint that far. Aim lower, on the road."
  :refused(:out_of_order)   => "Each mark goes beyond the last paint. Aim higher."
  :refused(:leaves_no_room) => "That leaves no road for your other marks. Aim lower."
  :refused(:all_placed)     => "That's all of the marks. You can still drag one."
}

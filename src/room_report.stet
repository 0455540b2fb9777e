// The answer for a room: the words for its cut list.
import printf
import unicode
import ./angle { size_text }
import ./cut_list { CutList, Piece }
import ./ending { Ending }
import ./joint { End }
import ./tape
import ./wording { end_word, gap_lines, recipe_cells, recipe_headings, setting_text }

pub fn text(list: CutList) -> Text {
  var sections: List<Text> = [
    wording.heading(title(list), list.saw, list.stock, list.suspect_turn()),
    out_of_reach_lines(list) + settings_table(list),
    lengths_table(list) + total_line(list),
  ]
  if list.largest_rates() is some(rates) { sections.push(gap_lines(list.stock, rates)) }

  sections.join("\n")
}

fn title(list: CutList) -> Text {
  "Crown for a room: {size_text(angle.rounded(list.spring))} spring angle, {list.stock} molding"
}

fn out_of_reach_lines(list: CutList) -> Text {
  var lines = ""
  for piece in list.pieces {
    for end in End.all {
      if not piece.end(end).recipe.is_exact() { lines.add(out_of_reach_line(piece, end)) }
    }
  }

  lines
}

fn out_of_reach_line(piece: Piece, end: End) -> Text {
  name = printf.replace_control_chars(piece.name)
  needed = setting_text(piece.end(end).recipe.needed)
  "Out of reach, so the closest is shown: {name}, {end.name} end, needs {needed}.\n"
}

fn settings_table(list: CutList) -> Text {
  var rows: List<List<Text>> = [["Wall", "End", "Corner"] + recipe_headings]
  for piece in list.pieces {
    for end in End.all { rows.push(settings_row(piece, end)) }
  }

  unicode.format_table(rows, [])
}

fn settings_row(piece: Piece, end: End) -> List<Text> {
  spec recipe = if end == :left { piece.left.recipe } else { piece.right.recipe }
  claim result.size == 8 and result[0] == piece.name and result[1] == end_word(end)
  claim result[3..] == recipe_cells(recipe, end)

  [piece.name, end.name, ending_text(piece.end(end).ending)]
    + recipe_cells(piece.end(end).recipe, end)
}

fn ending_text(ending: Ending) -> Text {
  match ending {
    :inside(degrees) => "inside {size_text(angle.rounded(degrees))}"
    :outside(degrees) => "outside {size_text(angle.rounded(degrees))}"
    :butt => "butt"
  }
}

fn lengths_table(list: CutList) -> Text {
  var rows: List<List<Text>> = [["Wall", "Length", "Blank"]]
  for piece in list.pieces {
    rows.push([piece.name, tape.text(piece.length, list.unit), tape.text(piece.blank, list.unit)])
  }

  unicode.format_table(rows, [])
}

fn total_line(list: CutList) -> Text {
  "Molding needed: {tape.text(list.total_blank(), list.unit)}, before kerfs and waste.\n"
}

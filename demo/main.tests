import system { FakeLog, FakeStdout }
import ../helpers { pictures }
import ./kufi { Name }

test "the demo writes a whole picture, and reports the heading that falls short" {
  var stdout = FakeStdout.new(), log = FakeLog.new()
  code = with Stdout, Console = edit stdout, Log = edit log { main() }
  expect code == 0
  (header, pixels) = stdout.out.cut('\n')
  expect header.utf8() == "P5 760 570 255" and pixels?.size == 760 * 570
  expect log.lines == ["a heading is 283 pixels short of 540"]
}

test "the sample font's joins are as solid as its strokes at every size" {
  size = each(10..=40)
  chain =
    Chain.new(kufi.font(size), [Int(Name.lam_initial), Int(Name.ain_medial), Int(Name.alef_final)])
  :exact(line) = chain.justify(2 * size) else panic("the ain's join has room")

  // The bottom row is level from the alef's rounded corner to the lam's.
  var painter = line.painter(), row = List.filled(line.width, u8(0))
  painter.draw_row(0, line.baseline - 1, edit row)
  stroke = row[size / 5 + 1..line.width - size / 5 - 1]
  expect stroke.size > size and stroke.all(pixel => pixel == 255)
}

const club_forms: List<Name> = [
  :noon_initial,
  :alef_final,
  :dal,
  :yeh,
  :space,
  :alef,
  :lam_initial,
  :beh_medial,
  :reh_final,
  :meem_initial,
  :jeem_medial,
  :teh_marbuta_final,
]

const new_game_forms: List<Name> = [
  :lam_initial,
  :ain_medial,
  :beh_medial,
  :teh_marbuta_final,
  :space,
  :jeem_initial,
  :dal_final,
  :yeh_initial,
  :dal_final,
  :teh_marbuta,
]

test "each heading's text gives the forms that a scribe would pick" {
  (text, names) = each((kufi.club, club_forms), (kufi.new_game, new_game_forms))
  listed = Chain.new(kufi.font(27), names.map(name => Int(name)))
  expect pictures(Chain.from_text(kufi.alphabet(27), text)) == pictures(listed)
}

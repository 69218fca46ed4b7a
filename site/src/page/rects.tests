test "a note moves just as far as it has to" (corners: List<(u8, u8)>) {
  obstacles =
    corners.map(((x, y)) => Rect { left: x, top: y, right: Int(x) + 40, bottom: Int(y) + 30 })
  note = Rect { left: 60, top: 100, right: 190, bottom: 118 }
  chosen = note.way_off(obstacles)
  for down in -chosen.abs()..=chosen.abs() {
    moved = Rect { ..note, top: 100 + down, bottom: 118 + down }
    if down == chosen or down.abs() < chosen.abs() {
      expect obstacles.any(other => other.overlaps(moved)) == (down != chosen)
    }
  }
}

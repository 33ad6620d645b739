import ./random_walls { random_wall }

test "the margin leads to every cut, or else the instructions say not to go by it" (
  dpi: Dpi,
  bleed: u8,
  is_aimed: Bool,
) {
  wall = random_wall(dpi, 2, bleed, is_aimed)
  text = instructions(wall.dpi, wall.aim, wall.bleed)
  if text.contains("find the cuts by the crop marks alone") {
    expect bleed > 0
    return
  }

  // The crop marks end at the margin's edge. A narrow panel's label can go on to the right of it.
  for panel in wall.mounting_order() {
    layout = panel_page.lay_out(wall, panel, 0)
    (marks, trim) = (layout.crop_marks.map(mark => mark.area), layout.trim)
    right = marks.map(mark => mark.right()).max() else panic("no crop marks")
    bottom = marks.map(mark => mark.bottom()).max() else panic("no crop marks")
    for dots in [trim.left, trim.top, right - trim.right(), bottom - trim.bottom()] {
      expect text.contains("a margin of {millimeters(dots, dpi)} mm ({dots} dots)")
    }
  }
}

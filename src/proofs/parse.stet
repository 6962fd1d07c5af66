// What's known of a draft while its lines are read.
part of parse

// Whether each statement is what its line says.
spec fn Draft.is_stated_in(self, lines: [[u8]]) -> Bool {
  (every each in @units { states_unit(words_on(lines, each.line), each.value) })
    and (every each in @rolls {
      states_roll(words_on(lines, each.line), each.value.0, each.value.1)
    })
    and (every each in @repeats { states_repeat(words_on(lines, each.line), each.value) })
    and (every motif in @motifs { states_motif(words_on(lines, motif.line), motif) })
    and (every each in @naps { states_nap(words_on(lines, each.line), each.value) })
    and (every each in @margins { states_margin(words_on(lines, each.line), each.value) })
    and (every each in @gaps { states_gap(words_on(lines, each.line), each.value) })
    and (every panel in @panels { states_panel(words_on(lines, panel.line), panel) })
    and (every seam in @seams { states_seam(words_on(lines, seam.line), seam) })
    and (every center in @centers { states_center(words_on(lines, center.line), center) })
}

spec fn Draft.is_in_order_up_to(self, last_line: Int) -> Bool {
  every i, panel in @panels {
    panel.line <= last_line and every j in 0..i { @panels[j].line < panel.line }
  }
}

spec fn Draft.has_line(self, line: Int) -> Bool {
  (any each in @units { each.line == line })
    or (any each in @rolls { each.line == line })
    or (any each in @repeats { each.line == line })
    or (any motif in @motifs { motif.line == line })
    or (any each in @naps { each.line == line })
    or (any each in @margins { each.line == line })
    or (any each in @gaps { each.line == line })
    or (any panel in @panels { panel.line == line })
    or (any seam in @seams { seam.line == line })
    or (any center in @centers { center.line == line })
}

// The demo's course: a coast road to a fork, and then hills on the left or S-bends on the right.
import roadgen { Course, Fork, Look, Section, Side, Sign, Stretch, widening_segments }
import ./scenery { chevron, fork_board, gantry, palm, pine }

pub fn course() -> Course { Course { stretches: [coast(), hills(), bends()] } }

fn coast() -> Stretch {
  fork_at = 300 + widening_segments
  Stretch {
    sections: [
      Section { segments: 30 },
      Section { segments: 60, curve: 130, ease: 30 },
      Section { segments: 40, slope: 36, ease: 30 },
      Section { segments: 50, curve: -60, slope: -44, ease: 40 },
      Section { segments: 80, curve: -150, slope: 24, ease: 50 },
      Section { segments: 40, ease: 40 },
    ],
    signs: [
      [Sign { segment: 8, across: 0, look: gantry }],
      row(chevron, 36, 90, 6, -230),
      row(palm, 12, 100, 7, 300),
      avenue(palm, 100, 556, 9),
      [Sign { segment: fork_at, across: 0, look: fork_board }],
    ].flat_map(signs => signs),
    ending: :forks(Fork { left: 1, right: 2, spread: 230 }),
  }
}

fn hills() -> Stretch {
  Stretch {
    sections: [
      Section { segments: 40, slope: 56, ease: 30 },
      Section { segments: 45, curve: 70, slope: -60, ease: 35 },
      Section { segments: 60, curve: 120, slope: 60, ease: 45 },
      Section { segments: 45, curve: -90, slope: -40, ease: 35 },
      Section { segments: 60, ease: 30 },
    ],
    signs: avenue(pine, 0, 250, 5)
      + row(pine, 0, 250, 7, 800)
      + row(pine, 3, 250, 7, -750)
      + [finish],
  }
}

fn bends() -> Stretch {
  Stretch {
    sections: [
      Section { segments: 60, curve: -220, slope: -16, ease: 30 },
      Section { segments: 70, curve: 240, slope: 24, ease: 40 },
      Section { segments: 70, curve: -180, ease: 40 },
      Section { segments: 50, ease: 30 },
    ],
    signs: row(Look { ..chevron, is_mirrored: true }, 6, 66, 5, 230)
      + row(chevron, 80, 136, 5, -230)
      + avenue(pine, 140, 250, 8)
      + [finish],
  }
}

const finish = Sign { segment: 249, across: 0, look: gantry }

fn row(look: Look, start: Size, end: Size, spacing: Size, across: Int) -> List<Sign> {
  road: Side = if across < 0 { :left } else { :right }
  var signs = List<Sign>()
  for segment in start..end by spacing { signs.push(Sign { segment, across, look, road }) }
  signs
}

fn avenue(look: Look, start: Size, end: Size, spacing: Size) -> List<Sign> {
  row(look, start, end, spacing, 320)
    + row(Look { ..look, is_mirrored: true }, start + spacing / 2, end, spacing, -320)
}

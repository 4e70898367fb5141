// The yards for a tandem.
import ../level { Level, bowl, lump }
import ../yard { Yard }

pub const levels: List<Level> = [
  Level {
    id: "room-for-two",
    title: "Room for Two",
    story: "Then the potter fell in love, and the front wheel moved further away than ever.",
    tip: "A tandem’s frame is longer, so its back wheel cuts much deeper.",
    glaze_hue: 130,
    par_meters: 11,
    yard: Yard {
      rig: :tandem,
      entrance: 365.0,
      gate: 140.0,
      lumps: [
        lump(:back, 337, 478), lump(:front, 540, 574), lump(:back, 619, 456),
        lump(:front, 718, 252),
      ],
      bowls: [
        bowl(505, 385, 40), bowl(450, 290, 30), bowl(250, 560, 44), bowl(330, 680, 28),
        bowl(520, 170, 34), bowl(180, 170, 40), bowl(260, 215, 24), bowl(720, 710, 26),
      ],
    },
    route: [
      :right(170, 60), :straight(40), :left(180, 155), :straight(120), :right(170, 55),
      :straight(30),
    ],
  },
  Level {
    id: "either-side",
    title: "Either Side",
    story: "Things began to come between us. Teacups, mostly.",
    tip: "Only a wheel can break a bowl. A small one can pass under the frame, between the two tracks.",
    glaze_hue: 320,
    par_meters: 22,
    yard: Yard {
      rig: :tandem,
      entrance: 140.0,
      gate: 390.0,
      lumps: [
        lump(:back, 534, 433), lump(:front, 399, 579), lump(:back, 335, 481),
        lump(:front, 187, 350), lump(:back, 317, 254),
      ],
      bowls: [
        bowl(410, 375, 58), bowl(479, 526, 14), bowl(264, 470, 18), bowl(239, 295, 20),
        bowl(690, 640, 42), bowl(110, 660, 34), bowl(190, 700, 24), bowl(700, 110, 30),
      ],
    },
    route: [:straight(190), :right(220, 360), :right(260, 45), :straight(290)],
  },
]

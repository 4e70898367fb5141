// The yards for a bicycle that tows a trailer.
import ../level { Level, bowl, lump }
import ../yard { Yard }

pub const levels: List<Level> = [
  Level {
    id: "hanger-on",
    title: "The Hanger-On",
    story: "One morning somebody was following me, and cutting my corners. The cheek of it.",
    tip: "Green lumps are for the trailer, which runs inside even the back wheel.",
    glaze_hue: 195,
    par_meters: 12,
    yard: Yard {
      rig: :bicycle_and_trailer,
      entrance: 390.0,
      gate: 640.0,
      lumps: [
        lump(:trailer, 251, 329), lump(:trailer, 454, 186), lump(:trailer, 560, 220),
        lump(:front, 643, 200),
      ],
      bowls: [
        bowl(470, 300, 44), bowl(480, 400, 30), bowl(180, 230, 38), bowl(250, 110, 28),
        bowl(450, 520, 38), bowl(200, 600, 46), bowl(295, 660, 26), bowl(725, 440, 26),
      ],
    },
    route: [
      :left(110, 90), :straight(20), :right(150, 190), :straight(205), :left(130, 100),
      :straight(60),
    ],
  },
  Level {
    id: "three-part-harmony",
    title: "Three-Part Harmony",
    story: "It’s one tune, really. Each of us just comes in a little later.",
    tip: "There’s clay for all three wheels. Hold a steady curve to keep their tracks apart.",
    glaze_hue: 270,
    par_meters: 19,
    yard: Yard {
      rig: :bicycle_and_trailer,
      entrance: 640.0,
      gate: 510.0,
      lumps: [
        lump(:front, 620, 559), lump(:trailer, 542, 226), lump(:front, 432, 135),
        lump(:back, 360, 244), lump(:trailer, 396, 383), lump(:front, 369, 472),
      ],
      bowls: [
        bowl(490, 340, 50), bowl(200, 480, 36), bowl(170, 250, 44), bowl(240, 130, 26),
        bowl(725, 130, 28), bowl(720, 700, 32), bowl(110, 380, 24),
      ],
    },
    route: [
      :straight(230), :left(160, 90), :straight(190), :left(160, 180), :straight(60),
      :left(160, 90), :straight(320),
    ],
  },
]
